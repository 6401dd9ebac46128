test "a length is exact, and has no spare zeros" {
  (size, pixels, length) = each(
    ("2.50mm", 1220, "3050mm"),
    ("0.1in", 7, "0.7in"),
    ("0.001cm", 1, "0.001cm"),
    ("0.001cm", 10_000, "10cm"),
    ("1000.000mm", 65_535, "65535000mm"),
    ("999.999in", 65_535, "65534934.465in"),
    ("0000000000000000000000007.5mm", 3, "22.5mm"),
  )
  expect PixelSize.read(size)?.length_of(pixels) == length
}

test "a pixel size needs one of the units, with no space" {
  expect PixelSize.read(each("", "2", "mm", "2 mm", "2mm ", "2MM", "2m", "2px", "2inch", "2mmmm"))
    is none
}

test "a pixel size is in plain digits, with up to three decimals" {
  number = each("+1", "-1", " 1", ".5", "5.", ".", "1.2.3", "1e2", "1,000", "1_0", "1.0000", "٣")
  expect PixelSize.read("{number}mm") is none
}

test "a pixel size is above 0 and at most 1000" {
  expect PixelSize.read("{each("0", "0.000", "1000.001", "1001", "9".repeat(30))}cm") is none
}

test "a pixel size reads back as it's shown" (size: PixelSize) {
  expect PixelSize.read(size.text()) == size
}
