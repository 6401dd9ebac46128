import ./samples { Scatter, paints_of, merge_slowly, sketch }

test "a speck takes the color of its largest neighbour" {
  expect remove_specks(sketch("0111 0121 0111 0111"), 2) == sketch("0111 0111 0111 0111")
  expect remove_specks(sketch("0111 0211 0111 0111"), 2) == sketch("0111 0111 0111 0111")
}

test "a blob of just the minimum area stays" {
  pattern = sketch("000 011 000")
  expect remove_specks(pattern, 2) == pattern
  expect remove_specks(pattern, 3) == sketch("000 000 000")
}

test "a tie goes to the lowest number, whatever the colors" {
  expect remove_specks(sketch("333 301 111"), 2) == sketch("333 331 111")
  expect remove_specks(sketch("111 103 333"), 2) == sketch("111 113 333")
}

test "a speck has no neighbour beyond an edge that touches no other" {
  expect remove_specks(sketch("011222", :across), 2) == sketch("211222", :across)
  expect remove_specks(sketch("011222", :down), 2) == sketch("111222", :down)
}

test "a tile under the minimum area becomes one blob" (scatter: Scatter) {
  expect remove_specks(scatter.pattern(), 100).blobs.size == 1
}

test "a blob that's big enough never loses a pixel" (scatter: Scatter) {
  before = scatter.pattern()
  after = paints_of(remove_specks(before, 4))
  for pixel, number in before.blob_at {
    if before.blobs[number].area >= 4 { expect after[pixel] == before.blobs[number].paint }
  }
}

test "merging matches a slow model" (scatter: Scatter) {
  for min_area in [1, 2, 3, 5, 9, 20, 82] {
    expected = merge_slowly(scatter.tile(), scatter.paints(), min_area)
    expect paints_of(remove_specks(scatter.pattern(), min_area)) == expected
  }
}
