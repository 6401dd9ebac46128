test "the field repeats with the tile, so there's no seam" (seed: u64, across: u8, down: u8) {
  layers = Layers.new(seed)
  x = (F64(across) + 0.5) / 256.0
  y = (F64(down) + 0.5) / 256.0
  expect (layers.height_at(x + 1.0, y) - layers.height_at(x, y)).abs() < 1e-9
  expect (layers.height_at(x, y + 1.0) - layers.height_at(x, y)).abs() < 1e-9
}

test "a seed always gives the same field, and the next seed gives another" (seed: u64) {
  size = Extent.square(8)
  expect generate(size, seed) == generate(size, seed)
  expect generate(size, seed) != generate(size, seed +% 1)
}

test "a larger tile has the same design" {
  small = generate(Extent.square(4), 7)
  large = generate(Extent.square(12), 7)
  for pixel, height in small {
    expect height == large[(pixel / 4 * 3 + 1) * 12 + pixel % 4 * 3 + 1]
  }
}

test "a tile has plenty of both lowland and highland" {
  heights = generate(Extent.square(32), u64(each(0..20)))
  expect 300 < heights.count(height => height > cliff_height / 2.0) < 724
}
