test "the field repeats with the tile, so there's no seam" (seed: u64, across: u8, down: u8) {
  layers = Layers.new(Extent.square(256), Extent.square(256), seed)
  x = (F64(across) + 0.5) / 256.0
  y = (F64(down) + 0.5) / 256.0
  expect (layers.height_at(x + 1.0, y) - layers.height_at(x, y)).abs() < 1e-9
  expect (layers.height_at(x, y + 1.0) - layers.height_at(x, y)).abs() < 1e-9
}

test "a seed always gives the same field, and the next seed gives another" (seed: u64) {
  size = Extent.square(8)
  expect generate(size, size, seed) == generate(size, size, seed)
  expect generate(size, size, seed) != generate(size, size, seed +% 1)
}

test "a larger tile has the same design" {
  small = generate(Extent.square(4), Extent.square(4), 7)
  large = generate(Extent.square(12), Extent.square(12), 7)
  for pixel, height in small {
    expect height == large[(pixel / 4 * 3 + 1) * 12 + pixel % 4 * 3 + 1]
  }
}

test "a tile has plenty of both lowland and highland" {
  heights = generate(Extent.square(32), Extent.square(32), u64(each(0..20)))
  expect 300 < heights.count(height => height > cliff_height / 2.0) < 724
}

test "there's no seam at any shape or scale" (size: Extent, scale: Extent, seed: u64) {
  layers = Layers.new(size, scale, seed)
  var rng = random.new(seed)
  (x, y) = (rng.float(), rng.float())

  // A float's rounding grows with the count of cells, which can be over a million.
  expect (layers.height_at(x + 1.0, y) - layers.height_at(x, y)).abs() < 1e-6
  expect (layers.height_at(x, y + 1.0) - layers.height_at(x, y)).abs() < 1e-6
}

fn Extent.halved(self) -> Extent {
  Extent { width: @width.ceil_div(2), height: @height.ceil_div(2) }
}

fn Extent.times(self, factor: Int) -> Extent {
  Extent { width: @width * factor, height: @height * factor }
}

test "doubling the size and the scale gives the same design" (a: Extent, b: Extent, seed: u64) {
  (size, scale) = (a.halved().halved(), b.halved().halved())
  small = Layers.new(size, scale, seed)
  large = Layers.new(size.times(2), scale.times(2), seed)
  expect small.height_at(0.3, 0.8) == large.height_at(0.3, 0.8)
}
