import ./bands { Band }
import ./palette { Palette }
import ./pattern { Pattern }
import ./specks
import ./tile { Tile }
import ./weights { Weights }

test "the field repeats with the tile, so there's no seam" (seed: u64, across: u8, down: u8) {
  layers = Layers.new(Extent.square(256), Extent.square(256), seed)
  x = (F64(across) + 0.5) / 256.0
  y = (F64(down) + 0.5) / 256.0
  expect (layers.height_at(x + 1.0, y) - layers.height_at(x, y)).abs() < 1e-9
  expect (layers.height_at(x, y + 1.0) - layers.height_at(x, y)).abs() < 1e-9
}

test "a seed always gives the same field, and the next seed gives another" (seed: u64) {
  size = Extent.square(8)
  expect generate(size, size, seed) == generate(size, size, seed)
  expect generate(size, size, seed) != generate(size, size, seed +% 1)
}

test "a larger tile has the same design" {
  small = generate(Extent.square(4), Extent.square(4), 7)
  large = generate(Extent.square(12), Extent.square(12), 7)
  for pixel, height in small {
    expect height == large[(pixel / 4 * 3 + 1) * 12 + pixel % 4 * 3 + 1]
  }
}

test "a tile has plenty of both lowland and highland" {
  heights = generate(Extent.square(32), Extent.square(32), u64(each(0..20)))
  expect 300 < heights.count(height => height > cliff_height / 2.0) < 724
}

test "there's no seam at any shape or scale" (size: Extent, scale: Extent, seed: u64) {
  layers = Layers.new(size, scale, seed)
  var rng = random.new(seed)
  (x, y) = (rng.float(), rng.float())

  // A float's rounding grows with the count of cells, which can be over a million.
  expect (layers.height_at(x + 1.0, y) - layers.height_at(x, y)).abs() < 1e-6
  expect (layers.height_at(x, y + 1.0) - layers.height_at(x, y)).abs() < 1e-6
}

fn Extent.halved(self) -> Extent {
  Extent { width: @width.ceil_div(2), height: @height.ceil_div(2) }
}

fn Extent.times(self, factor: Int) -> Extent {
  Extent { width: @width * factor, height: @height * factor }
}

test "doubling the size and the scale gives the same design" (a: Extent, b: Extent, seed: u64) {
  (size, scale) = (a.halved().halved(), b.halved().halved())
  small = Layers.new(size, scale, seed)
  large = Layers.new(size.times(2), scale.times(2), seed)
  expect small.height_at(0.3, 0.8) == large.height_at(0.3, 0.8)
}

fn sides(text: Str) -> Extent { Extent.read(text) else panic("not an extent: {text}") }

fn bands_for(size: Extent, scale: Extent, seed: u64) -> List<Band> {
  bands.cut(generate(size, scale, seed), Weights([1; 4]))
}

fn blob_count(size: Extent, scale: Extent, seed: u64) -> Int {
  pattern = Pattern(Tile { size }, Palette.woodland().paints_of(bands_for(size, scale, seed)))
  specks.remove_specks(pattern, min(size.area(), scale.area()).ceil_div(1000)).blobs.size
}

// Returns the part of the pixels whose band differs from that of the one (dx, dy) away.
fn unlike_share(size: Extent, band_at: [Band], dx: Int, dy: Int) -> F64 {
  var unlike = 0
  for pixel, band in band_at {
    (x, y) = ((pixel + dx) % size.width, (pixel / size.width + dy) % size.height)
    unlike += Int(band != band_at[y * size.width + x])
  }

  F64(unlike) / F64(band_at.size)
}

test "each scale of the tile holds about 55 blobs" {
  (size, scale) = each(("384x192", "96"), ("100x430", "100"), ("330", "250x60"))
  count = blob_count(sides(size), sides(scale), 1)
  expect 48 <= count * sides(scale).area() / sides(size).area() <= 62
}

test "a scale that's larger than the tile gives fewer blobs, down to a handful" {
  (scale, fewest, most) = each(("128", 12, 30), ("256", 4, 15), ("65535", 4, 8))
  expect fewest <= blob_count(sides("64"), sides(scale), u64(each(1..5))) <= most
}

test "blobs take their shape from the scale, and not from the tile" {
  (size, scale, stretch) = each(
    ("500x100", "100", 1.0),
    ("100x500", "100", 1.0),
    ("400", "400x100", 4.0),
    ("600x300", "100x300", 1.0 / 3.0),
  )
  band_at = bands_for(sides(size), sides(scale), 1)
  ratio = unlike_share(sides(size), band_at, 0, 1) / unlike_share(sides(size), band_at, 1, 0)
  expect 0.8 < ratio / stretch < 1.25
}

test "a thin strip doesn't squeeze its blobs" {
  size = sides("2000x8")
  band_at = bands_for(size, sides("400"), 1)
  expect unlike_share(size, band_at, 0, 1) < unlike_share(size, band_at, 1, 0)
}

test "no part of a large tile looks like another" {
  size = sides(each("192x48", "48x192", "96"))
  band_at = bands_for(size, sides("24"), 1)

  // Unrelated pixels differ three times in four.
  for dx in 6..size.width - 6 { expect unlike_share(size, band_at, dx, 0) > 0.65 }
  for dy in 6..size.height - 6 { expect unlike_share(size, band_at, 0, dy) > 0.65 }
}

// A copy would repeat heights, and so would noise too flat or too regular to meet the weights.
test "no two pixels have the same height, even at the limits" {
  size = sides(each("65535x1", "1x65535", "64", "2"))
  heights = generate(size, sides(each("1", "7", "65535", "1x65535", "65535x1")), 1)
  expect Set.of(heights.map(height => height.bits())).size == size.area()
}
