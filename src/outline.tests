import random
import ./bands
import ./extent { Extent }
import ./samples { Scatter, sketch, winding_number }
import ./tile { Tile }

fn corners(polygon: Polygon) -> Text { polygon.map(point => "{point.x},{point.y}").join(" ") }

fn twice_the_area(polygon: Polygon) -> Int {
  var sum = 0
  for i, a in polygon {
    b = polygon[(i + 1) % polygon.size]
    sum += a.x * b.y - b.x * a.y
  }

  sum
}

test "a blob that fills the tile is a square" {
  expect outlines(sketch("11 11"))[0].map(corners) == ["0,0 20,0 20,20 0,20"]
}

test "a lone pixel is a diamond" {
  expect outlines(sketch("000 010 000"))[1].map(corners) == ["15,10 20,15 15,20 10,15"]
}

test "the staircase around a disc becomes a circle" {
  band_at = List.filled_by(40 * 40, pixel => {
    Int((F64(pixel % 40) - 19.5).hypot(F64(pixel / 40) - 19.5) < 15.0)
  })

  tile = Tile { size: Extent.square(40) }
  for point in outlines(Pattern(tile, band_at.map(band => bands.Band(band))))[1][0] {
    expect 146.0 < F64(point.x - 200).hypot(F64(point.y - 200)) < 152.0
  }
}

test "a lone pixel is a diamond beside a join too" {
  expect outlines(sketch("000 100 000"))[1].map(polygon => polygon.size) == [4]
  expect outlines(sketch("000 100 000"))[1].sum(twice_the_area) == 100
}

test "a disc that the joins cut into quarters is still a circle" {
  band_at = List.filled_by(40 * 40, pixel => {
    (x, y) = ((pixel % 40 + 26) % 40, (pixel / 40 + 14) % 40)
    bands.Band(Int((F64(x) - 19.5).hypot(F64(y) - 19.5) < 15.0))
  })

  quarters = outlines(Pattern(Tile { size: Extent.square(40) }, band_at))[0]
  expect quarters.size == 4
  for quarter in quarters {
    for point in quarter {
      (x, y) = ((point.x + 260) % 400, (point.y + 140) % 400)
      is_tile_corner = point.x % 400 == 0 and point.y % 400 == 0
      expect is_tile_corner or 146.0 < F64(x - 200).hypot(F64(y - 200)) < 152.0
    }
  }
}

test "each pixel's center is inside its own blob's outline, and no other" (scatter: Scatter) {
  pattern = scatter.pattern()
  for number, polygons in outlines(pattern) {
    for pixel, owner in pattern.blob_at {
      x = F64(pixel % scatter.width * 10 + 5)
      y = F64(pixel / scatter.width * 10 + 5)
      expect winding_number(polygons, x, y) == Int(owner == number)
    }
  }
}

test "the outlines cover the tile, with no gap and no overlap" (scatter: Scatter) {
  shapes = outlines(scatter.pattern())
  (width, height) = (scatter.width * 10, scatter.height * 10)
  expect shapes.sum(polygons => polygons.sum(twice_the_area)) == 2 * width * height

  var rng = random.new(1)
  for _ in 0..100 {
    x = rng.float() * F64(width)
    y = rng.float() * F64(height)
    expect shapes.map(polygons => winding_number(polygons, x, y)).filter(turns => turns != 0) == [1]
  }
}
