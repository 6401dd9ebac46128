import random
import ./extent { Extent }
import ./palette { Paint }
import ./read_back { as_text, corner_after, distance_to_side, pixel_center, winding_number }
import ./samples { Scatter, SmallSide, paints_of, sketch }
import ./specks
import ./tile { Repeat, Tile }

fn twice_the_area(polygon: Polygon) -> Int {
  var sum = 0
  for i, a in polygon.corners {
    b = corner_after(polygon, i)
    sum += a.x * b.y - b.x * a.y
  }

  sum
}

test "a blob that fills the tile is a square" {
  expect outlines(sketch("11 11", each(Repeat.all)))[0].map(as_text) == ["0,0 20,0 20,20 0,20"]
}

test "a lone pixel is a diamond" {
  expect outlines(sketch("000 010 000"))[1].map(as_text) == ["15,10 20,15 15,20 10,15"]
}

test "the staircase around a disc becomes a circle" {
  paint_at = List.filled_by(40 * 40, pixel => {
    Int((F64(pixel % 40) - 19.5).hypot(F64(pixel / 40) - 19.5) < 15.0)
  })

  tile = Tile { size: Extent.square(40) }
  for point in outlines(Pattern(tile, paint_at.map(paint => Paint(paint))))[1][0].corners {
    expect 146.0 < F64(point.x - 200).hypot(F64(point.y - 200)) < 152.0
  }
}

test "a lone pixel is a diamond beside a join too" {
  expect outlines(sketch("000 100 000"))[1].map(polygon => polygon.corners.size) == [4]
  expect outlines(sketch("000 100 000"))[1].sum(twice_the_area) == 100
}

test "a disc that the joins cut into quarters is still a circle" {
  paint_at = List.filled_by(40 * 40, pixel => {
    (x, y) = ((pixel % 40 + 26) % 40, (pixel / 40 + 14) % 40)
    Paint(Int((F64(x) - 19.5).hypot(F64(y) - 19.5) < 15.0))
  })

  quarters = outlines(Pattern(Tile { size: Extent.square(40) }, paint_at))[0]
  expect quarters.size == 4
  for quarter in quarters {
    for point in quarter.corners {
      (x, y) = ((point.x + 260) % 400, (point.y + 140) % 400)
      is_tile_corner = point.x % 400 == 0 and point.y % 400 == 0
      expect is_tile_corner or 146.0 < F64(x - 200).hypot(F64(y - 200)) < 152.0
    }
  }
}

test "each pixel's center is inside its own blob's outline, and no other" (scatter: Scatter) {
  pattern = scatter.pattern()
  for number, polygons in outlines(pattern) {
    for pixel, owner in pattern.blob_at {
      (x, y) = pixel_center(scatter.width, pixel)
      expect winding_number(polygons, x, y) == Int(owner == number)
    }
  }
}

test "the outlines cover the tile, with no gap and no overlap" (scatter: Scatter) {
  shapes = outlines(scatter.pattern())
  (width, height) = (scatter.width * 10, scatter.height * 10)
  expect shapes.sum(polygons => polygons.sum(twice_the_area)) == 2 * width * height

  var rng = random.new(1)
  for _ in 0..100 {
    x = rng.float() * F64(width)
    y = rng.float() * F64(height)
    expect shapes.map(polygons => winding_number(polygons, x, y)).filter(turns => turns != 0) == [1]
  }
}

// Lays copies of the tile around it, as its repeat says, on one sheet that has no joins. Returns
// the sheet, and where the tile is on it, in pixels. Its margin is wider than any small island.
fn laid_on_a_sheet(pattern: Pattern) -> (Pattern, Offset) {
  (size, repeat) = (pattern.tile.size, pattern.tile.repeat)
  margin = Offset { x: 20 * Int(repeat is :both | :across), y: 20 * Int(repeat is :both | :down) }
  sheet = Extent { width: size.width + 2 * margin.x, height: size.height + 2 * margin.y }
  paint_at = paints_of(pattern)
  copies = List.filled_by(sheet.area(), pixel => {
    x = (pixel % sheet.width - margin.x).floor_mod(size.width)
    y = (pixel / sheet.width - margin.y).floor_mod(size.height)
    paint_at[y * size.width + x]
  })

  (Pattern(Tile { size: sheet, repeat: :neither }, copies), margin)
}

// Returns the sides of each paint's outlines that come near a tile of this size at `origin`,
// measured from there.
fn sides_by_paint(pattern: Pattern, origin: Offset, size: Extent) -> List<List<(Point, Point)>> {
  var sides = List.filled(4, List<(Point, Point)>())
  for number, polygons in outlines(pattern) {
    for polygon in polygons {
      points = polygon.corners.map(at => Point { x: at.x - origin.x * 10, y: at.y - origin.y * 10 })
      for i, a in points {
        b = points[(i + 1) % points.size]
        is_near = max(a.x, b.x) >= -1
          and min(a.x, b.x) <= size.width * 10 + 1
          and max(a.y, b.y) >= -1
          and min(a.y, b.y) <= size.height * 10 + 1
        if is_near { sides[Int(pattern.blobs[number].paint)].push((a, b)) }
      }
    }
  }

  sides
}

// Wherever one of `sides` is inside the tile, it's within a tenth of a pixel of one of `others`.
fn expect_to_follow(sides: [(Point, Point)], others: [(Point, Point)], size: Extent) {
  for (a, b) in sides {
    steps = max((b.x - a.x).abs(), (b.y - a.y).abs()).ceil_div(3)
    for step in 0..=steps {
      x = F64(a.x) + F64((b.x - a.x) * step) / F64(steps)
      y = F64(a.y) + F64((b.y - a.y) * step) / F64(steps)
      if 0.5 < x < F64(size.width * 10) - 0.5 and 0.5 < y < F64(size.height * 10) - 0.5 {
        expect others.any(((c, d)) => distance_to_side(c, d, x, y) < 1.0)
      }
    }
  }
}

// Merging gives longer outlines, which are smoothed more.
test "the same pixels get the same outline, wherever the join falls" (
  scatter: Scatter,
  min_area: SmallSide,
) {
  pattern = specks.remove_specks(scatter.pattern(), min_area)
  size = pattern.tile.size
  (sheet, origin) = laid_on_a_sheet(pattern)
  on_sheet = sides_by_paint(sheet, origin, size)
  for paint, in_tile in sides_by_paint(pattern, Offset { x: 0, y: 0 }, size) {
    expect_to_follow(in_tile, on_sheet[paint], size)
    expect_to_follow(on_sheet[paint], in_tile, size)
  }
}

// Where pixels differ, an outline may run straight along the join, as it would anywhere else.
test "each blob meets itself exactly across a join" (scatter: Scatter, min_area: SmallSide) {
  pattern = specks.remove_specks(scatter.pattern(), min_area)
  shapes = outlines(pattern)
  (width, height) = (scatter.width, scatter.height)
  hair = 0.001
  for unit in 0..height * 10 * Int(scatter.repeat is :both | :across) {
    (y, row) = (F64(unit) + 0.5, unit / 10 * width)
    if pattern.blob_at[row] != pattern.blob_at[row + width - 1] { continue }
    expect blobs_over(shapes, hair, y) == blobs_over(shapes, F64(width * 10) - hair, y)
  }

  for unit in 0..width * 10 * Int(scatter.repeat is :both | :down) {
    (x, column) = (F64(unit) + 0.5, unit / 10)
    if pattern.blob_at[column] != pattern.blob_at[(height - 1) * width + column] { continue }
    expect blobs_over(shapes, x, hair) == blobs_over(shapes, x, F64(height * 10) - hair)
  }
}

// Returns how many times each blob's outline goes around a point.
fn blobs_over(shapes: [List<Polygon>], x: F64, y: F64) -> List<Int> {
  shapes.map(polygons => winding_number(polygons, x, y))
}

// A side with nothing filled beside it would still be stroked, and a plotter would cut along it.
test "each side is in the tile, with its own blob on its right and not on its left" (
  scatter: Scatter,
  min_area: SmallSide,
) {
  for polygons in outlines(specks.remove_specks(scatter.pattern(), min_area)) {
    for polygon in polygons {
      for i, a in polygon.corners {
        expect 0 <= a.x <= scatter.width * 10 and 0 <= a.y <= scatter.height * 10

        // This is part of the way along, and clear of any corner that touches the side.
        b = corner_after(polygon, i)
        (dx, dy) = (F64(b.x - a.x), F64(b.y - a.y))
        (x, y) = (F64(a.x) + 0.4321 * dx, F64(a.y) + 0.4321 * dy)
        expect winding_number(polygons, x - dy * 1e-7, y + dx * 1e-7) == 1
        expect winding_number(polygons, x + dy * 1e-7, y - dx * 1e-7) == 0
      }
    }
  }
}
