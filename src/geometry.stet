// The places and shapes that outlines are made of. `y` grows downward, and a place may lie outside
// the tile, in another copy of it.

// A pixel's column and row.
pub data Pixel { x: Int, y: Int }

// A move by whole pixels.
pub data Offset { x: Int, y: Int }

// Where four pixels meet. It has the `x` and `y` of the one that's below it and to its right.
pub data PixelCorner { x: Int, y: Int }

pub fn Pixel.plus(self, offset: Offset) -> Pixel { Pixel { x: @x + offset.x, y: @y + offset.y } }

pub fn Pixel.minus(self, other: Pixel) -> Offset { Offset { x: @x - other.x, y: @y - other.y } }

pub fn Pixel.top_left(self) -> PixelCorner { PixelCorner { x: @x, y: @y } }

pub fn Offset.times(self, factor: Int) -> Offset { Offset { x: @x * factor, y: @y * factor } }

// Returns the four pixels, clockwise from the top left one.
pub fn PixelCorner.pixels_around(self) -> [Pixel; 4] {
  [
    Pixel { x: @x - 1, y: @y - 1 },
    Pixel { x: @x, y: @y - 1 },
    Pixel { x: @x, y: @y },
    Pixel { x: @x - 1, y: @y },
  ]
}

// Outlines are finer than pixels, so they're measured in units, as the SVG's viewBox is.
pub const units_per_pixel = 10

// A place on an outline, or the step from one to another, in units.
pub data Point { x: Int, y: Int }

pub fn PixelCorner.in_units(self) -> Point { Point { x: @x, y: @y }.times(units_per_pixel) }

pub fn Offset.in_units(self) -> Point { Point { x: @x, y: @y }.times(units_per_pixel) }

pub fn Point.plus(self, step: Point) -> Point { Point { x: @x + step.x, y: @y + step.y } }

pub fn Point.minus(self, other: Point) -> Point { Point { x: @x - other.x, y: @y - other.y } }

pub fn Point.times(self, factor: Int) -> Point { Point { x: @x * factor, y: @y * factor } }

// Returns how far a step goes across, plus how far it goes down.
pub fn Point.grid_length(self) -> Int { @x.abs() + @y.abs() }

pub fn Point.transposed(self) -> Point { Point { x: @y, y: @x } }

// A closed shape, with its blob on the right. Its last corner leads back to its first, which isn't
// repeated.
pub data Polygon { corners: List<Point> }

// A hole goes counterclockwise, so its area counts as negative.
pub fn Polygon.twice_the_area(self) -> Int {
  var sum = 0
  for i, a in @corners {
    b = @corners[(i + 1) % @corners.size]
    sum += (a.x + b.x) * (b.y - a.y)
  }

  sum
}

// Returns the same shape, starting at the leftmost of its top corners.
pub fn Polygon.from_top_left(self) -> Polygon {
  first = @corners.find_min_by(point => (point.y, point.x)) else panic("a polygon has corners")
  Polygon { corners: @corners[first..] + @corners[..first] }
}

pub fn Polygon.without_straight_corners(self) -> Polygon {
  var kept = List<Point>()
  for i, point in @corners {
    step_in = point.minus(@corners[(i - 1).floor_mod(@corners.size)])
    step_out = @corners[(i + 1) % @corners.size].minus(point)
    if step_in.x * step_out.y != step_in.y * step_out.x { kept.push(point) }
  }

  Polygon { corners: kept }
}

// A line through these points, with its blob on the right. It stops at its last point, so one
// that's closed has its first point again there.
pub data Line { points: List<Point> }

pub fn Line.start(self) -> Point { @points[0] }

pub fn Line.end(self) -> Point { @points[@points.size - 1] }

pub fn Line.is_closed(self) -> Bool { @start() == @end() }

pub fn Line.as_polygon(self) -> Polygon {
  require @is_closed()

  Polygon { corners: @points[..@points.size - 1] }
}
