// The places and shapes that outlines are made of. `y` grows downward, and a place may lie outside
// the tile, in another copy of it.

// A pixel's column and row.
pub data Pixel { x: Int, y: Int }

// A move by whole pixels.
pub data Offset { x: Int, y: Int }

// Where four pixels meet. It has the `x` and `y` of the one that's below it and to its right.
pub data Corner { x: Int, y: Int }

pub fn Pixel.plus(self, offset: Offset) -> Pixel { Pixel { x: @x + offset.x, y: @y + offset.y } }

pub fn Pixel.minus(self, other: Pixel) -> Offset { Offset { x: @x - other.x, y: @y - other.y } }

pub fn Pixel.top_left(self) -> Corner { Corner { x: @x, y: @y } }

pub fn Offset.times(self, factor: Int) -> Offset { Offset { x: @x * factor, y: @y * factor } }

// Returns the four pixels, clockwise from the top left one.
pub fn Corner.pixels_around(self) -> [Pixel; 4] {
  [
    Pixel { x: @x - 1, y: @y - 1 },
    Pixel { x: @x, y: @y - 1 },
    Pixel { x: @x, y: @y },
    Pixel { x: @x - 1, y: @y },
  ]
}

// Outlines are finer than pixels, so they're measured in units, as the SVG's viewBox is.
pub const units_per_pixel = 10

// A place on an outline, or the step from one to another, in units.
pub data Point { x: Int, y: Int }

pub fn Corner.in_units(self) -> Point { Point { x: @x, y: @y }.times(units_per_pixel) }

pub fn Offset.in_units(self) -> Point { Point { x: @x, y: @y }.times(units_per_pixel) }

pub fn Point.plus(self, step: Point) -> Point { Point { x: @x + step.x, y: @y + step.y } }

pub fn Point.minus(self, other: Point) -> Point { Point { x: @x - other.x, y: @y - other.y } }

pub fn Point.times(self, factor: Int) -> Point { Point { x: @x * factor, y: @y * factor } }

// Returns how far a step goes across, plus how far it goes down.
pub fn Point.grid_length(self) -> Int { @x.abs() + @y.abs() }

pub fn Point.transposed(self) -> Point { Point { x: @y, y: @x } }

// The corners of a closed shape, with its blob on the right.
pub type Polygon = List<Point>

// A line through these points, with its blob on the right.
pub type Line = List<Point>
