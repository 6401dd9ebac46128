// The rectangle of pixels that a pattern fills, and which of its pixels touch.
import ./extent { Extent, Side }
import ./geometry { Pixel }

// The ways that copies of the tile are laid, which decides whether its opposite edges touch.
pub table Repeat | word: Str | wraps_across: Bool | wraps_down: Bool {
  both           | "both"    | true               | true
  across         | "across"  | true               | false
  down           | "down"    | false              | true
  neither        | "none"    | false              | false
}

pub Repeat is Shown {
  fn text(self) -> Text { @word }
}

pub Repeat is FromText {
  misfit = "must be both, across, down or none"

  fn read(text: Str) -> Repeat? { Repeat.all.first_where(repeat => repeat.word == text) }
}

// Pixels are numbered from 0, in reading order.
pub data Tile { size: Extent, repeat: Repeat = :both }

pub fn Tile.area(self) -> Size { @size.area() }

// Returns the number of the tile's pixel that shows here, when copies are laid as its repeat says.
// Returns none beyond an edge that doesn't repeat, since the picture ends there.
pub fn Tile.number_of(self, pixel: Pixel) -> Size? {
  x = try wrapped(pixel.x, @size.width, @repeat.wraps_across)
  y = try wrapped(pixel.y, @size.height, @repeat.wraps_down)
  y * @size.width + x
}

// Brings a position that's past either end back in at the other one, if the two ends touch.
fn wrapped(position: Int, side: Side, wraps: Bool) -> Int? {
  if 0 <= position < side { position } else if wraps { position.floor_mod(side) } else { none }
}

// Returns none at the right edge, unless that touches the left one.
pub fn Tile.right_of(self, pixel: Size) -> Size? {
  require pixel < @area()
  claim (result is none) == (pixel % @size.width == @size.width - 1 and @repeat is :down | :neither)
  claim if result is some(right) {
    right == pixel / @size.width * @size.width + (pixel + 1) % @size.width and right < @area()
  }

  if (pixel + 1) % @size.width != 0 { return pixel + 1 }
  @number_of(Pixel { x: @size.width, y: pixel / @size.width })
}

// Returns none at the bottom edge, unless that touches the top one.
pub fn Tile.below(self, pixel: Size) -> Size? {
  require pixel < @area()
  claim (result is none)
    == (pixel / @size.width == @size.height - 1 and @repeat is :across | :neither)
  claim if result is some(below) { below == (pixel + @size.width) % @area() }

  if pixel + @size.width < @area() { return pixel + @size.width }
  @number_of(Pixel { x: pixel % @size.width, y: @size.height })
}

// True if two pixels share a side, which may be on two of the tile's edges that touch.
pub spec fn Tile.are_adjacent(self, a: Int, b: Int) -> Bool {
  opaque
  0 <= a < @area()
    and 0 <= b < @area()
    and (@right_of(a) == b or @below(a) == b or @right_of(b) == a or @below(b) == a)
}

// So the tile is all one piece, even if none of its edges touch.
pub proof fn a_pixel_touches_an_earlier_one(tile: Tile, pixel: Int) {
  require 0 < pixel < tile.area()

  spec width = tile.size.width
  claim tile.are_adjacent(pixel, if pixel < width { pixel - 1 } else { pixel - width })
}

// So a sliver at a cut edge can't pass for part of a blob that's on the far side of the sheet.
pub proof fn nothing_reaches_around_a_cut_edge(tile: Tile, a: Int, b: Int) {
  require tile.are_adjacent(a, b)

  spec width = tile.size.width
  claim if tile.repeat is :down | :neither { -1 <= a % width - b % width <= 1 }
  claim if tile.repeat is :across | :neither { -1 <= a / width - b / width <= 1 }
}
