// The square of pixels that a pattern fills. It repeats, so its opposite edges touch.

// Blobs are found with a structure that numbers the pixels in 32 bits.
pub type Side = Int where 1 <= it <= 65_535

// Pixels are numbered from 0, in reading order.
pub data Tile { side: Side }

pub fn Tile.area(self) -> Size { @side * @side }

pub fn Tile.pixel_at(self, x: Int, y: Int) -> Size { y * @side + x }

pub fn Tile.right_of(self, pixel: Size) -> Size {
  require pixel < @area()
  claim result == pixel / @side * @side + (pixel + 1) % @side
  claim result < @area()

  if (pixel + 1) % @side == 0 { pixel + 1 - @side } else { pixel + 1 }
}

pub fn Tile.below(self, pixel: Size) -> Size {
  require pixel < @area()
  claim result == (pixel + @side) % @area()

  if pixel + @side < @area() { pixel + @side } else { pixel + @side - @area() }
}

// True if two pixels share a side, which may be on the tile's edge.
pub spec fn Tile.are_adjacent(self, a: Int, b: Int) -> Bool {
  opaque
  0 <= a < @area()
    and 0 <= b < @area()
    and (b == @right_of(a) or b == @below(a) or a == @right_of(b) or a == @below(b))
}

// So the tile is all one piece.
pub proof fn a_pixel_touches_an_earlier_one(tile: Tile, pixel: Int) {
  require 0 < pixel < tile.area()

  claim tile.are_adjacent(pixel, if pixel < tile.side { pixel - 1 } else { pixel - tile.side })
}

test "neighbours wrap around the edges" {
  tile = Tile { side: 3 }
  expect List.filled_by(9, pixel => tile.right_of(pixel)) == [1, 2, 0, 4, 5, 3, 7, 8, 6]
  expect List.filled_by(9, pixel => tile.below(pixel)) == [3, 4, 5, 6, 7, 8, 0, 1, 2]
  expect Tile { side: 1 }.right_of(0) == 0 and Tile { side: 1 }.below(0) == 0
}
