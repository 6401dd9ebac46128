// The rectangle of pixels that a pattern fills. It repeats, so its opposite edges touch.
import ./extent { Extent }

// Pixels are numbered from 0, in reading order.
pub data Tile { size: Extent }

pub fn Tile.area(self) -> Size { @size.area() }

pub fn Tile.pixel_at(self, x: Int, y: Int) -> Size { y * @size.width + x }

pub fn Tile.right_of(self, pixel: Size) -> Size {
  require pixel < @area()
  claim result == pixel / @size.area() + (pixel + 1) % @size.width
  claim result < @area()

  if (pixel + 1) % @size.width == 0 { pixel + 1 - @size.width } else { pixel + 1 }
}

pub fn Tile.below(self, pixel: Size) -> Size {
  require pixel < @area()
  claim result == (pixel + @size.width) % @area()

  if pixel + @size.width < @area() { pixel + @size.width } else { pixel + @size.width - @area() }
}

// True if two pixels share a side, which may be on the tile's edge.
pub spec fn Tile.are_adjacent(self, a: Int, b: Int) -> Bool {
  opaque
  0 <= a < @area()
    and 0 <= b < @area()
    and (b == @right_of(a) or b == @below(a) or a == @right_of(b) or a == @below(b))
}

// So the tile is all one piece.
pub proof fn a_pixel_touches_an_earlier_one(tile: Tile, pixel: Int) {
  require 0 < pixel < tile.area()

  spec width = tile.size.width
  claim tile.are_adjacent(pixel, if pixel < width { pixel - 1 } else { pixel - width })
}

test "neighbours wrap around the edges" {
  tile = Tile { size: Extent.square(3) }
  expect List.filled_by(9, pixel => tile.right_of(pixel)) == [1, 2, 0, 4, 5, 3, 7, 8, 6]
  expect List.filled_by(9, pixel => tile.below(pixel)) == [3, 4, 5, 6, 7, 8, 0, 1, 2]

  dot = Tile { size: Extent.square(1) }
  expect dot.right_of(0) == 0 and dot.below(0) == 0
}

test "an oblong tile wraps at its own width and height" {
  tile = Tile { size: Extent { width: 3, height: 2 } }
  expect List.filled_by(6, pixel => tile.right_of(pixel)) == [1, 2, 0, 4, 5, 3]
  expect List.filled_by(6, pixel => tile.below(pixel)) == [3, 4, 5, 0, 1, 2]
}
