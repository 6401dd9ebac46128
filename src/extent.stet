// A width and a height, in pixels.

// Blobs are found with a structure that numbers the pixels in 32 bits.
pub type Side = Int where 1 <= it <= 65_535

pub data Extent { width: Side, height: Side }

pub fn Extent.square(side: Side) -> Extent { Extent { width: side, height: side } }

pub fn Extent.area(self) -> Size { @width * @height }

pub fn Extent.shorter_side(self) -> Side { min(@width, @height) }

pub Extent is Shown {
  fn text(self) -> Text { "{@width}x{@height}" }
}

pub Extent is FromText {
  misfit = "must be one or two whole numbers from 1 to 65535, as in 512 or 2440x1220"

  fn read(text: Str) -> Extent? {
    (width, height) = text.cut('x')
    Extent { width: try read_side(width), height: try read_side(height else width) }
  }
}

fn read_side(text: Str) -> Side? { Side.of(try text.to_int()) }

test "an extent is read from a width and a height, or from one number for both" {
  expect Extent.read("65535x1") == Extent { width: 65_535, height: 1 }
  expect Extent.read(each("5", "5x5", "+5", "005")) == Extent.square(5)
  expect Extent.read(each("", "x", "5x", "x5", "5x5x5", "5X5", "5 x 5", "5.0", "1e2")) is none
  expect Extent.read(each("0", "0x5", "5x0", "5x-5", "65536x5", "5x65536")) is none
}
