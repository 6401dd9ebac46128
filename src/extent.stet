// A width and a height, in pixels.

// Blobs are found with a structure that numbers the pixels in 32 bits.
pub type Side = Int where 1 <= it <= 65_535

pub data Extent { width: Side, height: Side }

pub fn Extent.square(side: Side) -> Extent { Extent { width: side, height: side } }

pub fn Extent.area(self) -> Size { @width * @height }
