// Small patterns for tests, and a slow, plain model of blobs that shares no code with the program.
import random
import ./extent { Extent }
import ./palette { Paint }
import ./pattern { Pattern }
import ./tile { Repeat, Tile }

// Reads a picture such as "01 23", which has a word for each row and a digit for each paint.
pub fn sketch(rows: Str, repeat: Repeat = :both) -> Pattern {
  paint_at = rows.bytes.filter(byte => byte != ' ').map(digit => Paint(Int(digit - '0')))
  height = rows.words().count()
  Pattern(Tile { size: Extent { width: paint_at.size / height, height }, repeat }, paint_at)
}

pub fn paints_of(pattern: Pattern) -> List<Paint> {
  pattern.blob_at.map(number => pattern.blobs[number].paint)
}

pub type SmallSide = Int where 1 <= it <= 9

// Random pixels, which have far more specks, ties and pinched corners than noise does.
pub data Scatter {
  width: SmallSide,
  height: SmallSide,
  repeat: Repeat,
  highest_paint: Paint,
  seed: u64,
}

pub fn Scatter.tile(self) -> Tile {
  Tile { size: Extent { width: @width, height: @height }, repeat: @repeat }
}

pub fn Scatter.paints(self) -> List<Paint> {
  var rng = random.new(@seed), paint_at = List<Paint>()
  for _ in 0..@width * @height { paint_at.push(Paint(rng.below(Int(@highest_paint) + 1))) }
  paint_at
}

pub fn Scatter.pattern(self) -> Pattern { Pattern(@tile(), @paints()) }

pub fn pixels_around(tile: Tile, pixel: Int) -> List<Int> {
  (width, height) = (tile.size.width, tile.size.height)
  [(1, 0), (-1, 0), (0, 1), (0, -1)].filter_map(((dx, dy)) => {
    (x, y) = (pixel % width + dx, pixel / width + dy)
    if not (0 <= x < width or tile.repeat is :both | :across) { return none }
    if not (0 <= y < height or tile.repeat is :both | :down) { return none }
    y.floor_mod(height) * width + x.floor_mod(width)
  })
}

// Returns each pixel's blob number.
pub fn flood_fill(tile: Tile, paint_at: [Paint]) -> List<Int> {
  var blob_at = List.filled(paint_at.size, -1), count = 0
  for start in 0..paint_at.size {
    if blob_at[start] >= 0 { continue }
    var waiting: List<Int> = [start]
    while waiting.pop() is some(pixel) {
      if blob_at[pixel] >= 0 or paint_at[pixel] != paint_at[start] { continue }
      blob_at[pixel] = count
      waiting.append(pixels_around(tile, pixel))
    }

    count += 1
  }

  blob_at
}

// Follows the spec on the pixels themselves, and measures everything again after each merge.
pub fn merge_slowly(tile: Tile, take paint_at: List<Paint>, min_area: Int) -> List<Paint> {
  var blob_at = flood_fill(tile, paint_at)
  loop {
    areas = List.filled_by(blob_at.size, number => blob_at.count(each => each == number))
    small = blob_at.filter(number => areas[number] < min_area)
    speck = small.min_by(number => (areas[number], number)) else return paint_at

    var around = List<Int>()
    for pixel, number in blob_at {
      if number == speck { around.append(pixels_around(tile, pixel)) }
    }

    around.retain(pixel => blob_at[pixel] != speck)
    into = around.min_by(pixel => (-areas[blob_at[pixel]], blob_at[pixel])) else return paint_at
    for pixel, number in blob_at {
      if number == speck { paint_at[pixel] = paint_at[into] }
    }

    patch_at = flood_fill(tile, paint_at)
    for pixel, patch in patch_at {
      if patch == patch_at[into] { blob_at[pixel] = blob_at[into] }
    }
  }
}
