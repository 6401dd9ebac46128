// Small patterns for tests, and a slow, plain model of blobs that shares no code with the program.
import random
import ./bands { Band }
import ./extent { Extent }
import ./pattern { Pattern }
import ./tile { Repeat, Tile }

// Reads a picture such as "01 23", which has a word for each row and a digit for each band.
pub fn sketch(rows: Str, repeat: Repeat = :both) -> Pattern {
  band_at = rows.bytes.filter(byte => byte != ' ').map(digit => Band(Int(digit - '0')))
  height = rows.words().count()
  Pattern(Tile { size: Extent { width: band_at.size / height, height }, repeat }, band_at)
}

pub fn bands_of(pattern: Pattern) -> List<Band> {
  pattern.blob_at.map(number => pattern.blobs[number].band)
}

pub type SmallSide = Int where 1 <= it <= 9

// Random pixels, which have far more specks, ties and pinched corners than noise does.
pub data Scatter {
  width: SmallSide,
  height: SmallSide,
  repeat: Repeat,
  highest_band: Band,
  seed: u64,
}

pub fn Scatter.tile(self) -> Tile {
  Tile { size: Extent { width: @width, height: @height }, repeat: @repeat }
}

pub fn Scatter.bands(self) -> List<Band> {
  var rng = random.new(@seed), band_at = List<Band>()
  for _ in 0..@width * @height { band_at.push(rng.below(@highest_band + 1)) }
  band_at
}

pub fn Scatter.pattern(self) -> Pattern { Pattern(@tile(), @bands()) }

pub fn pixels_around(tile: Tile, pixel: Int) -> List<Int> {
  (width, height) = (tile.size.width, tile.size.height)
  [(1, 0), (-1, 0), (0, 1), (0, -1)].filter_map(((dx, dy)) => {
    (x, y) = (pixel % width + dx, pixel / width + dy)
    if not (0 <= x < width or tile.repeat is :both | :across) { return none }
    if not (0 <= y < height or tile.repeat is :both | :down) { return none }
    y.floor_mod(height) * width + x.floor_mod(width)
  })
}

// Returns each pixel's blob number.
pub fn flood_fill(tile: Tile, band_at: [Band]) -> List<Int> {
  var blob_at = List.filled(band_at.size, -1), count = 0
  for start in 0..band_at.size {
    if blob_at[start] >= 0 { continue }
    var waiting: List<Int> = [start]
    while waiting.pop() is some(pixel) {
      if blob_at[pixel] >= 0 or band_at[pixel] != band_at[start] { continue }
      blob_at[pixel] = count
      waiting.append(pixels_around(tile, pixel))
    }

    count += 1
  }

  blob_at
}

// Follows the spec on the pixels themselves, and measures everything again after each merge.
pub fn merge_slowly(tile: Tile, take band_at: List<Band>, min_area: Int) -> List<Band> {
  var blob_at = flood_fill(tile, band_at)
  loop {
    areas = List.filled_by(blob_at.size, number => blob_at.count(each => each == number))
    small = blob_at.filter(number => areas[number] < min_area)
    speck = small.min_by(number => (areas[number], number)) else return band_at

    var around = List<Int>()
    for pixel, number in blob_at {
      if number == speck { around.append(pixels_around(tile, pixel)) }
    }

    around.retain(pixel => blob_at[pixel] != speck)
    into = around.min_by(pixel => (-areas[blob_at[pixel]], blob_at[pixel])) else return band_at
    for pixel, number in blob_at {
      if number == speck { band_at[pixel] = band_at[into] }
    }

    patch_at = flood_fill(tile, band_at)
    for pixel, patch in patch_at {
      if patch == patch_at[into] { blob_at[pixel] = blob_at[into] }
    }
  }
}
