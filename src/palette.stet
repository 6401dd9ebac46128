// The four colors that the bands are painted in.
import colors { Color }
import ./bands { Band }

const all_bands: [Band; 4] = [0, 1, 2, 3]
const all_paints: [Paint; 4] = [0, 1, 2, 3]

// One of a palette's different colors. Bands that were given the same color share a paint, which is
// numbered as the lowest of them is.
pub type Paint = distinct Int where 0 <= it <= 3

// Any of them may be the same.
pub data Palette { of_band: [Color; 4] } where are_solid(of_band)

pub fn are_solid(choices: [Color; 4]) -> Bool {
  claim result == every band in 0..4 { choices[band].alpha() == 255 }

  choices.all(color => color.alpha() == 255)
}

pub fn Palette.woodland() -> Palette {
  Palette {
    of_band: [
      colors.rgb(0x23, 0x24, 0x1f),
      colors.rgb(0x5e, 0x46, 0x31),
      colors.rgb(0x55, 0x68, 0x3c),
      colors.rgb(0xab, 0x9e, 0x73),
    ],
  }
}

pub fn Palette.color_of(self, paint: Paint) -> Color { @of_band[Int(paint)] }

// Returns a paint's color as #rrggbb.
pub fn Palette.hex(self, paint: Paint) -> Text { as_hex(@color_of(paint)) }

fn as_hex(color: Color) -> Text { "#{(color.rgba >> 8).hex(6)}" }

// Returns the bands that have this color, from the lowest up.
pub fn Palette.bands_with(self, color: Color) -> List<Band> {
  claim every band in all_bands { result.has(band) == (@of_band[band] == color) }

  all_bands.filter(band => @of_band[band] == color)
}

fn Palette.paint_of(self, band: Band) -> Paint {
  claim never panics
  claim @of_band[Int(result)] == @of_band[band]
  claim @has_paint(result)

  Paint(@bands_with(@of_band[band])[0])
}

// Returns a paint for each different color, in the order in which they're first named.
pub fn Palette.paints(self) -> List<Paint> {
  claim every color in @of_band { result.count(paint => @of_band[Int(paint)] == color) == 1 }
  claim result.is_sorted() and every paint in result { @has_paint(paint) }

  all_paints.filter(paint => @paint_of(Int(paint)) == paint)
}

// A number isn't one of this palette's paints if a lower one already stands for its color.
pub spec fn Palette.has_paint(self, paint: Paint) -> Bool {
  every lower in 0..Int(paint) { @of_band[lower] != @of_band[Int(paint)] }
}

// Returns each pixel's paint, so that a patch of one color is one blob, whatever bands it spans.
pub fn Palette.paints_of(self, band_at: [Band]) -> List<Paint> {
  claim result.size == band_at.size
  claim every pixel, paint in result {
    @of_band[Int(paint)] == @of_band[band_at[pixel]] and @has_paint(paint)
  }

  paints = all_bands.map(band => @paint_of(band))
  band_at.map(band => paints[band])
}

pub Palette is Shown {
  fn text(self) -> Text { @of_band.map(as_hex).join(",") }
}

pub Palette is FromText {
  misfit = "must be four opaque colors, which may repeat, as in black,5e4631,#55683c,black"

  fn read(text: Str) -> Palette? {
    [a, b, c, d] = text.split(',').map(word => parse_color(word.trim())) else return none
    of_band = [try a, try b, try c, try d]
    if are_solid(of_band) { Palette { of_band } } else { none }
  }
}

// The # may be left out, since a shell takes it for the start of a comment.
fn parse_color(word: Str) -> Color? { colors.parse(word) else colors.parse("#{word}") }

test "colors are written with six digits" {
  var of_band = Palette.woodland().of_band
  for band, blue in [0, 1, 16, 255] { of_band[band] = colors.rgb(0, 0, u8(blue)) }
  palette = Palette { of_band }
  expect palette.paints().map(paint => palette.hex(paint))
    == ["#000000", "#000001", "#000010", "#0000ff"]
}

test "a palette can't have a color that shows what's behind it" {
  var choices = Palette.woodland().of_band
  band = each(0..4)
  choices[band] = choices[band].with_alpha(254)
  expect not are_solid(choices)
}

test "a palette is read from names and hex digits" {
  expect Palette.read("black, 5E4631,#0f0,tan")?.text() == "#000000,#5e4631,#00ff00,#d2b48c"
  expect Palette.read(each("", "red,tan,blue", "red,tan,blue,gray,teal", "red,tan,blue,mud"))
    is none
  expect Palette.read("red,tan,blue,#f00")?.text() == "#ff0000,#d2b48c,#0000ff,#ff0000"
}

test "colors are the same if their red, green and blue are, however they're written" {
  expect Palette.read("red,f00,#FF0000,rgb(255 0 0)")?.paints() == [0]
  expect Palette.read("tan,black,#d2b48cff,olive")?.paints() == [0, 1, 3]
  expect Palette.read("000,010000,000100,000001")?.paints() == [0, 1, 2, 3]
}

test "the bands of one color get one paint, which has the lowest of their numbers" {
  expect Palette.read("tan,black,black,tan")?.paints_of([3, 2, 1, 0, 2]) == [0, 1, 1, 0, 1]
}
