// The four colors that the bands are painted in.
import colors { Color }
import ./bands { Band }

const all_bands: [Band; 4] = [0, 1, 2, 3]

// Any of them may be the same.
pub data Palette { of_band: [Color; 4] } where are_solid(of_band)

pub fn are_solid(choices: [Color; 4]) -> Bool {
  claim result == every band in 0..4 { choices[band].alpha() == 255 }

  choices.all(color => color.alpha() == 255)
}

pub fn Palette.woodland() -> Palette {
  Palette {
    of_band: [
      colors.rgb(0x23, 0x24, 0x1f),
      colors.rgb(0x5e, 0x46, 0x31),
      colors.rgb(0x55, 0x68, 0x3c),
      colors.rgb(0xab, 0x9e, 0x73),
    ],
  }
}

// Returns a band's color as #rrggbb.
pub fn Palette.hex(self, band: Band) -> Text { "#{(@of_band[band].rgba >> 8).hex(6)}" }

// Returns the bands that have this one's color, from the lowest up.
pub fn Palette.bands_like(self, band: Band) -> List<Band> {
  claim every other in all_bands { result.has(other) == (@of_band[other] == @of_band[band]) }

  all_bands.filter(other => @of_band[other] == @of_band[band])
}

// Returns the lowest band that has this one's color, which stands for that color in a pattern.
pub fn Palette.first_like(self, band: Band) -> Band {
  claim never panics
  claim @of_band[result] == @of_band[band]
  claim @is_first_of_its_color(result)

  @bands_like(band)[0]
}

// Returns one band for each different color, in the order in which they're first named.
pub fn Palette.first_bands(self) -> List<Band> {
  claim every color in @of_band { result.count(band => @of_band[band] == color) == 1 }
  claim result.is_sorted() and every band in result { @is_first_of_its_color(band) }

  all_bands.filter(band => @first_like(band) == band)
}

pub spec fn Palette.is_first_of_its_color(self, band: Band) -> Bool {
  every lower in 0..band { @of_band[lower] != @of_band[band] }
}

// Makes the bands of each color into one, so that a patch of that color is found as one blob.
pub fn Palette.join_bands(self, band_at: [Band]) -> List<Band> {
  claim result.size == band_at.size
  claim every pixel, band in result {
    @of_band[band] == @of_band[band_at[pixel]] and @is_first_of_its_color(band)
  }

  firsts = all_bands.map(band => @first_like(band))
  band_at.map(band => firsts[band])
}

pub Palette is Shown {
  fn text(self) -> Text { "{@hex(0)},{@hex(1)},{@hex(2)},{@hex(3)}" }
}

pub Palette is FromText {
  misfit = "must be four opaque colors, which may repeat, as in black,5e4631,#55683c,black"

  fn read(text: Str) -> Palette? {
    [a, b, c, d] = text.split(',').map(word => parse_color(word.trim())) else return none
    of_band = [try a, try b, try c, try d]
    if are_solid(of_band) { Palette { of_band } } else { none }
  }
}

// The # may be left out, since a shell takes it for the start of a comment.
fn parse_color(word: Str) -> Color? { colors.parse(word) else colors.parse("#{word}") }

test "colors are written with six digits" {
  var of_band = Palette.woodland().of_band
  for band, blue in [0, 1, 16, 255] { of_band[band] = colors.rgb(0, 0, u8(blue)) }
  palette = Palette { of_band }
  expect [0, 1, 2, 3].map(band => palette.hex(band)) == ["#000000", "#000001", "#000010", "#0000ff"]
}

test "a palette can't have a color that shows what's behind it" {
  var choices = Palette.woodland().of_band
  band = each(0..4)
  choices[band] = choices[band].with_alpha(254)
  expect not are_solid(choices)
}

test "a palette is read from names and hex digits" {
  expect Palette.read("black, 5E4631,#0f0,tan")?.text() == "#000000,#5e4631,#00ff00,#d2b48c"
  expect Palette.read(each("", "red,tan,blue", "red,tan,blue,gray,teal", "red,tan,blue,mud"))
    is none
  expect Palette.read("red,tan,blue,#f00")?.text() == "#ff0000,#d2b48c,#0000ff,#ff0000"
}

test "colors are the same if their red, green and blue are, however they're written" {
  expect Palette.read("red,f00,#FF0000,rgb(255 0 0)")?.first_bands() == [0]
  expect Palette.read("tan,black,#d2b48cff,olive")?.first_bands() == [0, 1, 3]
  expect Palette.read("000,010000,000100,000001")?.first_bands() == [0, 1, 2, 3]
}

test "the bands of one color become the lowest of them" {
  expect Palette.read("tan,black,black,tan")?.join_bands([3, 2, 1, 0, 2]) == [0, 1, 1, 0, 1]
}
