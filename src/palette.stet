// The four colors that the bands are painted in.
import colors { Color }
import ./bands { Band }

// They have to differ, or two touching blobs could share a color.
pub data Palette { of_band: [Color; 4] } where are_solid_and_different(of_band)

pub fn are_solid_and_different(choices: [Color; 4]) -> Bool {
  claim result == every j in 0..4 {
    choices[j].alpha() == 255 and every i in 0..j { choices[i].rgba != choices[j].rgba }
  }

  choices.all(
    color => color.alpha() == 255 and choices.count(other => other.rgba == color.rgba) == 1
  )
}

pub fn Palette.woodland() -> Palette {
  Palette {
    of_band: [
      colors.rgb(0x23, 0x24, 0x1f),
      colors.rgb(0x5e, 0x46, 0x31),
      colors.rgb(0x55, 0x68, 0x3c),
      colors.rgb(0xab, 0x9e, 0x73),
    ],
  }
}

// Returns a band's color as #rrggbb.
pub fn Palette.hex(self, band: Band) -> Text { "#{(@of_band[band].rgba >> 8).hex(6)}" }

pub Palette is Shown {
  fn text(self) -> Text { "{@hex(0)},{@hex(1)},{@hex(2)},{@hex(3)}" }
}

pub Palette is FromText {
  misfit = "must be four different opaque colors, as in black,5e4631,#55683c,tan"

  fn read(text: Str) -> Palette? {
    [a, b, c, d] = text.split(',').map(word => parse_color(word.trim())) else return none
    of_band = [try a, try b, try c, try d]
    if are_solid_and_different(of_band) { Palette { of_band } } else { none }
  }
}

// The # may be left out, since a shell takes it for the start of a comment.
fn parse_color(word: Str) -> Color? { colors.parse(word) else colors.parse("#{word}") }

test "colors are written with six digits" {
  var of_band = Palette.woodland().of_band
  for band, blue in [0, 1, 16, 255] { of_band[band] = colors.rgb(0, 0, u8(blue)) }
  palette = Palette { of_band }
  expect [0, 1, 2, 3].map(band => palette.hex(band)) == ["#000000", "#000001", "#000010", "#0000ff"]
}

test "a palette can't repeat a color, or have one that shows what's behind it" {
  var choices = Palette.woodland().of_band
  choices[3] = each(choices[0], choices[2], choices[3].with_alpha(254))
  expect not are_solid_and_different(choices)
}

test "a palette is read from names and hex digits" {
  expect Palette.read("black, 5E4631,#0f0,tan")?.text() == "#000000,#5e4631,#00ff00,#d2b48c"
  expect Palette.read(each("", "red,tan,blue", "red,tan,blue,gray,teal", "red,tan,blue,mud"))
    is none
  expect Palette.read("red,tan,blue,#f00") is none
}
