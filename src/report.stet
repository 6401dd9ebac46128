// Tells the designer how much of each color the pattern has, and how many blobs.
import big { Nat }
import colors { Color }
import decimal
import ./palette { Palette }
import ./pattern { Pattern }
import ./weights { Weights }

// Returns the nearest whole number of thousandths. An exact half goes up.
fn thousandths(part: Nat, whole: Nat) -> Nat {
  require not whole.is_zero()
  claim (2 * result.value() - 1) * whole.value() <= 2000 * part.value()
  claim 2000 * part.value() < (2 * result.value() + 1) * whole.value()

  raised = part.mul(Nat.from_u64(2000)).add(whole)
  division = raised.div_rem(whole.add(whole)) else panic("the whole isn't 0")
  division.quotient
}

fn percent(part: Nat, whole: Nat) -> Text {
  tenths = thousandths(part, whole).to_u64() else panic("a part is at most the whole")
  "{decimal.text(tenths, 1)}%".pad_start(6)
}

// Returns how many pixels have this color.
fn area_of_color(pattern: Pattern, palette: Palette, color: Color) -> Int {
  claim result == pattern.blob_at.count(number => has_color(pattern, palette, number, color))

  proof areas_add_up(pattern, palette, color, pattern.blobs.size)
  pattern.blobs.filter(blob => palette.color_of(blob.paint) == color).sum(blob => Int(blob.area))
}

spec fn has_color(pattern: Pattern, palette: Palette, number: Int, color: Color) -> Bool {
  pattern.blobs.get(number) is some(blob) and palette.of_band[Int(blob.paint)] == color
}

// The areas of a color's blobs that are numbered below `end` add up to the count of their pixels.
proof fn areas_add_up(pattern: Pattern, palette: Palette, color: Color, end: Int) {
  require 0 <= end <= pattern.blobs.size

  claim pattern.blobs[..end]
      .filter(blob => palette.of_band[Int(blob.paint)] == color)
      .sum(blob => Int(blob.area))
    == pattern.blob_at.count(number => number < end and has_color(pattern, palette, number, color))

  if end > 0 {
    areas_add_up(pattern, palette, color, end - 1)
    prove pattern.blob_at.count(
      number => number < end and has_color(pattern, palette, number, color)
    )
      == pattern.blob_at.count(
        number => number < end - 1 and has_color(pattern, palette, number, color)
      )
        + if has_color(pattern, palette, end - 1, color) {
          pattern.blob_at.count(each => each == end - 1)
        } else {
          0
        }
  }
}

pub fn describe(pattern: Pattern, palette: Palette, weights: Weights) -> Text {
  var lines: List<Text> = ["color     share  wanted"]
  for paint in palette.paints() {
    color = palette.color_of(paint)
    area = area_of_color(pattern, palette, color)
    share = percent(Nat.from_u64(u64(area)), Nat.from_u64(u64(pattern.tile.area())))
    wanted = percent(weights.sum_of(palette.bands_with(color)), weights.total())
    lines.push("{palette.hex(paint)}  {share}  {wanted}")
  }

  smallest = pattern.blobs.map(blob => blob.area).min() else panic("a tile has a blob")
  count = pattern.blobs.size.with_noun("blob", "blobs")
  lines.push("{count}, the smallest of {smallest.with_noun("pixel", "pixels")}")
  lines.join("\n")
}
