// Tells the designer how much of each color the pattern has, and how many blobs.
import colors { Color }
import ./bands { Weights }
import ./palette { Palette }
import ./pattern { Pattern }

fn percent(share: F64) -> Text { "{(share * 100.0).to_fixed(1)}%".pad_start(6) }

// Returns how many pixels have this color.
fn area_of_color(pattern: Pattern, palette: Palette, color: Color) -> Int {
  claim result == pattern.blob_at.count(number => has_color(pattern, palette, number, color))

  proof areas_add_up(pattern, palette, color, pattern.blobs.size)
  pattern.blobs.filter(blob => palette.of_band[blob.band] == color).sum(blob => Int(blob.area))
}

spec fn has_color(pattern: Pattern, palette: Palette, number: Int, color: Color) -> Bool {
  pattern.blobs.get(number) is some(blob) and palette.of_band[blob.band] == color
}

// The areas of a color's blobs that are numbered below `end` add up to the count of their pixels.
proof fn areas_add_up(pattern: Pattern, palette: Palette, color: Color, end: Int) {
  require 0 <= end <= pattern.blobs.size

  claim pattern.blobs[..end]
      .filter(blob => palette.of_band[blob.band] == color)
      .sum(blob => Int(blob.area))
    == pattern.blob_at.count(number => number < end and has_color(pattern, palette, number, color))

  if end > 0 {
    areas_add_up(pattern, palette, color, end - 1)
    prove pattern.blob_at.count(
      number => number < end and has_color(pattern, palette, number, color)
    )
      == pattern.blob_at.count(
        number => number < end - 1 and has_color(pattern, palette, number, color)
      )
        + if has_color(pattern, palette, end - 1, color) {
          pattern.blob_at.count(each => each == end - 1)
        } else {
          0
        }
  }
}

fn share_of(pattern: Pattern, palette: Palette, color: Color) -> F64 {
  F64(area_of_color(pattern, palette, color)) / F64(pattern.tile.area())
}

pub fn describe(pattern: Pattern, palette: Palette, weights: Weights) -> Text {
  var lines: List<Text> = ["color     share  wanted"]
  for band in palette.first_bands() {
    share = percent(share_of(pattern, palette, palette.of_band[band]))
    wanted = percent(weights.share(palette.bands_like(band)))
    lines.push("{palette.hex(band)}  {share}  {wanted}")
  }

  smallest = pattern.blobs.map(blob => blob.area).min() else panic("a tile has a blob")
  count = pattern.blobs.size.with_noun("blob", "blobs")
  lines.push("{count}, the smallest of {smallest.with_noun("pixel", "pixels")}")
  lines.join("\n")
}
