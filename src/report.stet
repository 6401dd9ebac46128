// Tells the designer how much of each color the pattern has, and how many blobs.
import ./bands { Band, Weights }
import ./palette { Palette }
import ./pattern { Pattern }

fn percent(share: F64) -> Text { "{(share * 100.0).to_fixed(1)}%".pad_start(6) }

// Returns how many pixels have this band.
fn area_of_band(pattern: Pattern, band: Band) -> Int {
  claim result == pattern.blob_at.count(number => has_band(pattern, number, band))

  proof areas_add_up(pattern, band, pattern.blobs.size)
  pattern.blobs.filter(blob => blob.band == band).sum(blob => Int(blob.area))
}

spec fn has_band(pattern: Pattern, number: Int, band: Band) -> Bool {
  pattern.blobs.get(number) is some(blob) and blob.band == band
}

// The areas of a band's blobs that are numbered below `end` add up to the count of their pixels.
proof fn areas_add_up(pattern: Pattern, band: Band, end: Int) {
  require 0 <= end <= pattern.blobs.size

  claim pattern.blobs[..end].filter(blob => blob.band == band).sum(blob => Int(blob.area))
    == pattern.blob_at.count(number => number < end and has_band(pattern, number, band))

  if end > 0 {
    areas_add_up(pattern, band, end - 1)
    prove pattern.blob_at.count(number => number < end and has_band(pattern, number, band))
      == pattern.blob_at.count(number => number < end - 1 and has_band(pattern, number, band))
        + if has_band(pattern, end - 1, band) {
          pattern.blob_at.count(each => each == end - 1)
        } else {
          0
        }
  }
}

fn share_of(pattern: Pattern, band: Band) -> F64 {
  F64(area_of_band(pattern, band)) / F64(pattern.tile.area())
}

pub fn describe(pattern: Pattern, palette: Palette, weights: Weights) -> Text {
  var lines: List<Text> = ["color     share  wanted"]
  for band in palette.first_bands() {
    share = percent(share_of(pattern, band))
    wanted = percent(weights.share(palette.bands_like(band)))
    lines.push("{palette.hex(band)}  {share}  {wanted}")
  }

  smallest = pattern.blobs.map(blob => blob.area).min() else panic("a tile has a blob")
  count = pattern.blobs.size.with_noun("blob", "blobs")
  lines.push("{count}, the smallest of {smallest.with_noun("pixel", "pixels")}")
  lines.join("\n")
}
