// Tells the designer how much of each color the pattern has, and how many blobs.
import ./bands { Band, Weights, band_count }
import ./palette { Palette }
import ./pattern { Pattern }

fn percent(share: F64) -> Text { "{(share * 100.0).to_fixed(1)}%".pad_start(6) }

fn share_of(pattern: Pattern, band: Band) -> F64 {
  area = pattern.blobs.filter(blob => blob.band == band).sum(blob => Int(blob.area))
  F64(area) / F64(pattern.tile.area())
}

pub fn describe(pattern: Pattern, palette: Palette, weights: Weights) -> Text {
  var lines: List<Text> = ["color     share  wanted"]
  for band in 0..band_count {
    share = percent(share_of(pattern, band))
    lines.push("{palette.hex(band)}  {share}  {percent(weights.share(band))}")
  }

  smallest = pattern.blobs.map(blob => blob.area).min() else panic("a tile has a blob")
  count = pattern.blobs.size.with_noun("blob", "blobs")
  lines.push("{count}, the smallest of {smallest.with_noun("pixel", "pixels")}")
  lines.join("\n")
}
