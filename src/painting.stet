// The rules for a pattern's colors, as a palette paints them. Only claims use them.
import colors { Color }
import ./palette { Paint, Palette }
import ./pattern { Pattern }

pub spec fn color_at(pattern: Pattern, palette: Palette, pixel: Int) -> Color {
  palette.of_band[Int(pattern.blobs[pattern.blob_at[pixel]].paint)]
}

pub spec fn touching_blobs_differ_in_color(pattern: Pattern, palette: Palette) -> Bool {
  opaque
  every a in 0..pattern.blob_at.size {
    every b in 0..pattern.blob_at.size {
      if pattern.tile.are_adjacent(a, b) and pattern.blob_at[a] != pattern.blob_at[b] {
        color_at(pattern, palette, a) != color_at(pattern, palette, b)
      }
    }
  }
}

pub proof fn blobs_have_the_palettes_paints(pattern: Pattern, palette: Palette, paint_at: [Paint]) {
  require paint_at.size == pattern.blob_at.size
  require every pixel, paint in paint_at {
    pattern.blobs[pattern.blob_at[pixel]].paint == paint and palette.has_paint(paint)
  }

  claim every blob in pattern.blobs { palette.has_paint(blob.paint) }

  // Each blob has a pixel, which says what its paint is.
  prove every number, _ in pattern.blobs { pattern.blob_at.has(number) }
}

// Touching blobs have different paints, and no two of a palette's paints share a color.
pub proof fn different_paints_are_different_colors(pattern: Pattern, palette: Palette) {
  require every blob in pattern.blobs { palette.has_paint(blob.paint) }

  claim touching_blobs_differ_in_color(pattern, palette)
}
