// The rules for a pattern's colors, as a palette paints them. Only claims use them.
import colors { Color }
import ./bands { Band }
import ./palette { Palette }
import ./pattern { Pattern }

pub spec fn color_at(pattern: Pattern, palette: Palette, pixel: Int) -> Color {
  palette.of_band[pattern.blobs[pattern.blob_at[pixel]].band]
}

pub spec fn touching_blobs_differ(pattern: Pattern, palette: Palette) -> Bool {
  opaque
  every a in 0..pattern.blob_at.size {
    every b in 0..pattern.blob_at.size {
      if pattern.tile.are_adjacent(a, b) and pattern.blob_at[a] != pattern.blob_at[b] {
        color_at(pattern, palette, a) != color_at(pattern, palette, b)
      }
    }
  }
}

pub proof fn joined_bands_make_joined_blobs(pattern: Pattern, palette: Palette, band_at: [Band]) {
  require band_at.size == pattern.blob_at.size
  require every pixel, band in band_at {
    pattern.blobs[pattern.blob_at[pixel]].band == band and palette.is_first_of_its_color(band)
  }

  claim every blob in pattern.blobs { palette.is_first_of_its_color(blob.band) }

  // Each blob has a pixel, which says what its band is.
  prove every number, _ in pattern.blobs { pattern.blob_at.has(number) }
}

// Touching blobs have different bands, and no two bands that are left share a color.
pub proof fn joined_blobs_differ(pattern: Pattern, palette: Palette) {
  require every blob in pattern.blobs { palette.is_first_of_its_color(blob.band) }

  claim touching_blobs_differ(pattern, palette)
}
