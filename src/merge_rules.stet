// The spec's rules for merging, stated on the pixels alone. Only claims use them.
//
// `blob_at` is each pixel's blob after some merges. A blob that's merged into keeps its number and
// its color, so the pattern that they began with still says what color a number has.
part proofs/merge_rules

import ./palette { Paint }
import ./pattern { Pattern }
import ./regions {
  are_connected, area_of, marks_agree, marks_whole_blobs, more_pixels_have_more_area,
  pixels_make_blobs_touch, touch,
}
import ./tile { Tile }

pub spec fn paint_of_blob(pattern: Pattern, blob: Int) -> Paint? {
  if 0 <= blob < pattern.blobs.size { pattern.blobs[blob].paint } else { none }
}

// True if each blob is one patch, and no two that touch share a color.
pub spec fn are_true_blobs(pattern: Pattern, blob_at: [Int]) -> Bool {
  are_connected(pattern.tile, blob_at) and every a in 0..blob_at.size {
    every b in 0..blob_at.size {
      if pattern.tile.are_adjacent(a, b) and blob_at[a] != blob_at[b] {
        paint_of_blob(pattern, blob_at[a]) != paint_of_blob(pattern, blob_at[b])
      }
    }
  }
}

// A blob that fills the tile is as large as it can be.
pub spec fn has_no_specks(blob_at: [Int], min_area: Int) -> Bool {
  every blob in blob_at { area_of(blob_at, blob) >= min(min_area, blob_at.size) }
}

// The smallest speck merges first, and of two that are as small, the lower number.
pub spec fn is_next_speck(blob_at: [Int], min_area: Int, speck: Int) -> Bool {
  0 < area_of(blob_at, speck) < min_area and every other in blob_at {
    area_of(blob_at, speck) < area_of(blob_at, other)
      or (area_of(blob_at, speck) == area_of(blob_at, other) and speck <= other)
  }
}

// A tie goes to the lowest number.
pub spec fn is_largest_neighbour(tile: Tile, blob_at: [Int], chosen: Int, blob: Int) -> Bool {
  touch(tile, blob_at, blob, chosen) and every other in blob_at {
    if touch(tile, blob_at, blob, other) {
      area_of(blob_at, chosen) > area_of(blob_at, other)
        or (area_of(blob_at, chosen) == area_of(blob_at, other) and chosen <= other)
    }
  }
}

// The keeper gets the blob, and the blob's other neighbours of the keeper's color, which would
// otherwise touch it.
pub spec fn goes_to_keeper(
  pattern: Pattern,
  blob_at: [Int],
  blob: Int,
  keeper: Int,
  number: Int,
) -> Bool {
  is_alike = paint_of_blob(pattern, number) == paint_of_blob(pattern, keeper)
  number == blob or (is_alike and touch(pattern.tile, blob_at, blob, number))
}

pub spec fn merged(pattern: Pattern, blob_at: [Int], blob: Int, keeper: Int) -> [Int] {
  opaque

  claim result.size == blob_at.size
  claim every pixel, number in blob_at {
    result[pixel]
      == if goes_to_keeper(pattern, blob_at, blob, keeper, number) { keeper } else { number }
  }

  blob_at.map(number => if goes_to_keeper(pattern, blob_at, blob, keeper, number) {
    keeper
  } else {
    number
  })
}

pub spec data Merge { speck: Int, keeper: Int }

// Some merges, in the order that they were made.
pub spec data History { merges: List<Merge> }

// Returns each pixel's blob after these merges.
pub spec fn after(pattern: Pattern, merges: [Merge]) -> [Int] {
  claim result.size == pattern.blob_at.size

  last = merges.last() else return pattern.blob_at
  merged(pattern, after(pattern, merges[..merges.size - 1]), last.speck, last.keeper)
}

// True if each merge takes the speck that's next by then, into its largest neighbour by then.
pub spec fn follow_the_rules(pattern: Pattern, min_area: Int, merges: [Merge]) -> Bool {
  last = merges.last() else return true
  earlier = merges[..merges.size - 1]
  follow_the_rules(pattern, min_area, earlier)
    and is_next_speck(after(pattern, earlier), min_area, last.speck)
    and is_largest_neighbour(pattern.tile, after(pattern, earlier), last.keeper, last.speck)
}

pub spec fn has_colors_of(picture: Pattern, pattern: Pattern, blob_at: [Int]) -> Bool {
  picture.tile == pattern.tile
    and picture.blob_at.size == blob_at.size
    and every pixel, number in blob_at {
      paint_of_blob(picture, picture.blob_at[pixel]) == paint_of_blob(pattern, number)
    }
}

// True if the picture has these blobs, though it may number them differently.
pub spec fn has_blobs_of(picture: Pattern, blob_at: [Int]) -> Bool {
  picture.blob_at.size == blob_at.size and every a in 0..blob_at.size {
    every b in 0..blob_at.size {
      (picture.blob_at[a] == picture.blob_at[b]) == (blob_at[a] == blob_at[b])
    }
  }
}

// True if the picture is what the pattern becomes when it's merged by the rules until no speck is
// left.
pub spec fn is_merged_from(picture: Pattern, pattern: Pattern, min_area: Int) -> Bool {
  any history: History {
    blob_at = after(pattern, history.merges)
    follow_the_rules(pattern, min_area, history.merges)
      and has_no_specks(blob_at, min_area)
      and has_colors_of(picture, pattern, blob_at)
      and has_blobs_of(picture, blob_at)
  }
}
