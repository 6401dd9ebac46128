// The spec's rules for merging, stated on the pixels alone. Only claims use them.
//
// `blob_at` is each pixel's blob after some merges. A blob that's merged into keeps its number and
// its color, so the pattern that they began with still says what color a number has.
import ./pattern { Pattern }
import ./regions { area_of, touch }
import ./tile { Tile }

pub spec fn band_of_blob(pattern: Pattern, blob: Int) -> Int {
  if 0 <= blob < pattern.blobs.size { pattern.blobs[blob].band } else { -1 }
}

// A tie goes to the lowest number.
pub spec fn is_largest_neighbour(tile: Tile, blob_at: [Int], chosen: Int, blob: Int) -> Bool {
  touch(tile, blob_at, blob, chosen) and every other in blob_at {
    if touch(tile, blob_at, blob, other) {
      area_of(blob_at, chosen) > area_of(blob_at, other)
        or (area_of(blob_at, chosen) == area_of(blob_at, other) and chosen <= other)
    }
  }
}

// The keeper gets the blob, and the blob's other neighbours of the keeper's color, which would
// otherwise touch it.
pub spec fn goes_to_keeper(
  pattern: Pattern,
  blob_at: [Int],
  blob: Int,
  keeper: Int,
  number: Int,
) -> Bool {
  is_alike = band_of_blob(pattern, number) == band_of_blob(pattern, keeper)
  number == blob or (is_alike and touch(pattern.tile, blob_at, blob, number))
}

pub spec fn merged(pattern: Pattern, blob_at: [Int], blob: Int, keeper: Int) -> [Int] {
  opaque

  claim result.size == blob_at.size
  claim every pixel, number in blob_at {
    result[pixel]
      == if goes_to_keeper(pattern, blob_at, blob, keeper, number) { keeper } else { number }
  }

  blob_at.map(number => if goes_to_keeper(pattern, blob_at, blob, keeper, number) {
    keeper
  } else {
    number
  })
}
