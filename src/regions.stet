// The spec's words for blobs, defined on the pixels alone. Only claims use them.
//
// `blob_at` gives each pixel a number, and a blob is the pixels that have one number.
import ./tile { Tile, a_pixel_touches_an_earlier_one }

pub spec fn area_of(blob_at: [Int], blob: Int) -> Int { blob_at.count(each => each == blob) }

pub spec fn touch(tile: Tile, blob_at: [Int], a: Int, b: Int) -> Bool {
  opaque
  a != b and any here in 0..blob_at.size {
    any there in 0..blob_at.size {
      tile.are_adjacent(here, there) and blob_at[here] == a and blob_at[there] == b
    }
  }
}

// Gives all the pixels of `gone` to `keeper`.
pub spec fn absorbed(blob_at: [Int], keeper: Int, gone: Int) -> [Int] {
  blob_at.map(number => if number == gone { keeper } else { number })
}

// True if no two touching pixels of one kind are marked differently. A kind is a blob or a paint.
pub spec fn marks_agree<T: Exact>(tile: Tile, kind_at: [T], marks: [Int]) -> Bool {
  marks.size == kind_at.size and every a in 0..kind_at.size {
    every b in 0..kind_at.size {
      if tile.are_adjacent(a, b) and kind_at[a] == kind_at[b] { marks[a] == marks[b] }
    }
  }
}

pub spec fn marks_whole_blobs(blob_at: [Int], marks: [Int]) -> Bool {
  marks.size == blob_at.size and every a in 0..blob_at.size {
    every b in 0..blob_at.size {
      if blob_at[a] == blob_at[b] { marks[a] == marks[b] }
    }
  }
}

// True if each blob is one patch. A blob in two pieces could have a different mark on each, with no
// two of its touching pixels marked differently.
pub spec fn are_connected(tile: Tile, blob_at: [Int]) -> Bool {
  opaque
  every marks: List<Int> {
    if marks_agree(tile, blob_at, marks) { marks_whole_blobs(blob_at, marks) }
  }
}

pub proof fn absorbing_adds_areas(blob_at: [Int], keeper: Int, gone: Int, blob: Int) {
  require keeper != gone, blob != gone

  claim area_of(absorbed(blob_at, keeper, gone), blob)
    == area_of(blob_at, blob) + if blob == keeper { area_of(blob_at, gone) } else { 0 }
}

pub proof fn absorbing_passes_on_borders(
  tile: Tile,
  blob_at: [Int],
  keeper: Int,
  gone: Int,
  a: Int,
  b: Int,
) {
  require keeper != gone, a != gone, b != gone

  claim touch(tile, absorbed(blob_at, keeper, gone), a, b)
    == (a != b
      and (touch(tile, blob_at, a, b)
        or (a == keeper and touch(tile, blob_at, gone, b))
        or (b == keeper and touch(tile, blob_at, a, gone))))
}

pub proof fn pixels_make_blobs_touch(tile: Tile, blob_at: [Int], here: Int, there: Int) {
  require 0 <= here < blob_at.size, 0 <= there < blob_at.size, tile.are_adjacent(here, there)

  claim if blob_at[here] != blob_at[there] {
    touch(tile, blob_at, blob_at[here], blob_at[there])
      and touch(tile, blob_at, blob_at[there], blob_at[here])
  }
}

pub proof fn more_pixels_have_more_area(blob_at: [Int], blob: Int, other_at: [Int], other: Int) {
  require blob_at.size == other_at.size
  require every pixel, number in blob_at { number != blob or other_at[pixel] == other }

  claim area_of(blob_at, blob) <= area_of(other_at, other)

  if blob_at.size > 0 {
    more_pixels_have_more_area(
      blob_at[..blob_at.size - 1],
      blob,
      other_at[..blob_at.size - 1],
      other,
    )
  }
}

pub proof fn a_blob_with_no_neighbour_fills_the_tile(
  tile: Tile,
  blob_at: [Int],
  blob: Int,
  pixel: Int,
) {
  require blob_at.size == tile.area(), 0 <= pixel < blob_at.size
  require every other in blob_at { not touch(tile, blob_at, blob, other) }
  decreases pixel

  claim (blob_at[pixel] == blob) == (blob_at[0] == blob)

  if pixel > 0 {
    earlier = if pixel < tile.size.width { pixel - 1 } else { pixel - tile.size.width }

    // If only one of these two were in the blob, the other would be in a neighbour.
    a_pixel_touches_an_earlier_one(tile, pixel)
    a_blob_with_no_neighbour_fills_the_tile(tile, blob_at, blob, earlier)
  }
}
