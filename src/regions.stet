// The spec's words for blobs, defined on the pixels alone. Only claims use them.
//
// `blob_at` gives each pixel a number, and a blob is the pixels that have one number.
import ./tile { Tile }

// True if no two touching pixels of one blob are marked differently.
pub spec fn marks_agree(tile: Tile, blob_at: [Int], marks: [Int]) -> Bool {
  marks.size == blob_at.size and every a in 0..blob_at.size {
    every b in 0..blob_at.size {
      if tile.are_adjacent(a, b) and blob_at[a] == blob_at[b] { marks[a] == marks[b] }
    }
  }
}

pub spec fn marks_whole_blobs(blob_at: [Int], marks: [Int]) -> Bool {
  marks.size == blob_at.size and every a in 0..blob_at.size {
    every b in 0..blob_at.size {
      if blob_at[a] == blob_at[b] { marks[a] == marks[b] }
    }
  }
}

// True if each blob is one patch. A blob in two pieces could have a different mark on each, with no
// two of its touching pixels marked differently.
pub spec fn are_connected(tile: Tile, blob_at: [Int]) -> Bool {
  opaque
  every marks: List<Int> {
    if marks_agree(tile, blob_at, marks) { marks_whole_blobs(blob_at, marks) }
  }
}
