// What follows from the rules for merging.
part of merge_rules

proof fn marks_cover_blobs(tile: Tile, blob_at: [Int], marks: List<Int>) {
  require are_connected(tile, blob_at), marks_agree(tile, blob_at, marks)

  claim marks_whole_blobs(blob_at, marks)
}

proof fn a_merge_keeps_true_blobs(pattern: Pattern, blob_at: [Int], blob: Int, keeper: Int) {
  require are_true_blobs(pattern, blob_at), touch(pattern.tile, blob_at, blob, keeper)

  claim are_true_blobs(pattern, merged(pattern, blob_at, blob, keeper))

  next = merged(pattern, blob_at, blob, keeper)

  // Each blob that the keeper gets touches the merged blob, and so has its mark.
  prove every marks: List<Int> {
    if marks_agree(pattern.tile, next, marks) { marks_whole_blobs(next, marks) }
  }

  prove every a in 0..next.size {
    every b in 0..next.size {
      if pattern.tile.are_adjacent(a, b) and next[a] != next[b] {
        paint_of_blob(pattern, next[a]) != paint_of_blob(pattern, next[b])
      }
    }
  } by {
    pixels_make_blobs_touch(pattern.tile, blob_at, a, b)
  }
}

// So the areas and neighbours that each merge goes by are those that a viewer would see by then.
pub proof fn merges_keep_true_blobs(pattern: Pattern, min_area: Int, merges: [Merge]) {
  require follow_the_rules(pattern, min_area, merges)

  claim are_true_blobs(pattern, after(pattern, merges))

  if merges.last() is some(last) {
    earlier = merges[..merges.size - 1]
    merges_keep_true_blobs(pattern, min_area, earlier)
    a_merge_keeps_true_blobs(pattern, after(pattern, earlier), last.speck, last.keeper)
  }
}

// The colors alone decide what the blobs are, since each way of numbering them marks the other.
pub proof fn true_blobs_are_found_again(picture: Pattern, pattern: Pattern, blob_at: List<Int>) {
  require are_true_blobs(pattern, blob_at), has_colors_of(picture, pattern, blob_at)

  claim has_blobs_of(picture, blob_at)

  marks_cover_blobs(pattern.tile, blob_at, picture.blob_at)
  marks_cover_blobs(pattern.tile, picture.blob_at, blob_at)
}

pub proof fn the_same_blobs_have_no_specks(picture: Pattern, blob_at: [Int], min_area: Int) {
  require has_blobs_of(picture, blob_at), has_no_specks(blob_at, min_area)

  claim every blob in picture.blobs { blob.area >= min_area or blob.area == picture.tile.area() }

  prove every pixel, number in picture.blob_at {
    area_of(picture.blob_at, number) >= min(min_area, blob_at.size)
  } by {
    more_pixels_have_more_area(blob_at, blob_at[pixel], picture.blob_at, number)
  }
}

pub proof fn large_blobs_keep_their_color(
  pattern: Pattern,
  min_area: Int,
  merges: [Merge],
  pixel: Int,
) {
  require follow_the_rules(pattern, min_area, merges)
  require 0 <= pixel < pattern.blob_at.size,
    area_of(pattern.blob_at, pattern.blob_at[pixel]) >= min_area

  spec blob_at = after(pattern, merges)
  claim paint_of_blob(pattern, blob_at[pixel]) == paint_of_blob(pattern, pattern.blob_at[pixel])
  claim area_of(blob_at, blob_at[pixel]) >= area_of(pattern.blob_at, pattern.blob_at[pixel])

  if merges.size > 0 {
    earlier = merges[..merges.size - 1]
    large_blobs_keep_their_color(pattern, min_area, earlier, pixel)
    before = after(pattern, earlier)
    more_pixels_have_more_area(before, before[pixel], blob_at, blob_at[pixel])
  }
}
