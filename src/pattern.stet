// A tile that's divided into blobs, which are the connected patches of one paint.
import graph
import ./palette { Paint }
import ./regions { are_connected, marks_agree, marks_whole_blobs }
import ./tile { Tile }

// Blobs are numbered from 0.
pub type BlobNumber = Size

pub data Blob { paint: Paint, area: Size }

pub type Pattern {
  pub readonly tile: Tile,
  pub readonly blob_at: List<BlobNumber>,  // This has an item for each pixel.
  pub readonly blobs: List<Blob>,
}
  // Every pixel belongs to exactly one blob.
  claim @blob_at.size == @tile.area()
  claim every number in @blob_at { number < @blobs.size }
  // A blob's area is the number of its pixels.
  claim every number, blob in @blobs { blob.area == @blob_at.count(each => each == number) }
  // No two touching blobs share a color.
  claim every pixel in 0..@blob_at.size {
    if @tile.right_of(pixel) is some(right) {
      are_same_or_unlike(@blobs, @blob_at[pixel], @blob_at[right])
    }
  }
  claim every pixel in 0..@blob_at.size {
    if @tile.below(pixel) is some(below) {
      are_same_or_unlike(@blobs, @blob_at[pixel], @blob_at[below])
    }
  }
  // Each blob is one connected patch, of at least one pixel.
  claim are_connected(@tile, @blob_at)
  claim every blob in @blobs { blob.area > 0 }
  // Blobs are numbered in the reading order of their first pixels.
  claim is_in_reading_order(@blob_at)

spec fn is_in_reading_order(blob_at: [BlobNumber]) -> Bool {
  opaque
  every pixel, number in blob_at {
    every lower in 0..number {
      any earlier in 0..pixel { blob_at[earlier] == lower }
    }
  }
}

spec fn are_same_or_unlike(blobs: [Blob], a: BlobNumber, b: BlobNumber) -> Bool {
  a == b or blobs[a].paint != blobs[b].paint
}

// Returns, for each pixel, the first pixel of its blob.
fn first_pixels(tile: Tile, paint_at: [Paint]) -> List<Size> {
  require paint_at.size == tile.area()
  claim result.size == paint_at.size
  claim every pixel, first in result { first <= pixel and paint_at[first] == paint_at[pixel] }
  claim every pixel in 0..paint_at.size {
    if tile.right_of(pixel) is some(right) {
      paint_at[pixel] != paint_at[right] or result[pixel] == result[right]
    }
  }

  claim every pixel in 0..paint_at.size {
    if tile.below(pixel) is some(below) {
      paint_at[pixel] != paint_at[below] or result[pixel] == result[below]
    }
  }

  // Each pixel is connected to its first pixel, through pixels of its paint.
  claim every marks: List<Int> {
    if marks_agree(tile, paint_at, marks) {
      every pixel, first in result { marks[first] == marks[pixel] }
    }
  }

  var patches = graph.UnionFind.new()
  for pixel, paint in paint_at {
    // Only pixels of one paint are ever put in one set.
    invariant every each in 0..paint_at.size {
      first = patches.smallest_in_set(each)
      0 <= first <= each and paint_at[first] == paint_at[each]
    }

    invariant every done in 0..pixel {
      if tile.right_of(done) is some(right) {
        paint_at[done] != paint_at[right]
          or patches.smallest_in_set(done) == patches.smallest_in_set(right)
      }
    }

    invariant every done in 0..pixel {
      if tile.below(done) is some(below) {
        paint_at[done] != paint_at[below]
          or patches.smallest_in_set(done) == patches.smallest_in_set(below)
      }
    }

    invariant every marks: List<Int> {
      if marks_agree(tile, paint_at, marks) {
        every each in 0..paint_at.size { marks[patches.smallest_in_set(each)] == marks[each] }
      }
    }

    if tile.right_of(pixel) is some(right) and paint_at[right] == paint {
      prove tile.are_adjacent(pixel, right)
      _ = patches.union(pixel, right)
    }

    if tile.below(pixel) is some(below) and paint_at[below] == paint {
      prove tile.are_adjacent(pixel, below)
      _ = patches.union(pixel, below)
    }
  }

  patches.labels(paint_at.size)
}

// Finds the blobs in a tile that has these paints.
pub fn Pattern.new(tile: Tile, paint_at: [Paint]) -> Pattern {
  require paint_at.size == tile.area()
  claim result.tile == tile
  claim every pixel, paint in paint_at { result.blobs[result.blob_at[pixel]].paint == paint }

  firsts = first_pixels(tile, paint_at)
  var blob_at = List<BlobNumber>(), blobs = List<Blob>()
  spec var starts = List<Int>()  // The first pixel of each blob.
  for pixel, first in firsts {
    invariant blob_at.size == pixel
    invariant every number in blob_at { number < blobs.size }

    // Each pixel so far is in a blob of its own paint.
    invariant every done in 0..pixel { blobs[blob_at[done]].paint == paint_at[done] }
    invariant every done in 0..pixel { blob_at[done] == blob_at[firsts[done]] }

    // Each area counts the pixels so far.
    invariant every number, blob in blobs { blob.area == blob_at.count(each => each == number) }
    invariant every blob in blobs { blob.area > 0 }

    // Each blob's pixels are connected to the one that started it.
    invariant starts.size == blobs.size
    invariant every number, start in starts { 0 <= start < pixel and blob_at[start] == number }

    invariant every marks: List<Int> {
      if marks_agree(tile, paint_at, marks) {
        every done in 0..pixel { marks[done] == marks[starts[blob_at[done]]] }
      }
    }

    spec starts = if first == pixel { starts + [pixel] } else { starts }
    number = if first == pixel { blobs.size } else { blob_at[first] }
    if number == blobs.size { blobs.push(Blob { paint: paint_at[pixel], area: 0 }) }
    blobs[number].area += 1
    blob_at.push(number)
  }

  prove every marks: List<Int> {
    if marks_agree(tile, blob_at, marks) {
      marks_agree(tile, paint_at, marks) and marks_whole_blobs(blob_at, marks)
    }
  }

  prove is_in_reading_order(blob_at)
  Pattern { tile, blob_at, blobs }
}
