// Follows the edges of each blob, along the sides of its pixels.
import ./geometry { PixelCorner, Offset, Pixel }
import ./pattern { BlobNumber, Pattern }

// The corner is the one where an edge with this heading starts, on the pixel that's to its right.
pub table Heading | dx: Int | dy: Int | corner_x: Int | corner_y: Int {
  east            | 1       | 0       | 0             | 0
  south           | 0       | 1       | 1             | 0
  west            | -1      | 0       | 1             | 1
  north           | 0       | -1      | 0             | 1
}

fn Heading.turned_right(self) -> Heading { Heading.all[(Int(self) + 1) % 4] }

fn Heading.turned_left(self) -> Heading { Heading.all[(Int(self) + 3) % 4] }

fn Heading.bit(self) -> u8 { u8(1) << Int(self) }

fn Heading.step(self) -> Offset { Offset { x: @dx, y: @dy } }

// One side of a pixel, taken clockwise.
pub data Edge { pixel: Pixel, heading: Heading }

pub fn Edge.start(self) -> PixelCorner {
  @pixel.plus(Offset { x: @heading.corner_x, y: @heading.corner_y }).top_left()
}

// A run of edges, with its blob on the right. So it goes counterclockwise around a hole. It carries
// on into other copies of the tile, and ends where it started, or at that place in another copy.
pub data Ring {
  edges: List<Edge>,
  lap: Offset,  // How far its end is from its start.
}

// Returns the edge that's this many after the first, going around as often as that takes.
pub fn Ring.edge(self, index: Int) -> Edge {
  if @edges.get(index) is some(edge) { return edge }

  laps = index.floor_div(@edges.size)
  edge = @edges[index.floor_mod(@edges.size)]
  Edge { ..edge, pixel: edge.pixel.plus(@lap.times(laps)) }
}

pub fn blob_at(pattern: Pattern, pixel: Pixel) -> BlobNumber? {
  pattern.blob_at[try pattern.tile.number_of(pixel)]
}

fn next_edge(pattern: Pattern, blob: BlobNumber, edge: Edge) -> Edge {
  ahead = edge.pixel.plus(edge.heading.step())
  if blob_at(pattern, ahead) != blob {
    return Edge { ..edge, heading: edge.heading.turned_right() }
  }

  left = edge.heading.turned_left()
  if blob_at(pattern, ahead.plus(left.step())) == blob {
    Edge { pixel: ahead.plus(left.step()), heading: left }
  } else {
    Edge { ..edge, pixel: ahead }
  }
}

fn ring_from(pattern: Pattern, blob: BlobNumber, first: Edge) -> Ring {
  start = pattern.tile.number_of(first.pixel)
  var edges = List<Edge>(), edge = first
  loop {
    edges.push(edge)
    edge = next_edge(pattern, blob, edge)
    if edge.heading == first.heading and pattern.tile.number_of(edge.pixel) == start {
      return Ring { edges, lap: edge.pixel.minus(first.pixel) }
    }
  }
}

// Returns each blob's rings. A blob has none if it fills a tile that repeats both ways.
pub fn trace_rings(pattern: Pattern) -> List<List<Ring>> {
  tile = pattern.tile
  var rings = List.filled(pattern.blobs.size, List<Ring>())
  var traced_sides = List.filled(tile.area(), u8(0))
  for index, blob in pattern.blob_at {
    pixel = Pixel { x: index % tile.size.width, y: index / tile.size.width }
    for heading in Heading.all {
      is_inner_side = blob_at(pattern, pixel.plus(heading.turned_left().step())) == blob
      if is_inner_side or (traced_sides[index] & heading.bit()) != 0 { continue }

      ring = ring_from(pattern, blob, Edge { pixel, heading })
      for edge in ring.edges {
        number = tile.number_of(edge.pixel) else panic("a ring stays on its blob")
        traced_sides[number] |= edge.heading.bit()
      }

      rings[blob].push(ring)
    }
  }

  rings
}
