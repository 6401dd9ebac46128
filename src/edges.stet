// Follows the edges of each blob, along the sides of its pixels.
import ./pattern { BlobNumber, Pattern }

// `y` grows downward.
pub data Point { x: Int, y: Int }

// The corner is the one where an edge with this heading starts, on the pixel that's to its right.
pub table Heading | dx: Int | dy: Int | corner_x: Int | corner_y: Int {
  east            | 1       | 0       | 0             | 0
  south           | 0       | 1       | 1             | 0
  west            | -1      | 0       | 1             | 1
  north           | 0       | -1      | 0             | 1
}

fn Heading.turned_right(self) -> Heading { Heading.all[(Int(self) + 1) % 4] }

fn Heading.turned_left(self) -> Heading { Heading.all[(Int(self) + 3) % 4] }

fn Heading.bit(self) -> u8 { u8(1) << Int(self) }

fn Point.moved(self, heading: Heading) -> Point { Point { x: @x + heading.dx, y: @y + heading.dy } }

// One side of a pixel, taken clockwise.
pub data Edge { pixel: Point, heading: Heading }

pub fn Edge.start(self) -> Point {
  Point { x: @pixel.x + @heading.corner_x, y: @pixel.y + @heading.corner_y }
}

// A closed run of edges, with its blob on the right. So it goes counterclockwise around a hole.
pub type Ring = List<Edge>

// Returns none outside the tile, since the picture ends there.
pub fn blob_at(pattern: Pattern, pixel: Point) -> BlobNumber? {
  size = pattern.tile.size
  if not (0 <= pixel.x < size.width and 0 <= pixel.y < size.height) { return none }
  pattern.blob_at[pattern.tile.pixel_at(pixel.x, pixel.y)]
}

fn next_edge(pattern: Pattern, blob: BlobNumber, edge: Edge) -> Edge {
  ahead = edge.pixel.moved(edge.heading)
  if blob_at(pattern, ahead) != blob {
    return Edge { ..edge, heading: edge.heading.turned_right() }
  }

  left = edge.heading.turned_left()
  if blob_at(pattern, ahead.moved(left)) == blob {
    Edge { pixel: ahead.moved(left), heading: left }
  } else {
    Edge { ..edge, pixel: ahead }
  }
}

fn ring_from(pattern: Pattern, blob: BlobNumber, first: Edge) -> Ring {
  var ring = Ring(), edge = first
  loop {
    ring.push(edge)
    edge = next_edge(pattern, blob, edge)
    if edge == first { return ring }
  }
}

// Returns each blob's rings. A blob has several if it has holes, or if the tile's edge cuts it.
pub fn trace_rings(pattern: Pattern) -> List<List<Ring>> {
  tile = pattern.tile
  var rings = List.filled(pattern.blobs.size, List<Ring>())
  var traced_sides = List.filled(tile.area(), u8(0))
  for index, blob in pattern.blob_at {
    pixel = Point { x: index % tile.size.width, y: index / tile.size.width }
    for heading in Heading.all {
      is_inner_side = blob_at(pattern, pixel.moved(heading.turned_left())) == blob
      if is_inner_side or (traced_sides[index] & heading.bit()) != 0 { continue }

      ring = ring_from(pattern, blob, Edge { pixel, heading })
      for edge in ring {
        traced_sides[tile.pixel_at(edge.pixel.x, edge.pixel.y)] |= edge.heading.bit()
      }

      rings[blob].push(ring)
    }
  }

  rings
}
