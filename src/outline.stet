// Smooths the staircase of a blob's pixels into an outline that looks drawn.
//
// Each edge becomes one point, which lies between the centers of the two pixels that the edge
// parts. So no pixel's center leaves its blob, and outlines never cross. The blobs on both sides of
// an edge compute the same point, in integers, so their outlines meet with no gap.
//
// An outline is smoothed whole, across any joins, and only then cut to fit the tile.
import ./edges { Ring, blob_at, trace_rings }
import ./geometry { PixelCorner, Line, Offset, Point, Polygon, units_per_pixel }
import ./joins { Frame }
import ./pattern { Pattern }

// How far a point may slide from its edge, in units. The pixels' centers are 5 away.
const max_slide = 4

// How many edges on each side of a point are averaged to place it.
const max_reach = 4

// An island gets one edge of reach for each this many that it has.
const island_edges_per_reach = 10

// Returns true for a corner that outlines have to pass through: one where the picture ends, or one
// where more than two edges meet.
fn is_pinned(pattern: Pattern, corner: PixelCorner) -> Bool {
  [a, b, c, d] = corner.pixels_around()
  around = [blob_at(pattern, a), blob_at(pattern, b), blob_at(pattern, c), blob_at(pattern, d)]
  var edge_count = 0
  for i in 0..4 { edge_count += Int(around[i] != around[(i + 1) % 4]) }
  edge_count > 2 or around.has(none)
}

fn midpoint(ring: Ring, index: Int) -> Point {
  edge = ring.edge(index)
  half = units_per_pixel / 2
  edge.start().in_units().plus(Point { x: edge.heading.dx, y: edge.heading.dy }.times(half))
}

// Returns how many edges to average on each side of this one. That stops at a pinned corner, since
// the blob on the other side turns away there. `pinned` is about the start of each edge.
fn reach_at(pinned: [Bool], index: Int, limit: Int) -> Int {
  for reach in 0..limit {
    if pinned[(index - reach).floor_mod(pinned.size)] or pinned[(index + reach + 1) % pinned.size] {
      return reach
    }
  }

  limit
}

// Slides an edge's midpoint across the edge, toward a weighted average of those around it.
fn smoothed_point(ring: Ring, index: Int, reach: Int) -> Point {
  point = midpoint(ring, index)
  var pull = Point { x: 0, y: 0 }
  for along in -reach..=reach {
    weight = reach + 1 - along.abs()
    pull = pull.plus(midpoint(ring, index + along).minus(point).times(weight))
  }

  is_level = ring.edges[index].heading.dy == 0
  pull_across = if is_level { pull.y } else { pull.x }
  total_weight = (reach + 1) * (reach + 1)
  slide = (F64(pull_across) / F64(total_weight)).round().to_int_clamped(-max_slide, max_slide)
  point.plus(if is_level { Point { x: 0, y: slide } } else { Point { x: slide, y: 0 } })
}

fn smooth(pattern: Pattern, ring: Ring) -> Line {
  pinned = ring.edges.map(edge => is_pinned(pattern, edge.start()))

  // A small island would shrivel if its points were averaged with those on its far side.
  is_island = ring.lap == Offset { x: 0, y: 0 } and not pinned.has(true)
  limit = if is_island {
    min(max_reach, ring.edges.size / island_edges_per_reach)
  } else {
    max_reach
  }

  var points = List<Point>()
  for index, edge in ring.edges {
    if pinned[index] { points.push(edge.start().in_units()) }
    points.push(smoothed_point(ring, index, reach_at(pinned, index, limit)))
  }

  points.push(points[0].plus(ring.lap.in_units()))
  Line { points }
}

// Returns the polygons that make up each blob's outline, in units.
pub fn outlines(pattern: Pattern) -> List<List<Polygon>> {
  claim result.size == pattern.blobs.size

  tile = pattern.tile
  far_corner = PixelCorner { x: tile.size.width, y: tile.size.height }.in_units()
  frame = Frame { width: far_corner.x, height: far_corner.y, repeat: tile.repeat }
  trace_rings(pattern).map(rings => {
    polygons = frame.cut(rings.map(ring => smooth(pattern, ring)))
    polygons.map(polygon => polygon.without_straight_corners())
  })
}
