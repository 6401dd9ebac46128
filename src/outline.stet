// Smooths the staircase of a blob's pixels into an outline that looks drawn.
//
// Each edge becomes one point, which lies between the centers of the two pixels that the edge
// parts. So no pixel's center leaves its blob, and outlines never cross. The blobs on both sides of
// an edge compute the same point, in integers, so their outlines meet with no gap.
//
// An outline is smoothed whole, across any joins, and only then cut to fit the tile.
import ./edges { Point, Ring, blob_at, trace_rings }
import ./joins { Frame, Line, Polygon }
import ./pattern { Pattern }

pub const units_per_pixel = 10

// How far a point may slide from its edge, in units. The pixels' centers are 5 away.
const max_slide = 4

// How many edges on each side of a point are averaged to place it.
const max_reach = 4

// Returns true for a corner that outlines have to pass through: one where the picture ends, or one
// where more than two edges meet.
fn is_pinned(pattern: Pattern, corner: Point) -> Bool {
  around = [
    blob_at(pattern, Point { x: corner.x - 1, y: corner.y - 1 }),
    blob_at(pattern, Point { x: corner.x, y: corner.y - 1 }),
    blob_at(pattern, corner),
    blob_at(pattern, Point { x: corner.x - 1, y: corner.y }),
  ]
  var edge_count = 0
  for i in 0..4 { edge_count += Int(around[i] != around[(i + 1) % 4]) }
  edge_count > 2 or around.has(none)
}

fn in_units(corner: Point) -> Point {
  Point { x: corner.x * units_per_pixel, y: corner.y * units_per_pixel }
}

fn midpoint(ring: Ring, index: Int) -> Point {
  edge = ring.edge(index)
  start = in_units(edge.start())
  half = units_per_pixel / 2
  Point { x: start.x + half * edge.heading.dx, y: start.y + half * edge.heading.dy }
}

// Returns how many edges to average on each side of this one. That stops at a pinned corner, since
// the blob on the other side turns away there. `pinned` is about the start of each edge.
fn reach_at(pinned: [Bool], index: Int, limit: Int) -> Int {
  for reach in 0..limit {
    if pinned[(index - reach).floor_mod(pinned.size)] or pinned[(index + reach + 1) % pinned.size] {
      return reach
    }
  }

  limit
}

// Slides an edge's midpoint across the edge, toward a weighted average of those around it.
fn smoothed_point(ring: Ring, index: Int, reach: Int) -> Point {
  point = midpoint(ring, index)
  var pull_x = 0, pull_y = 0
  for offset in -reach..=reach {
    other = midpoint(ring, index + offset)
    weight = reach + 1 - offset.abs()
    pull_x += weight * (other.x - point.x)
    pull_y += weight * (other.y - point.y)
  }

  is_level = ring.edges[index].heading.dy == 0
  pull = if is_level { pull_y } else { pull_x }
  total_weight = (reach + 1) * (reach + 1)
  slide = (F64(pull) / F64(total_weight)).round().to_int_clamped(-max_slide, max_slide)
  if is_level {
    Point { ..point, y: point.y + slide }
  } else {
    Point { ..point, x: point.x + slide }
  }
}

fn without_straight_corners(polygon: Polygon) -> Polygon {
  var kept = Polygon()
  for i, point in polygon {
    before = polygon[(i - 1).floor_mod(polygon.size)]
    after = polygon[(i + 1) % polygon.size]
    if (point.x - before.x) * (after.y - point.y) != (point.y - before.y) * (after.x - point.x) {
      kept.push(point)
    }
  }

  kept
}

fn smooth(pattern: Pattern, ring: Ring) -> Line {
  pinned = ring.edges.map(edge => is_pinned(pattern, edge.start()))

  // A small island would shrivel if its points were averaged with those on its far side.
  is_island = ring.lap == Point { x: 0, y: 0 } and not pinned.has(true)
  limit = if is_island { min(max_reach, ring.edges.size / 10) } else { max_reach }

  var line = Line()
  for index, edge in ring.edges {
    if pinned[index] { line.push(in_units(edge.start())) }
    line.push(smoothed_point(ring, index, reach_at(pinned, index, limit)))
  }

  lap = in_units(ring.lap)
  line.push(Point { x: line[0].x + lap.x, y: line[0].y + lap.y })
  line
}

// Returns the polygons that make up each blob's outline, in units.
pub fn outlines(pattern: Pattern) -> List<List<Polygon>> {
  claim result.size == pattern.blobs.size

  tile = pattern.tile
  far_corner = in_units(Point { x: tile.size.width, y: tile.size.height })
  frame = Frame { width: far_corner.x, height: far_corner.y, repeat: tile.repeat }
  trace_rings(pattern).map(rings => {
    frame.cut(rings.map(ring => smooth(pattern, ring))).map(without_straight_corners)
  })
}
