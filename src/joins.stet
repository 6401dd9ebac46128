// Cuts outlines at the joins, which are where copies of the tile meet, and moves each piece back
// into the tile.
import ./geometry { Line, Point, Polygon }
import ./tile { Repeat }

// The tile's rectangle, in the units of the outlines.
pub data Frame { width: Int, height: Int, repeat: Repeat }

fn Frame.corners(self) -> List<Point> {
  [
    Point { x: 0, y: 0 },
    Point { x: @width, y: 0 },
    Point { x: @width, y: @height },
    Point { x: 0, y: @height },
  ]
}

fn Frame.is_clear_of_joins(self, point: Point) -> Bool {
  (0 < point.x < @width or not @repeat.wraps_across)
    and (0 < point.y < @height or not @repeat.wraps_down)
}

// Returns where a step crosses an upright join. It's no wider than the tile, so it can't cross two.
// Halves round the same way whatever the direction or the copy, so the pieces meet exactly.
fn crossing(a: Point, b: Point, width: Int) -> Point? {
  x = (min(a.x, b.x).floor_div(width) + 1) * width
  if x >= max(a.x, b.x) { return none }

  step = b.minus(a)
  Point { x, y: a.y + (2 * step.y * (x - a.x) + step.x).floor_div(2 * step.x) }
}

// Returns the line's points, with another wherever it crosses a join.
fn Frame.with_crossings(self, line: Line) -> List<Point> {
  var points: List<Point> = [line.start()]
  for i in 1..line.points.size {
    (a, b) = (line.points[i - 1], line.points[i])
    first_new = points.size
    if crossing(a, b, @width) is some(point) { points.push(point) }
    if crossing(a.transposed(), b.transposed(), @height) is some(point) {
      points.push(point.transposed())
    }

    points[first_new..].sort_by(point => point.minus(a).grid_length())
    points.push(b)
  }

  points.dedup()
  points
}

// Moves a step that crosses no join into the tile. Returns none if it runs along a join.
fn Frame.moved_inside(self, a: Point, b: Point) -> (Point, Point)? {
  var left = 0, top = 0
  if @repeat.wraps_across {
    left = min(a.x, b.x).floor_div(@width) * @width
    if a.x == b.x == left { return none }
  }

  if @repeat.wraps_down {
    top = min(a.y, b.y).floor_div(@height) * @height
    if a.y == b.y == top { return none }
  }

  origin = Point { x: left, y: top }
  (a.minus(origin), b.minus(origin))
}

// Returns the outline's pieces, in the tile. Each goes from a join to a join, unless it's closed.
fn Frame.pieces_of(self, take outline: Line) -> List<Line> {
  if outline.points.all(point => @is_clear_of_joins(point)) { return [outline] }

  points = @with_crossings(outline)
  var pieces = List<Line>()
  for i in 1..points.size {
    (a, b) = @moved_inside(points[i - 1], points[i]) else continue
    if pieces.last()?.end() != a { pieces.push(Line { points: [a] }) }
    pieces[pieces.size - 1].points.push(b)
  }

  // The outline may have started partway along a piece.
  if pieces.size > 1 and pieces.last()?.end() == pieces[0].start() {
    first = pieces.remove(0)
    pieces[pieces.size - 1].points.extend(first.points[1..])
  }

  pieces
}

// Returns how far a point on the frame is from the top left corner, going clockwise.
fn Frame.distance_around(self, point: Point) -> Int {
  if point.y == 0 or point.x == @width {
    point.x + point.y
  } else {
    2 * (@width + @height) - point.x - point.y
  }
}

// Returns the corners that are passed on the way clockwise from one point on the frame to another.
fn Frame.corners_between(self, from: Point, to: Point) -> List<Point> {
  @corners()
    .filter(corner => 0 < @distance_between(from, corner) < @distance_between(from, to))
    .sorted_by(corner => @distance_between(from, corner))
}

fn Frame.distance_between(self, from: Point, to: Point) -> Int {
  (@distance_around(to) - @distance_around(from)).floor_mod(2 * (@width + @height))
}

// Where a piece ends, its blob goes on clockwise along the frame, until another piece starts.
fn Frame.close_up(self, take pieces: List<Line>) -> List<Polygon> {
  pieces.sort_by(piece => @distance_around(piece.start()))
  var polygons = List<Polygon>(), is_used = List.filled(pieces.size, false)
  for first in 0..pieces.size {
    if is_used[first] { continue }

    var corners = List<Point>(), at = first
    while not is_used[at] {
      is_used[at] = true
      corners.extend(pieces[at].points)
      end = pieces[at].end()
      passed =
        pieces.partition_point(piece => @distance_around(piece.start()) < @distance_around(end))
      at = passed % pieces.size
      corners.append(@corners_between(end, pieces[at].start()))
    }

    // The piece that comes first depends on which edges repeat. Starting at a fixed corner keeps a
    // shape that the joins don't change, such as a plain rectangle, from being written another way.
    polygons.push(Polygon { corners }.from_top_left())
  }

  polygons
}

// Returns the polygons that one blob covers in the tile. Each of its outlines ends where it
// started, or at that place in another copy, and takes steps of at most a pixel each way.
pub fn Frame.cut(self, take outlines: List<Line>) -> List<Polygon> {
  var polygons = List<Polygon>(), open_pieces = List<Line>()
  for outline in take outlines {
    for piece in take @pieces_of(outline) {
      if piece.is_closed() { polygons.push(piece.as_polygon()) } else { open_pieces.push(piece) }
    }
  }

  if not open_pieces.is_empty() {
    polygons.append(@close_up(open_pieces))
  } else if polygons.sum(polygon => polygon.twice_the_area()) <= 0 {
    // The blob has only holes, so it lies all around the frame.
    polygons.insert(0, Polygon { corners: @corners() })
  }

  polygons
}
