// A small SVG viewer for tests, which paints fills and strokes in the order that a real one does.
// It expects a tag on each line, and panics at one that it doesn't know.
import ./extent { Extent }
import ./geometry { Point, Polygon }
import ./read_back {
  attribute, corner_after, distance_to_side, pixel_center, polygons_of, winding_number,
}

// A fill, or a stroke that reaches this far to each side of the outline.
type Brush = fill | stroke(F64)

type Coat { polygons: List<Polygon>, color: Text, brush: Brush, is_crisp: Bool }

// The coats of paint, from the bottom up. Lengths are in the units of the viewBox.
pub type View { coats: List<Coat>, screen_pixel: F64 }

fn number_in(text: Str?) -> F64 { text?.to_float() else panic("not a number") }

// Shows a picture at `zoom` times its own size.
pub fn View.new(picture: Str, zoom: F64) -> View { View.pasted_after("", picture, zoom) }

// Shows a picture in a web page that has others before it. A link goes to the first with its id.
pub fn View.pasted_after(earlier: Str, picture: Str, zoom: F64) -> View {
  page = earlier + picture
  tags = page.lines()
  top = earlier.count("\n")
  units = number_in(attribute(tags[top], "viewBox")?.words().get(2))
  width = number_in(attribute(tags[top], "width"))
  var view = View { coats: [], screen_pixel: units / width / zoom }
  _ = view.paint(tags, top, 1.0, false)
  view
}

// Paints the element that starts on this line, and returns the line after it.
fn View.paint(edit self, tags: [Str], line: Int, inherited_width: F64, was_crisp: Bool) -> Int {
  tag = tags[line]
  width = attribute(tag, "stroke-width").map(text => number_in(text)) else inherited_width
  is_crisp = attribute(tag, "shape-rendering").map(way => way == "crispEdges") else was_crisp
  var next = line + 1
  match tag.cut(' ').0 {
    "<svg" | "<g" => {
      while not tags[next].starts_with("</") { next = @paint(tags, next, width, is_crisp) }
      next += 1
    }
    "<use" => {
      id = attribute(tag, "xlink:href")?.strip_prefix("#") else panic("no link: {tag}")
      used = tags.find_where(other => attribute(other, "id") == id) else panic("no {id}")
      _ = @paint(tags, used, width, is_crisp)
    }
    "<path" => {
      polygons = polygons_of(tag)
      fill = attribute(tag, "fill") else "#000000"
      @coats.push(Coat { polygons, color: fill, brush: :fill, is_crisp })
      if attribute(tag, "stroke") is some(color) and width > 0.0 {
        is_on_screen = attribute(tag, "vector-effect") == "non-scaling-stroke"
        reach = width / 2.0 * if is_on_screen { @screen_pixel } else { 1.0 }
        @coats.push(Coat { polygons, color, brush: :stroke(reach), is_crisp })
      }
    }
    else => panic("not a known tag: {tag}")
  }

  next
}

fn Coat.covers(self, x: F64, y: F64) -> Bool {
  :stroke(reach) = @brush else return winding_number(@polygons, x, y) != 0
  for polygon in @polygons {
    for i, corner in polygon.corners {
      if distance_to_side(corner, corner_after(polygon, i), x, y) < reach { return true }
    }
  }

  false
}

// Returns the color that's on top at the center of one of the tile's pixels.
pub fn View.color_of_pixel(self, width: Int, pixel: Int) -> Text? {
  (x, y) = pixel_center(width, pixel)
  @coats.last_where(coat => coat.covers(x, y)).map(coat => coat.color)
}

// A viewer blends the background into a screen pixel unless one shape's paint covers all of it.
// This tries the one that's centered on a point, near the middle of each of its sides.
pub fn View.hides_background_at(self, point: Point) -> Bool {
  reach = 0.49 * @screen_pixel
  @coats.any(coat => [(reach, 0.0), (-reach, 0.0), (0.0, reach), (0.0, -reach)].all(((dx, dy)) => {
    coat.covers(F64(point.x) + dx, F64(point.y) + dy)
  }))
}

// A crisp coat paints the whole of a screen pixel if it covers the center. Any other coat is
// blended with what's under it, unless it covers the corners too.
fn Coat.hides(self, x: F64, y: F64, screen_pixel: F64) -> Bool {
  reach = 0.49 * screen_pixel
  corners = [(reach, reach), (-reach, reach), (reach, -reach), (-reach, -reach)]
  @covers(x, y) and (@is_crisp or corners.all(((dx, dy)) => @covers(x + dx, y + dy)))
}

// Returns how many of the screen pixels that are wholly in the picture let some background through.
pub fn View.count_leaks(self, size: Extent) -> Int {
  columns = (F64(size.width * 10) / @screen_pixel).to_int() else panic("not a zoom")
  rows = (F64(size.height * 10) / @screen_pixel).to_int() else panic("not a zoom")
  var leaks = 0
  for pixel in 0..columns * rows {
    x = (F64(pixel % columns) + 0.5) * @screen_pixel
    y = (F64(pixel / columns) + 0.5) * @screen_pixel
    leaks += Int(not @coats.any(coat => coat.hides(x, y, @screen_pixel)))
  }

  leaks
}
