// Reads a picture back for tests, from its text down to its pixels. It shares no code with the
// program, and expects a tag on each line.
import ./extent { Extent }
import ./geometry { Point, Polygon }
import ./palette { Paint }

pub fn attribute(tag: Str, name: Str) -> Str? { (try tag.cut_text(" {name}=\"").1).cut('"').0 }

// Returns the `<path>` lines.
pub fn paths_in(picture: Str) -> List<Str> {
  picture.lines().filter(line => line.starts_with("<path"))
}

pub fn fill_of(path: Str) -> Str { attribute(path, "fill") else panic("no fill: {path}") }

// Reads the polygons of one `<path>` line.
pub fn polygons_of(path: Str) -> List<Polygon> {
  data = path.cut_text(" d=\"M").1?.strip_suffix("z\"/>") else panic("not a path: {path}")
  data.split_text("zM").map(polygon => {
    numbers =
      polygon.replace("l", " ").words().map(word => word.to_int() else panic("not a number"))
    var points = List<Point>(), pen = Point { x: 0, y: 0 }
    for step in numbers.chunks(2) {
      pen = Point { x: pen.x + step[0], y: pen.y + step[1] }
      points.push(pen)
    }

    Polygon { corners: points }
  })
}

pub fn corner_after(polygon: Polygon, index: Int) -> Point {
  polygon.corners[(index + 1) % polygon.corners.size]
}

// Writes the corners as "x,y x,y".
pub fn as_text(polygon: Polygon) -> Text {
  polygon.corners.map(point => "{point.x},{point.y}").join(" ")
}

// Returns how many times the polygons go clockwise around a point.
pub fn winding_number(polygons: [Polygon], x: F64, y: F64) -> Int {
  var turns = 0
  for polygon in polygons {
    for i, a in polygon.corners {
      b = corner_after(polygon, i)
      if (F64(a.y) < y) == (F64(b.y) < y) { continue }
      crossing = F64(a.x) + (y - F64(a.y)) * F64(b.x - a.x) / F64(b.y - a.y)
      if crossing > x { turns += (b.y - a.y).sign() }
    }
  }

  turns
}

pub fn distance_to_side(a: Point, b: Point, x: F64, y: F64) -> F64 {
  (side_x, side_y) = (F64(b.x - a.x), F64(b.y - a.y))
  (from_x, from_y) = (x - F64(a.x), y - F64(a.y))
  along = (from_x * side_x + from_y * side_y) / (side_x * side_x + side_y * side_y)
  nearest = along.clamp(0.0, 1.0)
  (from_x - nearest * side_x).hypot(from_y - nearest * side_y)
}

// Returns where a pixel's center is in the viewBox of a tile that's `width` pixels wide.
pub fn pixel_center(width: Int, pixel: Int) -> (F64, F64) {
  (F64(pixel % width * 10 + 5), F64(pixel / width * 10 + 5))
}

// Returns the position of the one path that covers each pixel's center.
pub fn path_at_each_pixel(picture: Str, size: Extent) -> List<Int> {
  var path_at = List.filled(size.area(), -1)
  for position, path in paths_in(picture) {
    polygons = polygons_of(path)
    for pixel in 0..path_at.size {
      (x, y) = pixel_center(size.width, pixel)
      if winding_number(polygons, x, y) != 0 {
        expect path_at[pixel] == -1
        path_at[pixel] = position
      }
    }
  }

  expect not path_at.has(-1)
  path_at
}

// Returns each pixel's color, as its position in `colors`.
pub fn color_at_each_pixel(picture: Str, size: Extent, colors: [Str]) -> List<Paint> {
  paths = paths_in(picture)
  path_at_each_pixel(picture, size).map(position => {
    Paint(colors.find(fill_of(paths[position])) else panic("not one of the colors"))
  })
}

// Returns the number of pixels in each path.
pub fn areas_in(picture: Str, size: Extent) -> List<Int> {
  path_at = path_at_each_pixel(picture, size)
  List.filled_by(paths_in(picture).size, position => path_at.count(each => each == position))
}

pub fn as_percent(tenths: Int) -> Text { "{tenths / 10}.{tenths % 10}%" }

// Rounds to the nearest tenth, and an exact half up.
fn percent_of(part: Int, whole: Int) -> Text {
  (tenths, rest) = (1000 * part / whole, 1000 * part % whole)
  as_percent(tenths + Int(2 * rest >= whole))
}

// The report has a line for each of `colors`, which are all different, with the share that it has
// in the picture and the one that its weight asks for. Its last line is true of the paths.
pub fn expect_true_report(report: Str, picture: Str, size: Extent, colors: [Str], weights: [Int]) {
  lines = report.lines()
  expect lines.size == colors.size + 2

  color_at = color_at_each_pixel(picture, size, colors)
  for position, color in colors {
    share = percent_of(color_at.count(each => Int(each) == position), size.area())
    wanted = percent_of(weights[position], weights.sum())
    expect lines[position + 1].words().list().join(" ") == "{color} {share} {wanted}"
  }

  areas = areas_in(picture, size)
  smallest = areas.min() else panic("no paths")
  expect lines[colors.size + 1].starts_with("{areas.size} blob")
  expect lines[colors.size + 1].contains("the smallest of {smallest} pixel")
}
