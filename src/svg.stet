// Draws a pattern as SVG, with one path for each blob.
import markup
import ./outline { Polygon, units_per_pixel }
import ./palette { Palette }
import ./pattern { Pattern }

fn path_data(polygons: [Polygon]) -> Text {
  var data = ""
  for polygon in polygons {
    data.add("M{polygon[0].x} {polygon[0].y}l")
    for i in 1..polygon.size {
      if i > 1 { data.push(' ') }
      data.add("{polygon[i].x - polygon[i - 1].x} {polygon[i].y - polygon[i - 1].y}")
    }

    data.push('z')
  }

  data
}

// A viewer blends each path's edge with the background, which would show as a pale line between
// blobs. A stroke that's a hairline at any zoom covers that.
fn path(polygons: [Polygon], color: Str) -> Html {
  """
    <path fill="{color}" stroke="{color}" vector-effect="non-scaling-stroke" d="{path_data(polygons)}"/>

    """
}

pub fn draw(pattern: Pattern, palette: Palette) -> Text uses nothing {
  var paths = List<Html>()
  for number, polygons in outline.outlines(pattern) {
    paths.push(path(polygons, palette.hex(pattern.blobs[number].band)))
  }

  side = pattern.tile.side
  units = side * units_per_pixel
  picture: Html = """
    <svg xmlns="http://www.w3.org/2000/svg" width="{side}" height="{side}" viewBox="0 0 {units} {units}" stroke-linejoin="round">
    {paths}</svg>

    """
  picture.text()
}
