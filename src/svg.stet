// Draws a pattern as SVG, with one path for each blob.
import markup
import ./extent { Side }
import ./joins { Polygon }
import ./outline { units_per_pixel }
import ./palette { Palette }
import ./pattern { Pattern }
import ./pixel_size { PixelSize }

fn path_data(polygons: [Polygon]) -> Text {
  var data = ""
  for polygon in polygons {
    data.add("M{polygon[0].x} {polygon[0].y}l")
    for i in 1..polygon.size {
      if i > 1 { data.push(' ') }
      data.add("{polygon[i].x - polygon[i - 1].x} {polygon[i].y - polygon[i - 1].y}")
    }

    data.push('z')
  }

  data
}

fn path(polygons: [Polygon], color: Str) -> Html {
  """
    <path fill="{color}" stroke="{color}" vector-effect="non-scaling-stroke" d="{path_data(polygons)}"/>

    """
}

fn length(pixels: Side, pixel_size: PixelSize?) -> Text {
  pixel_size?.length_of(pixels) else "{pixels}"
}

// A viewer blends each path's edge with the background, which would show as a pale line between
// blobs. So the blobs are painted twice: first with strokes that are a screen pixel wide, to cover
// the background, and then on top with none, since a stroke would spill over the next blob.
pub fn draw(pattern: Pattern, palette: Palette, pixel_size: PixelSize? = none) -> Text
    uses nothing {
  var paths = List<Html>()
  for number, polygons in outline.outlines(pattern) {
    paths.push(path(polygons, palette.hex(pattern.blobs[number].band)))
  }

  (width, height) = (pattern.tile.size.width, pattern.tile.size.height)
  view_box = "0 0 {width * units_per_pixel} {height * units_per_pixel}"
  picture: Html = """
    <svg xmlns="http://www.w3.org/2000/svg" xmlns:xlink="http://www.w3.org/1999/xlink" width="{length(width, pixel_size)}" height="{length(height, pixel_size)}" viewBox="{view_box}" stroke-linejoin="round" stroke-width="0">
    <use xlink:href="#blobs" stroke-width="1"/>
    <g id="blobs">
    {paths}</g>
    </svg>

    """
  picture.text()
}
