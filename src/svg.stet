// Draws a pattern as SVG, with one path for each blob.
//
// It's plain text, since Html won't put a checksum in a link. Nothing needs escaping, because all
// that's filled in is numbers, hex digits and units.
import crc
import ./extent { Side }
import ./geometry { Polygon, units_per_pixel }
import ./outline
import ./palette { Palette }
import ./pattern { Pattern }
import ./pixel_size { PixelSize }

fn path_data(polygons: [Polygon]) -> Text {
  var data = ""
  for polygon in polygons {
    corners = polygon.corners
    data.add("M{corners[0].x} {corners[0].y}l")
    for i in 1..corners.size {
      if i > 1 { data.push(' ') }
      step = corners[i].minus(corners[i - 1])
      data.add("{step.x} {step.y}")
    }

    data.push('z')
  }

  data
}

fn path(polygons: [Polygon], color: Str) -> Text {
  """
    <path fill="{color}" stroke="{color}" vector-effect="non-scaling-stroke" d="{path_data(polygons)}"/>

    """
}

fn length(pixels: Side, pixel_size: PixelSize?) -> Text {
  pixel_size?.length_of(pixels) else "{pixels}"
}

// A page has one set of ids for all the pictures that are pasted into it, so the paths are named by
// their checksum. Where two pictures have the same paths, either one's will do.
fn id_of(paths: Str) -> Text { "blobs-{crc.crc32(0, paths).hex(8)}" }

// A viewer blends each path's edge with the background, which would show as a pale line between
// blobs. So the blobs are painted twice. The first coat covers the background, with crisp edges,
// which aren't blended, and strokes that are a screen pixel wide. The top coat is smooth, and has
// no strokes, since they would spill over the next blob.
pub fn draw(pattern: Pattern, palette: Palette, pixel_size: PixelSize? = none) -> Text
    uses nothing {
  var paths = ""
  for number, polygons in outline.outlines(pattern) {
    paths.add(path(polygons, palette.hex(pattern.blobs[number].paint)))
  }

  (width, height) = (pattern.tile.size.width, pattern.tile.size.height)
  view_box = "0 0 {width * units_per_pixel} {height * units_per_pixel}"
  id = id_of(paths)
  """
    <svg xmlns="http://www.w3.org/2000/svg" xmlns:xlink="http://www.w3.org/1999/xlink" width="{length(width, pixel_size)}" height="{length(height, pixel_size)}" viewBox="{view_box}" stroke-linejoin="round" stroke-width="0">
    <use xlink:href="#{id}" stroke-width="1" shape-rendering="crispEdges"/>
    <g id="{id}">
    {paths}</g>
    </svg>

    """
}
