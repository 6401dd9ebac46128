import ./read_back { paths_in }
import ./samples { Scatter, paints_of, sketch }
import ./viewer { View }

test "a hole is part of its blob's path" {
  expect draw(sketch("000 030 000"), Palette.woodland()) == """
    <svg xmlns="http://www.w3.org/2000/svg" xmlns:xlink="http://www.w3.org/1999/xlink" width="3" height="3" viewBox="0 0 30 30" stroke-linejoin="round" stroke-width="0">
    <use xlink:href="#blobs-93c92fac" stroke-width="1" shape-rendering="crispEdges"/>
    <g id="blobs-93c92fac">
    <path fill="#23241f" stroke="#23241f" vector-effect="non-scaling-stroke" d="M0 0l30 0 0 30 -30 0zM15 10l-5 5 5 5 5 -5z"/>
    <path fill="#ab9e73" stroke="#ab9e73" vector-effect="non-scaling-stroke" d="M15 10l5 5 -5 5 -5 -5z"/>
    </g>
    </svg>

    """
}

test "a blob that the tile's edge cuts is still one path" {
  picture = draw(sketch("101 000 101"), Palette.woodland())
  expect paths_in(picture).size == 2 and picture.count("M") == 5
}

test "an oblong picture has its tile's width and height" {
  expect draw(sketch("000 000"), Palette.woodland())
    .contains(` width="3" height="2" viewBox="0 0 30 20" `)
}

const zooms = [0.25, 1.0, 8.0]

test "a viewer shows each pixel in its blob's color, at any zoom" (scatter: Scatter) {
  pattern = scatter.pattern()
  palette = Palette.woodland()
  for zoom in zooms {
    view = View(draw(pattern, palette), zoom)
    for pixel, paint in paints_of(pattern) {
      expect view.color_of_pixel(scatter.width, pixel) == palette.hex(paint)
    }
  }
}

test "no background shows along an outline, at any zoom" (scatter: Scatter) {
  pattern = scatter.pattern()
  for zoom in zooms {
    view = View(draw(pattern, Palette.woodland()), zoom)
    for polygons in outline.outlines(pattern) {
      for polygon in polygons {
        expect polygon.corners.all(corner => view.hides_background_at(corner))
      }
    }
  }
}

type Tenths = Int where 3 <= it <= 30

test "every screen pixel is opaque, at any zoom" (scatter: Scatter, zoom: Tenths) {
  view = View(draw(scatter.pattern(), Palette.woodland()), F64(zoom) / 10.0)
  expect view.count_leaks(scatter.tile().size) == 0
}

// The first may be another design, or the same one in other colors, or the very same picture.
test "a picture looks as it does alone, whatever is before it in a page" (
  scatter: Scatter,
  other: Scatter,
) {
  snow = Palette.read("white,gray,white,black") else panic("not a palette")
  picture = draw(scatter.pattern(), Palette.woodland())
  for pattern in [other.pattern(), scatter.pattern()] {
    for palette in [snow, Palette.woodland()] {
      expect View.pasted_after(draw(pattern, palette), picture, 1.0) == View(picture, 1.0)
    }
  }
}
