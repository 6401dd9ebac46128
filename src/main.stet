// camo [OPTIONS]
//
// Makes a tile of four-color camouflage, writes it as SVG, and prints a report on standard error.
import cli
import io
import ./bands { Band }
import ./extent { Extent }
import ./field
import ./merge_rules { is_merged_from }
import ./painting { color_at, touching_blobs_differ_in_color }
import ./palette { Palette }
import ./pattern { Pattern }
import ./pixel_size { PixelSize }
import ./report
import ./specks
import ./svg
import ./tile { Repeat, Tile }
import ./weights { Weights }

// Viewers differ in what they'll open, so one simple limit stands for them all.
const large_file_bytes = 10_000_000

// Makes a tile of four-color camouflage, as SVG.
data Options {
  colors: Palette = Palette.woodland(),  // four hex colors or CSS names, which may repeat
  size: Extent = Extent.square(512),  // the tile's width and height in pixels, or one for both
  scale: Extent?,  // the pixels that hold about 55 blobs (default: the tile's shorter side)
  repeat: Repeat = :both,  // which edges touch: both, across, down or none
  pixel_size: PixelSize?,  // a pixel's real size, in mm, cm or in, as in 2.5mm
  seed: u64 = 1,  // each seed gives a different design
  min_area: Size?,  // the smallest blob, in pixels (default: a thousandth of the scale or tile)
  weights: Weights = Weights([1; 4]),  // how much of each entry in --colors
  out: cli.File?,  // where to save the SVG (default: standard output)
}

Options is cli.Cli {
  colors as "-c --colors A,B,C,D",
  size as "--size WxH",
  scale as "--scale AxB",
  repeat as "--repeat WAY",
  pixel_size as "--pixel-size LENGTH",
  min_area as "-m --min-area PIXELS",
  weights as "-w --weights A,B,C,D",
  out as "-o --out FILE"
}

fn main() -> u8 {
  options = cli.read<Options>("camo") catch e { return cli.report(e) }
  tile = Tile { size: options.size, repeat: options.repeat }
  scale = options.scale else default_scale(options.size)
  min_area = options.min_area else default_min_area(options.size, scale)
  pattern = design(tile, scale, options.seed, options.weights, options.colors, min_area)

  picture = svg.draw(pattern, options.colors, options.pixel_size)
  io.save_or_print(options.out?.path(), add => add(picture)) catch e {
    return io.report(1, "camo: couldn't write the picture: {e}")
  }

  if picture.size > large_file_bytes {
    io.print_error("warning: the file is over 10 MB, and some viewers may refuse it")
  }

  io.print_error(report.describe(pattern, options.colors, options.weights))
  0
}

fn default_scale(size: Extent) -> Extent {
  claim result.width == result.height == min(size.width, size.height)

  Extent.square(size.shorter_side())
}

// Returns a thousandth of the scale's area, or of the tile's if that's less, rounded up.
fn default_min_area(size: Extent, scale: Extent) -> Size {
  spec area = min(size.width * size.height, scale.width * scale.height)
  claim (result - 1) * 1000 < area <= result * 1000

  min(size.area(), scale.area()).ceil_div(1000)
}

// This can't read the clock or anything else, so the same options always give the same pattern.
fn design(
  tile: Tile,
  scale: Extent,
  seed: u64,
  weights: Weights,
  colors: Palette,
  min_area: Size,
) -> Pattern uses nothing {
  claim result.tile == tile
  claim every blob in result.blobs { blob.area >= min_area or blob.area == tile.area() }
  claim is_merged_from(
    result,
    Pattern(tile, colors.paints_of(bands_of_noise(tile.size, scale, seed, weights))),
    min_area,
  )
  claim touching_blobs_differ_in_color(result, colors)

  paint_at = colors.paints_of(bands.cut(field.generate(tile.size, scale, seed), weights))
  unmerged = Pattern(tile, paint_at)
  pattern = specks.remove_specks(unmerged, min_area)
  proof {
    painting.blobs_have_the_palettes_paints(unmerged, colors, paint_at)
    painting.different_paints_are_different_colors(pattern, colors)
  }

  pattern
}

// The rest of this file is what's proved of every run. The spec functions say what the options ask
// for, and are kept apart from the code above so that one slip can't change both.

// What's drawn has the sizes, the edges, the colors and the minimum area that were asked for.
claim before svg.draw(drawn, colors, pixel_size) {
  any cli.read<Options>(_, _, _, _, _) returned asked {
    drawn.tile == asked_tile(asked)
      and pixel_size == asked.pixel_size
      and colors == asked.colors
      and every blob in drawn.blobs { blob.area >= min(asked_min_area(asked), drawn.tile.area()) }
  }
}

// It's the design for the scale, seed, weights and colors, merged to that minimum and no further.
claim before svg.draw(drawn, _, _) {
  any cli.read<Options>(_, _, _, _, _) returned asked {
    unmerged = Pattern(asked_tile(asked), asked.colors.paints_of(asked_bands(asked)))
    is_merged_from(drawn, unmerged, asked_min_area(asked))
  }
}

// However the colors repeat, two blobs that touch are never painted alike.
claim before svg.draw(drawn, colors, _) { touching_blobs_differ_in_color(drawn, colors) }

// With no minimum, each pixel has the color that was named for its band.
claim before svg.draw(drawn, colors, _) {
  any cli.read<Options>(_, _, _, _, _) returned asked {
    asked.min_area != 0 or every pixel, band in asked_bands(asked) {
      color_at(drawn, colors, pixel) == asked.colors.of_band[band]
    }
  }
}

// The report is about the pattern that was drawn.
claim before report.describe(described, colors, _) { svg.draw(described, colors, _) returned _ }

// A picture of over 10 MB gets a warning before its report, and no other picture does.
claim before report.describe(_, _, _) {
  any svg.draw(_, _, _) returned picture {
    warning = "warning: the file is over 10 MB, and some viewers may refuse it"
    if picture.size > 10_000_000 {
      io.print_error(warning) called
    } else {
      io.print_error never called
    }
  }
}

spec fn asked_tile(asked: Options) -> Tile { Tile { size: asked.size, repeat: asked.repeat } }

spec fn asked_scale(asked: Options) -> Extent { asked.scale else default_scale(asked.size) }

spec fn asked_min_area(asked: Options) -> Int {
  asked.min_area else default_min_area(asked.size, asked_scale(asked))
}

spec fn asked_bands(asked: Options) -> List<Band> {
  bands_of_noise(asked.size, asked_scale(asked), asked.seed, asked.weights)
}

spec fn bands_of_noise(size: Extent, scale: Extent, seed: u64, weights: Weights) -> List<Band> {
  bands.cut(field.generate(size, scale, seed), weights)
}
