// camo [OPTIONS]
//
// Makes a tile of four-color camouflage, writes it as SVG, and prints a report on standard error.
import cli
import io
import ./bands { Weights }
import ./extent { Extent, Side }
import ./field
import ./merge_rules { is_merged_from }
import ./palette { Palette }
import ./pattern { Pattern }
import ./report
import ./specks
import ./svg
import ./tile { Repeat, Tile }

// Makes a tile of four-color camouflage, as SVG.
data Options {
  colors: Palette = Palette.woodland(),  // four colors, as hex digits or CSS names
  size: Side = 512,  // the tile's width and height, in pixels
  repeat: Repeat = :both,  // which edges touch: both, across, down or none
  seed: u64 = 1,  // each seed gives a different design
  min_area: Size?,  // the smallest blob, in pixels (default: a thousandth of the tile)
  weights: Weights = Weights { of_band: [1.0; 4] },  // how much of each color
  out: cli.File?,  // where to save the SVG (default: standard output)
}

Options is cli.Cli {
  colors as "-c --colors A,B,C,D",
  size as "--size PIXELS",
  repeat as "--repeat WAY",
  min_area as "-m --min-area PIXELS",
  weights as "-w --weights A,B,C,D",
  out as "-o --out FILE"
}

// Returns a thousandth of the tile, rounded up.
fn default_min_area(tile: Tile) -> Size {
  claim (result - 1) * 1000 < tile.size.width * tile.size.height <= result * 1000

  tile.area().ceil_div(1000)
}

// This can't read the clock or anything else, so the same options always give the same pattern.
fn design(tile: Tile, seed: u64, weights: Weights, min_area: Size) -> Pattern uses nothing {
  claim result.tile == tile
  claim every blob in result.blobs { blob.area >= min_area or blob.area == tile.area() }
  claim is_merged_from(
    result,
    Pattern(tile, bands.cut(field.generate(tile.size, seed), weights)),
    min_area,
  )

  band_at = bands.cut(field.generate(tile.size, seed), weights)
  specks.remove_specks(Pattern(tile, band_at), min_area)
}

fn main() -> u8 {
  // What's drawn has the size, the edges, the colors and the minimum area that were asked for.
  claim before svg.draw(drawn, colors) {
    any cli.read<Options>(_, _, _, _, _) returned asked {
      least = asked.min_area else default_min_area(drawn.tile)
      drawn.tile == Tile { size: Extent.square(asked.size), repeat: asked.repeat }
        and colors == asked.colors
        and every blob in drawn.blobs { blob.area >= min(least, drawn.tile.area()) }
    }
  }

  // It's the design for the seed and the weights, merged to that minimum and no further.
  claim before svg.draw(drawn, _) {
    any cli.read<Options>(_, _, _, _, _) returned asked {
      tile = Tile { size: Extent.square(asked.size), repeat: asked.repeat }
      unmerged = Pattern(tile, bands.cut(field.generate(tile.size, asked.seed), asked.weights))
      is_merged_from(drawn, unmerged, asked.min_area else default_min_area(tile))
    }
  }

  // The report is about the pattern that was drawn.
  claim before report.describe(described, colors, _) { svg.draw(described, colors) returned _ }

  options = cli.read<Options>("camo") catch e { return cli.report(e) }
  tile = Tile { size: Extent.square(options.size), repeat: options.repeat }
  min_area = options.min_area else default_min_area(tile)
  pattern = design(tile, options.seed, options.weights, min_area)

  picture = svg.draw(pattern, options.colors)
  io.save_or_print(options.out?.path(), add => add(picture)) catch e {
    return io.report(1, "camo: couldn't write the picture: {e}")
  }

  io.print_error(report.describe(pattern, options.colors, options.weights))
  0
}
