// Perlin's gradient noise, on a grid that's fitted to a tile of any shape.
//
// extra/perlin repeats after the same number of cells both ways. On an oblong tile that would leave
// a seam, stretch the design or copy it.
import math { tau }
import random

// Brings an octave's range to -1 to 1.
const full_range = F64(2.0).sqrt()

const directions: List<(F64, F64)> = List.filled_by(256, i => {
  angle = tau * (F64(i) + 0.5) / 256.0
  (angle.cos(), angle.sin())
})

// How an octave's grid is laid along the tile's width, or along its height.
type Axis {
  cells: Int,
  // Less than 1 if the tile is shorter than the cell that was wanted. The one cell that it gets is
  // then flattened, so that the noise changes no faster than it would have.
  steepness: F64,
  // Each octave is 0 at its grid's corners, so those mustn't line up with others or with pixels.
  shift: F64,
}

fn Axis.new(wanted_cells: F64, shift: F64) -> Axis {
  nearest = wanted_cells.round().to_int() else panic("a count of cells is finite")
  Axis { cells: max(nearest, 1), steepness: min(wanted_cells, 1.0), shift }
}

// The grid lines on each side of a point, and how far it is from the first to the second.
data Span { before: Int, after: Int, fraction: F64 }

fn Axis.span_at(self, position: F64) -> Span {
  in_cells = position * F64(@cells) + @shift
  line = in_cells.floor()
  var before = line.to_int() else panic("a position is finite")
  if not (0 <= before < @cells) { before = before.floor_mod(@cells) }  // Dividing is slow.
  Span {
    before,
    after: if before + 1 < @cells { before + 1 } else { 0 },
    fraction: in_cells - line,
  }
}

type Octave { across: Axis, down: Axis, seed: u64, weight: F64 }

// Each corner of the grid has a slope of its own. Returns its height at (dx, dy) from that corner.
fn Octave.slope(self, column: Int, row: Int, dx: F64, dy: F64) -> F64 {
  var rng = random.stream(@seed, row * @across.cells + column)
  (x, y) = directions[rng.below(directions.size)]
  x * @across.steepness * dx + y * @down.steepness * dy
}

// Goes from `a` to `b` as `t` goes from 0 to 1, and is level at both ends.
fn blend(a: F64, b: F64, t: F64) -> F64 {
  eased = t * t * t * (t * (t * 6.0 - 15.0) + 10.0)
  a + (b - a) * eased
}

fn Octave.sample(self, x: F64, y: F64) -> F64 {
  (columns, rows) = (@across.span_at(x), @down.span_at(y))
  (dx, dy) = (columns.fraction, rows.fraction)
  top_left = @slope(columns.before, rows.before, dx, dy)
  top_right = @slope(columns.after, rows.before, dx - 1.0, dy)
  bottom_left = @slope(columns.before, rows.after, dx, dy - 1.0)
  bottom_right = @slope(columns.after, rows.after, dx - 1.0, dy - 1.0)
  @weight * blend(blend(top_left, top_right, dx), blend(bottom_left, bottom_right, dx), dy)
}

pub type FittedNoise { octaves: List<Octave> }

// The coarsest octave has about this many cells across and down the tile, and at least one. Each of
// the others has twice the cells of the one before, and `gain` times its weight.
pub fn FittedNoise.new(across: F64, down: F64, octaves: Size, gain: F64, seed: u64) -> FittedNoise {
  total_weight = List.filled_by(octaves, level => gain.powi(level)).sum()
  var rng = random.new(seed), noise = FittedNoise { octaves: [] }
  for level in 0..octaves {
    fineness = F64(1 << level)
    noise.octaves.push(Octave {
      across: Axis(across * fineness, rng.float()),
      down: Axis(down * fineness, rng.float()),
      seed: rng.next(),
      weight: full_range * gain.powi(level) / total_weight,
    })
  }

  noise
}

// Returns a value from -1 to 1. The tile goes from 0 to 1 each way, and repeats beyond that.
pub fn FittedNoise.sample(self, x: F64, y: F64) -> F64 {
  @octaves.sum(octave => octave.sample(x, y))
}
