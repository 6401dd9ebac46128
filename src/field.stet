// Stacks layers of smooth noise into the field that's cut into bands.
//
// One smooth field would look like a contour map, with each color a ring around the next. So one
// layer splits the tile into lowland and highland, with a cliff between them, and each of those has
// hills of its own. Any two colors can meet at the cliff, as if one were painted over the other.
import random
import extra/perlin
import ./extent { Extent }
import ./fitted_noise { FittedNoise }

const octaves = 3
const gain = 0.45

// The warp's grid cells in one scale, and how far it pushes, as a part of the scale.
const warp_cells = 7
const warp_distance = 0.07

// Noise is from -1 to 1, so all of the highland is above all of the lowland.
const cliff_height = 3.0

// Noise that repeats with the tile. The two kinds look alike, but give a seed different designs. So
// a tile that's one scale each way has to stay with extra/perlin, for designers who've kept a seed.
type Layer = one_scale(perlin.Noise) | fitted(FittedNoise)

// The layer has `cells` grid cells in each scale, and the tile is so many scales across and down.
fn Layer.new(cells: perlin.Period, across: F64, down: F64, seed: u64) -> Layer {
  if across == 1.0 and down == 1.0 {
    grid_spacing = 1.0 / F64(cells)
    :one_scale(perlin.Noise { grid_spacing, seed, kind: :tiled(cells), octaves, gain })
  } else {
    :fitted(FittedNoise(F64(cells) * across, F64(cells) * down, octaves, gain, seed))
  }
}

fn Layer.sample(self, x: F64, y: F64) -> F64 {
  match self {
    :one_scale(noise) => noise.sample(x, y)
    :fitted(noise) => noise.sample(x, y)
  }
}

type Layers {
  warp_x: Layer,  // These two push the others around, which makes lobes and hooks.
  warp_y: Layer,
  cliff: Layer,
  lowland: Layer,
  highland: Layer,
  reach_x: F64,
  reach_y: F64,
}

fn Layers.new(size: Extent, scale: Extent, seed: u64) -> Layers {
  // Only these ratios shape the noise, so doubling both extents gives the same design.
  across = F64(size.width) / F64(scale.width)
  down = F64(size.height) / F64(scale.height)

  var seeds = random.new(seed)
  Layers {
    warp_x: Layer(warp_cells, across, down, seeds.next()),
    warp_y: Layer(warp_cells, across, down, seeds.next()),
    cliff: Layer(5, across, down, seeds.next()),
    lowland: Layer(6, across, down, seeds.next()),
    highland: Layer(6, across, down, seeds.next()),
    reach_x: warp_reach(across),
    reach_y: warp_reach(down),
  }
}

// Returns the warp's distance in tiles. It stops growing with the scale when the warp's cells do.
fn warp_reach(scales: F64) -> F64 { warp_distance / max(scales, 1.0 / F64(warp_cells)) }

// The tile goes from 0 to 1 each way.
fn Layers.height_at(self, x: F64, y: F64) -> F64 {
  warped_x = x + @reach_x * @warp_x.sample(x, y)
  warped_y = y + @reach_y * @warp_y.sample(x, y)
  if @cliff.sample(warped_x, warped_y) < 0.0 {
    @lowland.sample(warped_x, warped_y)
  } else {
    cliff_height + @highland.sample(warped_x, warped_y)
  }
}

// Returns the height at the center of each pixel.
pub fn generate(size: Extent, scale: Extent, seed: u64) -> List<F64> {
  claim result.size == size.area()

  layers = Layers.new(size, scale, seed)
  (width, height) = (F64(size.width), F64(size.height))
  var heights = List.filled(size.area(), 0.0)
  heights.parallel_chunks(size.width, (first, edit row) => {
    y = first / size.width
    for x in 0..row.size {
      row[x] = layers.height_at((F64(x) + 0.5) / width, (F64(y) + 0.5) / height)
    }
  })

  heights
}
