// Stacks layers of smooth noise into the field that's cut into bands.
//
// One smooth field would look like a contour map, with each color a ring around the next. So one
// layer splits the tile into lowland and highland, with a cliff between them, and each of those has
// hills of its own. Any two colors can meet at the cliff, as if one were painted over the other.
import random
import extra/perlin
import ./extent { Extent }

// Lengths are measured in tiles, so a seed gives the same design at every size.
const warp_distance = 0.07

// Noise is from -1 to 1, so all of the highland is above all of the lowland.
const cliff_height = 3.0

type Layers {
  warp_x: perlin.Noise,  // These two push the others around, which makes lobes and hooks.
  warp_y: perlin.Noise,
  cliff: perlin.Noise,
  lowland: perlin.Noise,
  highland: perlin.Noise,
}

// Returns noise that repeats with the tile, and has this many grid cells across it.
fn layer(cells: perlin.Period, seed: u64) -> perlin.Noise {
  perlin.Noise { grid_spacing: 1.0 / F64(cells), seed, kind: :tiled(cells), octaves: 3, gain: 0.45 }
}

fn Layers.new(seed: u64) -> Layers {
  var seeds = random.new(seed)
  Layers {
    warp_x: layer(7, seeds.next()),
    warp_y: layer(7, seeds.next()),
    cliff: layer(5, seeds.next()),
    lowland: layer(6, seeds.next()),
    highland: layer(6, seeds.next()),
  }
}

fn Layers.height_at(self, x: F64, y: F64) -> F64 {
  warped_x = x + warp_distance * @warp_x.sample(x, y)
  warped_y = y + warp_distance * @warp_y.sample(x, y)
  if @cliff.sample(warped_x, warped_y) < 0.0 {
    @lowland.sample(warped_x, warped_y)
  } else {
    cliff_height + @highland.sample(warped_x, warped_y)
  }
}

// Returns the height at the center of each pixel.
pub fn generate(size: Extent, seed: u64) -> List<F64> {
  claim result.size == size.area()

  layers = Layers.new(seed)
  (width, height) = (F64(size.width), F64(size.height))
  var heights = List.filled(size.area(), 0.0)
  heights.parallel_chunks(size.width, (first, edit row) => {
    y = first / size.width
    for x in 0..row.size {
      row[x] = layers.height_at((F64(x) + 0.5) / width, (F64(y) + 0.5) / height)
    }
  })

  heights
}
