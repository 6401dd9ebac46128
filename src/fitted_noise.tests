import extra/perlin

// Returns from a hundredth of a cell to 655 of them.
fn cells(hundredths: u16) -> F64 { (F64(hundredths) + 1.0) / 100.0 }

test "the noise is in range, and repeats with the tile" (across: u16, down: u16, seed: u64) {
  noise = FittedNoise(cells(across), cells(down), 3, 0.45, seed)
  var rng = random.new(seed)
  for _ in 0..20 {
    (x, y) = (rng.float(), rng.float())
    expect noise.sample(x, y).abs() <= 1.0
    expect (noise.sample(x - 1.0, y) - noise.sample(x, y)).abs() < 1e-9
    expect (noise.sample(x, y + 1.0) - noise.sample(x, y)).abs() < 1e-9
  }
}

test "the noise has no step anywhere, even where its grid wraps" (across: u8, down: u8, seed: u64) {
  noise = FittedNoise(cells(across), cells(down), 3, 0.45, seed)
  for step in 0..1000 {
    (here, next) = (F64(step) / 1000.0, F64(step + 1) / 1000.0)
    expect (noise.sample(next, 0.3) - noise.sample(here, 0.3)).abs() < 0.005 * cells(across)
    expect (noise.sample(0.3, next) - noise.sample(0.3, here)).abs() < 0.005 * cells(down)
  }
}

// Returns the root mean square of a function, over many points of the tile.
fn spread(value_at: fn(F64, F64) -> F64) -> F64 {
  var rng = random.new(1), total = 0.0
  for _ in 0..20_000 { total += value_at(rng.float(), rng.float()).powi(2) }
  (total / 20_000.0).sqrt()
}

test "the noise is as high and as rough as extra/perlin's" {
  ours = FittedNoise(100.0, 100.0, 3, 0.45, 1)
  theirs = perlin.Noise { grid_spacing: 0.01, kind: :tiled(100), octaves: 3, gain: 0.45 }
  expect 0.95 < spread((x, y) => ours.sample(x, y)) / spread((x, y) => theirs.sample(x, y)) < 1.05

  step = each(0.0005, 0.002, 0.005)
  our_change = spread((x, y) => ours.sample(x + step, y) - ours.sample(x, y))
  their_change = spread((x, y) => theirs.sample(x + step, y) - theirs.sample(x, y))
  expect 0.95 < our_change / their_change < 1.05
}
