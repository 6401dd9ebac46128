test "a value on a cut gets the band above it" {
  cuts = [-0.5, 0.0, 0.5]
  values = [-F64.infinity(), -0.6, -0.5, -0.1, 0.0, 0.4, 0.5, F64.infinity()]
  expect values.map(value => band_of(value, cuts)) == [0, 0, 1, 1, 2, 2, 3, 3]
}

test "the lowest values go to the first band" {
  field = [0.9, -0.3, 0.1, 0.5, -0.8]
  expect cut(field, Weights([2, 1, 1, 1])) == [3, 0, 1, 2, 0]
}

test "each band gets its share, to within a value" (amounts: [u8; 4], size: u8) {
  if amounts.all(amount => amount == 0) { return }

  [a, b, c, d] = amounts
  field = List.filled_by(size, i => F64(i).sin())
  bands = cut(field, Weights([a, b, c, d]))
  total = amounts.sum(amount => Int(amount))
  for band, amount in amounts {
    count = bands.count(each => each == band)
    expect (count * total - Int(amount) * size).abs() <= total
    if amount == 0 { expect count == 0 }
  }
}
