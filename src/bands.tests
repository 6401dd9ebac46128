import decimal

test "a value on a cut gets the band above it" {
  cuts = [-0.5, 0.0, 0.5]
  values = [-F64.infinity(), -0.6, -0.5, -0.1, 0.0, 0.4, 0.5, F64.infinity()]
  expect values.map(value => band_of(value, cuts)) == [0, 0, 1, 1, 2, 2, 3, 3]
}

test "the lowest values go to the first band" {
  field = [0.9, -0.3, 0.1, 0.5, -0.8]
  expect cut(field, Weights([2, 1, 1, 1])) == [3, 0, 1, 2, 0]
}

test "each band gets its share, to within a value" (amounts: [u8; 4], size: u8) {
  if amounts.all(amount => amount == 0) { return }

  [a, b, c, d] = amounts
  field = List.filled_by(size, i => F64(i).sin())
  bands = cut(field, Weights([a, b, c, d]))
  total = amounts.sum(amount => Int(amount))
  for band, amount in amounts {
    count = bands.count(each => each == band)
    expect (count * total - Int(amount) * size).abs() <= total
    if amount == 0 { expect count == 0 }
  }
}

test "weights can't be negative, all zero or endless" {
  expect are_weights([0.0, 0.0, 0.0, 0.1])
  expect not are_weights([0.0; 4])
  expect not are_weights([F64.max_value(); 4])
  expect not are_weights([each(-1.0, F64.infinity(), F64.nan()), 1.0, 1.0, 1.0])
}

test "weights are read from four numbers" {
  expect Weights.read("1, 2,0,0.5") == Weights([2, 4, 0, 1])
  expect Weights.read("+1,.5,-0,1.e1") == Weights([2, 1, 0, 20])
  expect Weights.read(each("", "1,2,3", "1,2,3,4,5", "1,2,3,x", "1,2,3,-4", "1,2,3,nan")) is none
}

test "weights are refused if they're too far apart for a float" {
  expect Weights.read("1e308,1e308,0,0") == Weights([1, 1, 0, 0])
  expect Weights.read("1,1,1,{each("1e309", "1e-309", "1e99999999999", "1e-99999999999")}") is none
}

type Zeros = Int where 0 <= it <= 18

test "only the proportions of the weights matter" (amounts: [u16; 4], factor: u32, zeros: Zeros) {
  plain = Weights.read(amounts.map(amount => "{amount}").join(","))
  expect (plain is none) == amounts.all(amount => amount == 0)

  scaled = amounts.map(amount => Int(amount) * (Int(factor) + 1))
  expect Weights.read(scaled.map(amount => decimal.text(amount, zeros)).join(",")) == plain
  expect Weights.read(scaled.map(amount => "{amount}e{zeros}").join(",")) == plain
}

test "weights are read in the proportions that were written" (amounts: [u16; 4], zeros: Zeros) {
  total = amounts.sum(amount => Int(amount))
  if total == 0 { return }

  written = amounts.map(amount => decimal.text(amount, zeros)).join(",")
  weights = Weights.read(written) else panic("{written} was refused")
  for band, amount in amounts {
    expect weights.sum_of([band]).mul(Nat.from_u64(u64(total)))
      == weights.total().mul(Nat.from_u64(amount))
  }
}
