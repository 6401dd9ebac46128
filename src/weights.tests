import decimal

test "weights can't be all 0, or add up to more than a float holds" {
  (zero, one) = (Nat.zero(), Nat.from_u64(1))
  largest_float = Nat.from_u64((1 << 53) - 1).shl(971)
  expect are_weights([zero, zero, zero, one]) and are_weights([largest_float, zero, zero, one])
  expect not are_weights([zero, zero, zero, zero])
  expect not are_weights([largest_float, largest_float, largest_float, largest_float])
  expect not are_weights([one.shl(1024), one, one, one])
}

test "a share is worked out in floats, one weight at a time" {
  // Each 1 is lost as it's added to 2^53, though two of them together wouldn't be.
  expect Weights([1 << 53, 1, 1, 0]).share_of_lowest(1) == 1.0
  expect Weights([1, 1, 1 << 53, 0]).share_of_lowest(2) == 2.0 / F64((1 << 53) + 2)
}

test "weights are read from four numbers" {
  expect Weights.read("1, 2,0,0.5") == Weights([2, 4, 0, 1])
  expect Weights.read("+1,.5,-0,1.e1") == Weights([2, 1, 0, 20])
  expect Weights.read(each("", "1,2,3", "1,2,3,4,5", "1,2,3,x")) is none
  expect Weights.read("1,2,3,{each("-4", "nan", "inf")}") is none
}

test "weights are refused if they're too far apart for a float" {
  expect Weights.read("1e308,1e308,0,0") == Weights([1, 1, 0, 0])
  expect Weights.read("1,1,1,{each("1e309", "1e-309", "1e99999999999", "1e-99999999999")}") is none
}

type Zeros = Int where 0 <= it <= 18

test "only the proportions of the weights matter" (amounts: [u16; 4], factor: u32, zeros: Zeros) {
  plain = Weights.read(amounts.map(amount => "{amount}").join(","))
  expect (plain is none) == amounts.all(amount => amount == 0)

  scaled = amounts.map(amount => Int(amount) * (Int(factor) + 1))
  expect Weights.read(scaled.map(amount => decimal.text(amount, zeros)).join(",")) == plain
  expect Weights.read(scaled.map(amount => "{amount}e{zeros}").join(",")) == plain
}

test "weights are read in the proportions that were written" (amounts: [u16; 4], zeros: Zeros) {
  total = amounts.sum(amount => Int(amount))
  if total == 0 { return }

  written = amounts.map(amount => decimal.text(amount, zeros)).join(",")
  weights = Weights.read(written) else panic("{written} was refused")
  for band, amount in amounts {
    expect weights.sum_of([band]).mul(Nat.from_u64(u64(total)))
      == weights.total().mul(Nat.from_u64(amount))
  }
}
