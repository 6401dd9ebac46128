// How much of each band is wanted, as it's read from the command line and added up.
import big { Nat }
import decimal
import ./bands { Band }

// Only the proportions matter, and they're kept exactly.
pub data Weights { of_band: [Nat; 4] } where are_weights(of_band)

// They aren't all 0, and aren't too far apart for a float. Weights are read as the lowest whole
// numbers that have their proportions, so the further apart they are, the larger their sum is.
pub fn are_weights(amounts: [Nat; 4]) -> Bool {
  not amounts.all(amount => amount.is_zero()) and float_sum(amounts) < F64.infinity()
}

pub fn Weights.new(amounts: [u64; 4]) -> Weights {
  [a, b, c, d] = amounts
  Weights { of_band: [Nat.from_u64(a), Nat.from_u64(b), Nat.from_u64(c), Nat.from_u64(d)] }
}

pub fn Weights.sum_of(self, bands: [Band]) -> Nat {
  var sum = Nat.zero()
  for band in bands { sum = sum.add(@of_band[band]) }
  sum
}

pub fn Weights.total(self) -> Nat { @sum_of([0, 1, 2, 3]) }

// Returns the part of the tile that the lowest `count` bands want, from 0 to 1.
pub fn Weights.share_of_lowest(self, count: Size) -> F64 {
  float_sum(@of_band[..count]) / float_sum(@of_band)
}

// Rounds each amount to a float, and adds those in order. Rounding the exact sum could move a cut,
// and a designer may have kept only the seed, so this has to stay just as it is.
fn float_sum(amounts: [Nat]) -> F64 {
  amounts.sum(amount => amount.to_integer().to_float() else F64.infinity())
}

pub Weights is Shown {
  fn text(self) -> Text { @of_band.map(amount => "{amount}").join(",") }
}

pub Weights is FromText {
  misfit = "must be four numbers that are 0 or more and not all 0, as in 1,2,3,1.5"

  fn read(text: Str) -> Weights? {
    amounts = try read_in_lowest_terms(text)
    [a, b, c, d] = amounts else return none
    of_band = [a, b, c, d]
    if are_weights(of_band) { Weights { of_band } } else { none }
  }
}

// Reads "0.4,0.3,0.1" or "80,60,20" as [4, 3, 1]. It works on the digits, since a float would round
// 0.1, and the same proportions could then give another picture.
fn read_in_lowest_terms(text: Str) -> List<Nat>? {
  var numbers = List<decimal.Written>(), amounts = List<Nat>()
  for word in text.split(',') { numbers.push(try decimal.split(word.trim())) }

  finest_place = try numbers.map(number => number.scale()).min()
  for number in numbers { amounts.push(try in_whole_units(number, finest_place)) }

  var divisor = Nat.zero(), terms = List<Nat>()
  for amount in amounts { divisor = divisor.gcd(amount) }
  for amount in amounts {
    division = try amount.div_rem(divisor)  // This is none if all of them are 0.
    terms.push(division.quotient)
  }

  terms
}

// Returns how many times 10^place goes into the number, or none if it's negative or far too long.
fn in_whole_units(number: decimal.Written, place: Int) -> Nat? {
  zeros = number.scale() - place
  if zeros > big.max_decimal_digits { return none }

  units = try Nat.parse_decimal(number.digits() + "0".repeat(zeros))
  if number.is_negative and not units.is_zero() { none } else { units }
}
