// Cuts a field of noise into four bands, each of which is given a color.
import big { Nat }
import decimal
import sorted

pub type Band = Int where 0 <= it <= 3

// How much of each band is wanted. Only the proportions matter, and they're kept exactly.
pub data Weights { of_band: [Nat; 4] } where are_weights(as_floats(of_band))

pub fn Weights.new(amounts: [u64; 4]) -> Weights {
  [a, b, c, d] = amounts
  Weights { of_band: [Nat.from_u64(a), Nat.from_u64(b), Nat.from_u64(c), Nat.from_u64(d)] }
}

pub fn as_floats(amounts: [Nat; 4]) -> [F64; 4] {
  var floats = [0.0; 4]
  for band, amount in amounts {
    floats[band] = amount.to_integer().to_float() else F64.infinity()
  }

  floats
}

pub fn are_weights(amounts: [F64; 4]) -> Bool {
  amounts.all(amount => amount >= 0.0) and 0.0 < amounts.sum() < F64.infinity()
}

pub Weights is Shown {
  fn text(self) -> Text { @of_band.map(amount => "{amount}").join(",") }
}

pub Weights is FromText {
  misfit = "must be four numbers that are 0 or more and not all 0, as in 1,2,3,1.5"

  fn read(text: Str) -> Weights? {
    amounts = try read_in_lowest_terms(text)
    [a, b, c, d] = amounts else return none
    of_band = [a, b, c, d]
    if are_weights(as_floats(of_band)) { Weights { of_band } } else { none }
  }
}

// Reads "0.4,0.3,0.1" or "80,60,20" as [4, 3, 1]. It works on the digits, since a float would round
// 0.1, and the same proportions could then give another picture.
fn read_in_lowest_terms(text: Str) -> List<Nat>? {
  var numbers = List<decimal.Written>(), amounts = List<Nat>()
  for word in text.split(',') { numbers.push(try decimal.split(word.trim())) }

  finest_place = try numbers.map(number => number.scale()).min()
  for number in numbers { amounts.push(try in_whole_units(number, finest_place)) }

  var divisor = Nat.zero(), terms = List<Nat>()
  for amount in amounts { divisor = divisor.gcd(amount) }
  for amount in amounts {
    division = try amount.div_rem(divisor)  // This is none if all of them are 0.
    terms.push(division.quotient)
  }

  terms
}

// Returns how many times 10^place goes into the number, or none if it's negative or far too long.
fn in_whole_units(number: decimal.Written, place: Int) -> Nat? {
  zeros = number.scale() - place
  if zeros > big.max_decimal_digits { return none }

  units = try Nat.parse_decimal(number.digits() + "0".repeat(zeros))
  if number.is_negative and not units.is_zero() { none } else { units }
}

pub fn Weights.sum_of(self, bands: [Band]) -> Nat {
  var sum = Nat.zero()
  for band in bands { sum = sum.add(@of_band[band]) }
  sum
}

pub fn Weights.total(self) -> Nat { @sum_of([0, 1, 2, 3]) }

// The values at which bands 1, 2 and 3 begin.
pub type Cuts = [F64; 3]

pub fn band_of(value: F64, cuts: Cuts) -> Band {
  claim never panics  // So the result always is a Band, even for NaN or for cuts out of order.

  Int(value >= cuts[0]) + Int(value >= cuts[1]) + Int(value >= cuts[2])
}

pub proof fn a_higher_value_never_gets_a_lower_band(low: F64, high: F64, cuts: Cuts) {
  require low <= high

  claim band_of(low, cuts) <= band_of(high, cuts)
}

// Places the cuts by rank, since noise is too unevenly spread for fixed ones to meet the weights.
fn choose_cuts(field: [F64], weights: Weights) -> Cuts {
  // A designer may keep only the seed, so this rounding has to stay just as it is, in floats.
  amounts = as_floats(weights.of_band)
  var values = copy field, cuts = [F64.infinity(); 3]
  for index in 0..cuts.size {
    share_below = amounts[..index + 1].sum() / amounts.sum()
    rank = (share_below * F64(values.size)).round().to_int() else panic("a share is from 0 to 1")
    if rank < values.size {
      sorted.select_nth(edit values, rank, (a, b) => a < b)
      cuts[index] = values[rank]
    }
  }

  cuts
}

// Returns the band of each value, so that each band gets its share of them.
pub fn cut(field: [F64], weights: Weights) -> List<Band> {
  claim result.size == field.size
  claim every i in 0..field.size {
    every j in 0..field.size {
      if field[i] <= field[j] { result[i] <= result[j] }
    }
  }

  cuts = choose_cuts(field, weights)
  field.map(value => band_of(value, cuts))
}
