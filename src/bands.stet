// Cuts a field of noise into four bands, each of which is given a color.
import sorted
import ./weights { Weights }

pub type Band = Int where 0 <= it <= 3

// The values at which bands 1, 2 and 3 begin.
pub type Cuts = [F64; 3]

pub fn band_of(value: F64, cuts: Cuts) -> Band {
  claim never panics  // So the result always is a Band, even for NaN or for cuts out of order.

  Int(value >= cuts[0]) + Int(value >= cuts[1]) + Int(value >= cuts[2])
}

pub proof fn a_higher_value_never_gets_a_lower_band(low: F64, high: F64, cuts: Cuts) {
  require low <= high

  claim band_of(low, cuts) <= band_of(high, cuts)
}

// Places the cuts by rank, since noise is too unevenly spread for fixed ones to meet the weights.
fn choose_cuts(field: [F64], weights: Weights) -> Cuts {
  var values = copy field, cuts = [F64.infinity(); 3]
  for index in 0..cuts.size {
    // A designer may keep only the seed, so this rounding has to stay just as it is, in floats.
    share_below = weights.share_of_lowest(index + 1)
    rank = (share_below * F64(values.size)).round().to_int() else panic("a share is from 0 to 1")
    if rank < values.size {
      sorted.select_nth(edit values, rank, (a, b) => a < b)
      cuts[index] = values[rank]
    }
  }

  cuts
}

// Returns the band of each value, so that each band gets its share of them.
pub fn cut(field: [F64], weights: Weights) -> List<Band> {
  claim result.size == field.size
  claim every i in 0..field.size {
    every j in 0..field.size {
      if field[i] <= field[j] { result[i] <= result[j] }
    }
  }

  cuts = choose_cuts(field, weights)
  field.map(value => band_of(value, cuts))
}
