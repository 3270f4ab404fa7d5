// The draws that a house is made from. Each gives the same in every browser and release of Stet, so
// that a show's number keeps its houses.
import random { Rng }

pub fn pick<T: Copy>(edit rng: Rng, choices: [T]) -> T { choices[rng.below(choices.size)] }

pub fn one_in(edit rng: Rng, times: Int) -> Bool { rng.below(times) == 0 }

// One of `low`, `low + step` and so on up to `high`, or none if `high` is the lesser.
pub fn length_between(edit rng: Rng, low: F64, high: F64, step: F64 = 20.0) -> F64? {
  if high < low { return none }
  low + step * F64(rng.below(((high - low) / step).to_int_clamped() + 1))
}
