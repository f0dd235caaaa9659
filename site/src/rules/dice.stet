// A valley must never change, so its dice use only those draws of `random` that Stet promises to
// keep the same from one release to the next. Its own `between` and `chance` aren't among them.
import random { Rng }

// A number from `low` to `high`, including both.
pub fn between(low: Int, high: Int, edit rng: Rng) -> Int {
  require low <= high
  claim low <= result <= high

  low + rng.below(high - low + 1)
}

pub fn chance(probability: F64, edit rng: Rng) -> Bool { rng.float() < probability }
