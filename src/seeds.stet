// How many seeds it takes to be confident of at least one wanted plant.

import big { power }
import ./chance { Fraction, Ratio }
import ./powers { is_power_at_most }

// Says that 1 - (1 - chance) ^ seeds >= confidence.
pub spec fn is_enough(seeds: Int, chance: Fraction, confidence: Ratio) -> Bool {
  all_trials = power(chance.denominator.value(), seeds)
  empty_trials = power(chance.denominator.value() - chance.numerator.value(), seeds)
  (all_trials - empty_trials) * confidence.denominator >= confidence.numerator * all_trials
}

// Says that this many seeds are enough, and that no smaller number is.
pub spec fn is_fewest(seeds: Int, chance: Fraction, confidence: Ratio) -> Bool {
  seeds > 0
    and is_enough(seeds, chance, confidence)
    and every fewer in 0..seeds { not is_enough(fewer, chance, confidence) }
}

// Returns the fewest seeds that are enough, or none if that's more than an Int holds.
pub fn seeds_needed(chance: Fraction, confidence: Ratio) -> Int? {
  require 0 < confidence.numerator < confidence.denominator
  require chance.numerator.compare(chance.denominator) <= 0

  claim if result is some(seeds) { is_fewest(seeds, chance, confidence) }
  claim (result is none) == not is_enough(Int.max_value(), chance, confidence)

  if not reaches(Int.max_value(), chance, confidence) { return none }

  var too_few = 0, enough = Int.max_value()
  while enough - too_few > 1 {
    // The answer is always above `too_few`, and at most `enough`.
    invariant not is_enough(too_few, chance, confidence) and is_enough(enough, chance, confidence)

    // The guess doubles until it's enough, since most answers are small, and then halves the range.
    guess = too_few + min(too_few + 1, (enough - too_few) / 2)
    if reaches(guess, chance, confidence) { enough = guess } else { too_few = guess }
  }

  prove every fewer in 0..enough { not is_enough(fewer, chance, confidence) } by {
    more_seeds_never_hurt(fewer, too_few, chance, confidence)
  }

  enough
}

fn reaches(seeds: Int, chance: Fraction, confidence: Ratio) -> Bool {
  require seeds >= 0, 0 < confidence.numerator < confidence.denominator
  proved require chance.numerator.value() <= chance.denominator.value()

  claim result == is_enough(seeds, chance, confidence)

  misses = chance.denominator.checked_sub(chance.numerator) else panic("a chance is at most one")
  miss = Fraction { numerator: misses, denominator: chance.denominator }
  risk = confidence.denominator - confidence.numerator
  is_power_at_most(miss, seeds, u64(risk), u64(confidence.denominator))
}

proof fn more_seeds_never_hurt(fewer: Int, more: Int, chance: Fraction, confidence: Ratio) {
  require 0 <= fewer <= more, 0 < confidence.numerator < confidence.denominator
  require chance.numerator.value() <= chance.denominator.value()
  decreases more

  claim if is_enough(fewer, chance, confidence) { is_enough(more, chance, confidence) }

  if fewer < more { more_seeds_never_hurt(fewer, more - 1, chance, confidence) }
}
