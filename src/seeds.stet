// How many seeds it takes to be confident of enough wanted plants.

import big { Nat, power }
import ./chance { Fraction, Ratio }
import ./input { refuse }
import ./shortfall { is_shortfall_at_most, max_plants, short_trials }

// How a trial is run. Like a Ratio, it's checked where it's used.
pub data TrialOptions {
  // How many wanted plants the trial needs at least, from 1 to 1,000.
  plants: Int = 1,
  // The chance that a seed grows, which is above 0 and at most 1.
  germination: Ratio = Ratio { numerator: 1, denominator: 1 },
}

pub spec fn TrialOptions.are_in_range(self) -> Bool {
  1 <= @plants <= 1000 and 0 < @germination.numerator <= @germination.denominator
}

pub fn TrialOptions.check(self) {
  claim succeeds == @are_in_range()

  if not 1 <= @plants <= max_plants { refuse("the plants have to be from 1 to {max_plants}") }
  if not 0 < @germination.numerator <= @germination.denominator {
    refuse("the germination rate has to be above 0 and at most 1")
  }
}

// Says that the chance of enough plants is at least the confidence. A seed counts if it grows and
// meets the target.
pub spec fn is_enough(
  seeds: Int,
  chance: Fraction,
  options: TrialOptions,
  confidence: Ratio,
) -> Bool {
  hits = chance.numerator.value() * options.germination.numerator
  ways = chance.denominator.value() * options.germination.denominator
  all_trials = power(ways, seeds)
  good_trials = all_trials - short_trials(seeds, options.plants, hits, ways - hits)
  good_trials * confidence.denominator >= confidence.numerator * all_trials
}

// Says that this many seeds are enough, and that no smaller number is.
pub spec fn is_fewest(
  seeds: Int,
  chance: Fraction,
  options: TrialOptions,
  confidence: Ratio,
) -> Bool {
  seeds > 0
    and is_enough(seeds, chance, options, confidence)
    and every fewer in 0..seeds { not is_enough(fewer, chance, options, confidence) }
}

// Returns the fewest seeds that are enough, or none if that's more than an Int holds.
pub fn seeds_needed(chance: Fraction, options: TrialOptions, confidence: Ratio) -> Int? {
  require 0 < confidence.numerator < confidence.denominator
  require chance.numerator.compare(chance.denominator) <= 0
  proved require options.are_in_range()

  claim if result is some(seeds) { is_fewest(seeds, chance, options, confidence) }
  claim (result is none) == not is_enough(Int.max_value(), chance, options, confidence)

  hit = chance_to_count(chance, options.germination)
  if not reaches(Int.max_value(), options.plants, hit, confidence) { return none }

  var too_few = 0, enough = Int.max_value()
  while enough - too_few > 1 {
    // The answer is always above `too_few`, and at most `enough`.
    invariant not is_enough(too_few, chance, options, confidence)
      and is_enough(enough, chance, options, confidence)

    // The guess doubles until it's enough, since most answers are small, and then halves the range.
    guess = too_few + min(too_few + 1, (enough - too_few) / 2)
    if reaches(guess, options.plants, hit, confidence) { enough = guess } else { too_few = guess }
  }

  prove every fewer in 0..enough { not is_enough(fewer, chance, options, confidence) } by {
    more_seeds_never_hurt(fewer, too_few, chance, options, confidence)
  }

  enough
}

// Returns the chance that a seed both meets the target and grows.
fn chance_to_count(chance: Fraction, germination: Ratio) -> Fraction {
  require 0 < germination.numerator <= germination.denominator

  Fraction {
    numerator: chance.numerator.mul(Nat.from_u64(u64(germination.numerator))),
    denominator: chance.denominator.mul(Nat.from_u64(u64(germination.denominator))),
  }
}

fn reaches(seeds: Int, plants: Int, hit: Fraction, confidence: Ratio) -> Bool {
  require seeds >= 0, 1 <= plants <= max_plants, 0 < confidence.numerator < confidence.denominator
  proved require hit.numerator.value() <= hit.denominator.value()

  risk = confidence.denominator - confidence.numerator
  is_shortfall_at_most(seeds, plants, hit, u64(risk), u64(confidence.denominator))
}

proof fn more_seeds_never_hurt(
  fewer: Int,
  more: Int,
  chance: Fraction,
  options: TrialOptions,
  confidence: Ratio,
) {
  require 0 <= fewer <= more, 0 < confidence.numerator < confidence.denominator
  require chance.numerator.value() <= chance.denominator.value(), options.are_in_range()
  decreases more

  claim if is_enough(fewer, chance, options, confidence) {
    is_enough(more, chance, options, confidence)
  }

  if fewer < more {
    more_seeds_never_hurt(fewer, more - 1, chance, options, confidence)
  }
}
