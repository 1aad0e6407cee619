// How many seeds it takes to be confident of enough wanted plants, and how confident some seeds
// make it.

part proofs/seeds

import big { Nat, power }
import ./chance { Fraction, Ratio }
import ./input { refuse }
import ./shortfall {
  is_shortfall_at_most, max_plants, one_more_seed_never_hurts, one_plant_is_lost_if_all_miss,
  only_sure_seeds_never_fall_short, short_trials, shortfall_is_a_chance,
  too_few_seeds_always_fall_short,
}

// How a trial is run. Like a Ratio, it's checked where it's used.
pub data TrialOptions {
  // How many wanted plants the trial needs at least, from 1 to 1,000.
  plants: Int = 1,
  // The chance that a seed grows, which is above 0 and at most 1.
  germination: Ratio = Ratio { numerator: 1, denominator: 1 },
}

pub spec fn TrialOptions.are_in_range(self) -> Bool {
  1 <= @plants <= 1000 and 0 < @germination.numerator <= @germination.denominator
}

pub fn TrialOptions.check(self) {
  claim succeeds == @are_in_range()

  if not 1 <= @plants <= max_plants { refuse("the plants have to be from 1 to {max_plants}") }
  if not 0 < @germination.numerator <= @germination.denominator {
    refuse("the germination rate has to be above 0 and at most 1")
  }
}

// The equally likely ways in which one seed can turn out.
spec fn seed_ways(chance: Fraction, options: TrialOptions) -> Int {
  chance.denominator.value() * options.germination.denominator
}

// The ways in which it counts, as it both meets the target and grows.
spec fn seed_hits(chance: Fraction, options: TrialOptions) -> Int {
  chance.numerator.value() * options.germination.numerator
}

spec fn all_trials(seeds: Int, chance: Fraction, options: TrialOptions) -> Int {
  power(seed_ways(chance, options), seeds)
}

spec fn good_trials(seeds: Int, chance: Fraction, options: TrialOptions) -> Int {
  hits = seed_hits(chance, options)
  misses = seed_ways(chance, options) - hits
  all_trials(seeds, chance, options) - short_trials(seeds, options.plants, hits, misses)
}

// Says that the chance of enough plants is at least the confidence.
pub spec fn is_enough(
  seeds: Int,
  chance: Fraction,
  options: TrialOptions,
  confidence: Ratio,
) -> Bool {
  good_trials(seeds, chance, options) * confidence.denominator
    >= confidence.numerator * all_trials(seeds, chance, options)
}

// Says that this many seeds are enough, and that no smaller number is.
pub spec fn is_fewest(
  seeds: Int,
  chance: Fraction,
  options: TrialOptions,
  confidence: Ratio,
) -> Bool {
  seeds > 0
    and is_enough(seeds, chance, options, confidence)
    and every fewer in 0..seeds { not is_enough(fewer, chance, options, confidence) }
}

// Returns the fewest seeds that are enough, or none if that's more than an Int holds.
pub fn seeds_needed(chance: Fraction, options: TrialOptions, confidence: Ratio) -> Int? {
  require 0 < confidence.numerator < confidence.denominator
  require chance.numerator.compare(chance.denominator) <= 0
  proved require options.are_in_range()

  claim if result is some(seeds) { is_fewest(seeds, chance, options, confidence) }
  claim (result is none) == not is_enough(Int.max_value(), chance, options, confidence)

  hit = chance_to_count(chance, options.germination)
  if not reaches(Int.max_value(), options.plants, hit, confidence) { return none }

  var too_few = 0, enough = Int.max_value()
  while enough - too_few > 1 {
    // The answer is always above `too_few`, and at most `enough`.
    invariant not is_enough(too_few, chance, options, confidence)
      and is_enough(enough, chance, options, confidence)

    // The guess doubles until it's enough, since most answers are small, and then halves the range.
    guess = too_few + min(too_few + 1, (enough - too_few) / 2)
    if reaches(guess, options.plants, hit, confidence) { enough = guess } else { too_few = guess }
  }

  prove every fewer in 0..enough { not is_enough(fewer, chance, options, confidence) } by {
    more_seeds_never_hurt(fewer, too_few, chance, options, confidence)
  }

  enough
}

const million = 1_000_000

// Says that this is the chance of enough plants, in millionths and rounded down.
pub spec fn is_bought(
  millionths: Int,
  seeds: Int,
  chance: Fraction,
  options: TrialOptions,
) -> Bool {
  all = all_trials(seeds, chance, options)
  millionths * all <= million * good_trials(seeds, chance, options) < (millionths + 1) * all
}

// Returns the confidence that these seeds buy, in millionths and rounded down.
pub fn confidence_bought(seeds: Int, chance: Fraction, options: TrialOptions) -> Int {
  require seeds >= 0, chance.numerator.compare(chance.denominator) <= 0
  proved require options.are_in_range()

  claim is_bought(result, seeds, chance, options)

  hit = chance_to_count(chance, options.germination)
  spec hits = seed_hits(chance, options)
  spec misses = seed_ways(chance, options) - hits
  proof shortfall_is_a_chance(seeds, options.plants, hits, misses)
  proof only_sure_seeds_never_fall_short(seeds, options.plants, hits, misses)
  if hit.numerator.compare(hit.denominator) == 0 and seeds >= options.plants { return million }

  var bought = 0, too_much = million
  while too_much - bought > 1 {
    invariant 0 <= bought < too_much <= million
    invariant is_enough(seeds, chance, options, Ratio { numerator: bought, denominator: million })
    invariant not is_enough(seeds, chance, options, Ratio {
      numerator: too_much,
      denominator: million,
    })

    // The top is tried first, since a plot that's far larger than it needs to be is slow to
    // compare.
    guess = if too_much == million { million - 1 } else { (bought + too_much) / 2 }
    confidence = Ratio { numerator: guess, denominator: million }
    if reaches(seeds, options.plants, hit, confidence) { bought = guess } else { too_much = guess }
  }

  bought
}

// Returns the chance that a seed both meets the target and grows.
fn chance_to_count(chance: Fraction, germination: Ratio) -> Fraction {
  require 0 < germination.numerator <= germination.denominator

  Fraction {
    numerator: chance.numerator.mul(Nat.from_u64(u64(germination.numerator))),
    denominator: chance.denominator.mul(Nat.from_u64(u64(germination.denominator))),
  }
}

fn reaches(seeds: Int, plants: Int, hit: Fraction, confidence: Ratio) -> Bool {
  require seeds >= 0, 1 <= plants <= max_plants, 0 < confidence.numerator < confidence.denominator
  proved require hit.numerator.value() <= hit.denominator.value()

  spec hits = hit.numerator.value()
  spec all = power(hit.denominator.value(), seeds)
  spec good = all - short_trials(seeds, plants, hits, hit.denominator.value() - hits)

  claim result == (good * confidence.denominator >= confidence.numerator * all)

  risk = confidence.denominator - confidence.numerator
  is_shortfall_at_most(seeds, plants, hit, u64(risk), u64(confidence.denominator))
}

// With the default options, the chance of success is 1 - (1 - chance) ^ seeds.
pub proof fn one_plant_takes_one_hit(seeds: Int, chance: Fraction) {
  spec ways = chance.denominator.value()

  claim all_trials(seeds, chance, TrialOptions {}) == power(ways, seeds)
  claim good_trials(seeds, chance, TrialOptions {})
    == power(ways, seeds) - power(ways - chance.numerator.value(), seeds)

  one_plant_is_lost_if_all_miss(seeds, chance.numerator.value(), ways - chance.numerator.value())
}

// A plot that could fail is never called certain, and one that can't succeed gives no hope.
pub proof fn a_plot_promises_no_more_than_it_can_give(
  bought: Int,
  seeds: Int,
  chance: Fraction,
  options: TrialOptions,
) {
  require seeds >= 0, chance.numerator.value() <= chance.denominator.value(), options.are_in_range()
  require is_bought(bought, seeds, chance, options)

  claim 0 <= bought <= 1_000_000
  claim if seeds < options.plants { bought == 0 }
  claim (bought == 1_000_000)
    == (seeds >= options.plants
      and chance.numerator.value() == chance.denominator.value()
      and options.germination.numerator == options.germination.denominator)

  hits = seed_hits(chance, options)
  misses = seed_ways(chance, options) - hits
  shortfall_is_a_chance(seeds, options.plants, hits, misses)
  only_sure_seeds_never_fall_short(seeds, options.plants, hits, misses)
  if seeds < options.plants {
    too_few_seeds_always_fall_short(seeds, options.plants, hits, misses)
  }
}
