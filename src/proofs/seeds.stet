part of seeds

pub proof fn rounding_loses_no_millionth(
  bought: Int,
  seeds: Int,
  chance: Fraction,
  options: TrialOptions,
  confidence: Ratio,
) {
  require is_bought(bought, seeds, chance, options), confidence.denominator == million

  claim is_enough(seeds, chance, options, confidence) == (confidence.numerator <= bought)
}

pub proof fn more_seeds_never_hurt(
  fewer: Int,
  more: Int,
  chance: Fraction,
  options: TrialOptions,
  confidence: Ratio,
) {
  require 0 <= fewer <= more, 0 < confidence.numerator < confidence.denominator
  require chance.numerator.value() <= chance.denominator.value(), options.are_in_range()
  decreases more

  claim if is_enough(fewer, chance, options, confidence) {
    is_enough(more, chance, options, confidence)
  }

  if fewer < more {
    more_seeds_never_hurt(fewer, more - 1, chance, options, confidence)

    (hits, ways) = (seed_hits(chance, options), seed_ways(chance, options))
    prove good_trials(more, chance, options) >= ways * good_trials(more - 1, chance, options) by {
      one_more_seed_never_hurts(more, options.plants, hits, ways - hits)
    }

    prove all_trials(more, chance, options) == ways * all_trials(more - 1, chance, options)
  }
}
