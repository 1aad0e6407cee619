part of shortfall

// The trials in which exactly `found` seeds count.
spec fn trials_with(seeds: Int, found: Int, hits: Int, misses: Int) -> Int {
  short_trials(seeds, found + 1, hits, misses) - short_trials(seeds, found, hits, misses)
}

pub proof fn one_plant_is_lost_if_all_miss(seeds: Int, hits: Int, misses: Int) {
  claim short_trials(seeds, 1, hits, misses) == power(misses, seeds)
}

pub proof fn too_few_seeds_always_fall_short(seeds: Int, plants: Int, hits: Int, misses: Int) {
  require 0 <= seeds < plants

  claim short_trials(seeds, plants, hits, misses) == power(hits + misses, seeds)

  if seeds > 0 {
    too_few_seeds_always_fall_short(seeds - 1, plants - 1, hits, misses)
    too_few_seeds_always_fall_short(seeds - 1, plants, hits, misses)
  }
}

pub proof fn shortfall_is_a_chance(seeds: Int, plants: Int, hits: Int, misses: Int) {
  require hits >= 0, misses >= 0

  claim 0 <= short_trials(seeds, plants, hits, misses) <= power(hits + misses, seeds)

  if seeds > 0 {
    shortfall_is_a_chance(seeds - 1, plants - 1, hits, misses)
    shortfall_is_a_chance(seeds - 1, plants, hits, misses)
  }
}

pub proof fn only_sure_seeds_never_fall_short(seeds: Int, plants: Int, hits: Int, misses: Int) {
  require seeds >= 0, plants >= 1, hits >= 0, misses >= 0, hits + misses > 0

  claim (short_trials(seeds, plants, hits, misses) == 0) == (misses == 0 and seeds >= plants)

  if seeds > 0 {
    if plants > 1 {
      only_sure_seeds_never_fall_short(seeds - 1, plants - 1, hits, misses)
    }

    only_sure_seeds_never_fall_short(seeds - 1, plants, hits, misses)
    shortfall_is_a_chance(seeds - 1, plants - 1, hits, misses)
  }
}

pub proof fn one_more_seed_never_hurts(seeds: Int, plants: Int, hits: Int, misses: Int) {
  require seeds >= 1, hits >= 0, misses >= 0

  claim short_trials(seeds, plants, hits, misses)
    <= (hits + misses) * short_trials(seeds - 1, plants, hits, misses)
}

proof fn last_seed_hits_or_misses(seeds: Int, found: Int, hits: Int, misses: Int) {
  require seeds >= 1, found >= 0

  claim trials_with(seeds, found, hits, misses)
    == hits * trials_with(seeds - 1, found - 1, hits, misses)
      + misses * trials_with(seeds - 1, found, hits, misses)
}

// This is k * C(n, k) = n * C(n - 1, k - 1), which gives each term from the one before it.
proof fn term_follows(seeds: Int, found: Int, hits: Int, misses: Int) {
  require seeds >= 1, found >= 0
  decreases seeds

  claim found * trials_with(seeds, found, hits, misses)
    == seeds * hits * trials_with(seeds - 1, found - 1, hits, misses)

  last_seed_hits_or_misses(seeds, found, hits, misses)
  if seeds > 1 and found > 0 {
    term_follows(seeds - 1, found - 1, hits, misses)
    term_follows(seeds - 1, found, hits, misses)
  }
}

// Says that `total` holds the chance that these seeds fall short of these plants, and `term` the
// chance that it's the last seed that loses the trial.
spec fn are_sums_for(
  seeds: Int,
  plants: Int,
  hits: Int,
  misses: Int,
  term: Bounds,
  total: Bounds,
  scale: Int,
) -> Bool {
  all = power(hits + misses, seeds)
  term.hold(misses * trials_with(seeds - 1, plants - 1, hits, misses), all, scale)
    and total.hold(short_trials(seeds, plants, hits, misses), all, scale)
}

proof fn common_factor_cancels(bounds: Bounds, above: Int, below: Int, factor: Int, scale: Int) {
  require factor > 0

  claim bounds.hold(above * factor, below * factor, scale) == bounds.hold(above, below, scale)
}

proof fn sums_step(
  seeds: Int,
  plants: Int,
  hits: Int,
  misses: Int,
  term: Bounds,
  total: Bounds,
  scale: Int,
  step: Bounds,
  next_term: Bounds,
  next_total: Bounds,
) {
  require seeds >= 1, plants >= 1, hits >= 0, misses >= 0, hits + misses > 0, scale > 0
  require are_sums_for(seeds, plants, hits, misses, term, total, scale)
  require step.low.value() == step.high.value() == hits * seeds
  require next_term.surround_product(term, step, (hits + misses) * plants)
  require next_total.low.value() == total.low.value() + next_term.low.value()
  require next_total.high.value() == total.high.value() + next_term.high.value()

  claim are_sums_for(seeds + 1, plants + 1, hits, misses, next_term, next_total, scale)

  ways = hits + misses
  all = power(ways, seeds)
  lost = misses * trials_with(seeds - 1, plants - 1, hits, misses)
  next_lost = misses * trials_with(seeds, plants, hits, misses)
  short = short_trials(seeds, plants, hits, misses)

  prove lost * (hits * seeds) == next_lost * plants by { term_follows(seeds, plants, hits, misses) }
  prove next_term.hold(next_lost, all * ways, scale) by {
    product_holds(
      term,
      lost,
      all,
      scale,
      step,
      hits * seeds,
      ways * plants,
      ways * plants,
      next_term,
    )
    common_factor_cancels(next_term, next_lost, all * ways, plants, scale)
  }

  // With one more seed and one more plant, a trial is either lost as before, or lost by that seed.
  prove short_trials(seeds + 1, plants + 1, hits, misses) == short * ways + next_lost
  common_factor_cancels(total, short, all, ways, scale)
}
