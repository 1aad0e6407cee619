// The chance that a trial falls short, because fewer of its seeds count than the plants it needs.

part proofs/shortfall

import big { Nat, power }
import ./chance { Fraction }
import ./division { divide }
import ./powers { Bounds, is_at_most, is_power_at_most, power_bounds, product_holds }

// The most wanted plants that a trial can ask for.
export const max_plants = 1000

// Each seed counts in `hits` ways, and doesn't in `misses` ways. This is how many of the
// (hits + misses) ^ seeds trials fall short.
pub spec fn short_trials(seeds: Int, plants: Int, hits: Int, misses: Int) -> Int {
  if plants <= 0 { return 0 }
  if seeds <= 0 { return 1 }
  hits * short_trials(seeds - 1, plants - 1, hits, misses)
    + misses * short_trials(seeds - 1, plants, hits, misses)
}

// Returns true if the chance of falling short is at most limit / out_of, where `hit` is the chance
// that one seed counts.
pub fn is_shortfall_at_most(
  seeds: Int,
  plants: Int,
  hit: Fraction,
  limit: u64,
  out_of: u64,
) -> Bool {
  require seeds >= 0, 1 <= plants <= max_plants, out_of > 0
  proved require hit.numerator.value() <= hit.denominator.value()

  spec hits = hit.numerator.value()
  spec ways = hit.denominator.value()

  claim result
    == (short_trials(seeds, plants, hits, ways - hits) * out_of <= limit * power(ways, seeds))

  if seeds < plants {
    proof too_few_seeds_always_fall_short(seeds, plants, hits, ways - hits)
    return out_of <= limit
  }

  misses = hit.denominator.checked_sub(hit.numerator) else panic("a chance is at most one")
  miss = Fraction { numerator: misses, denominator: hit.denominator }

  // One plant falls short only if every seed misses, so its chance is a plain power. This route is
  // only for speed. The loop below gives the same answers, but takes about 1.5 times as long for a
  // plan, and several times as long for a small plot.
  if plants == 1 {
    proof one_plant_is_lost_if_all_miss(seeds, hits, ways - hits)
    return is_power_at_most(miss, seeds, limit, out_of)
  }

  // Near a plan's answer, the sum's first term is about e ^ -plants at the least, so this many bits
  // are usually enough.
  var scale = Nat.from_u64(1).shl(128 + 2 * plants)
  loop {
    bounds = shortfall_bounds(seeds, plants, hit, miss, scale)

    if is_at_most(bounds.high, scale, limit, out_of) { return true }
    if not is_at_most(bounds.low, scale, limit, out_of) { return false }

    // Even a large trial can tie: 1,999 seeds at 1/2 give 1,000 plants exactly half the time.
    // That's settled once the scale is a multiple of this denominator ^ seeds, as nothing is then
    // rounded.
    lowest_denominator = divide(hit.denominator, hit.numerator.gcd(hit.denominator))
    if lowest_denominator.is_zero() { panic("a denominator is not zero") }
    scale = scale.mul(scale).mul(lowest_denominator)
  }
}

// A trial is lost as soon as `fatal` of its seeds have missed. Each term is the chance that this
// happens with exactly `found` hits, which is C(fatal - 1 + found, found) * miss^fatal * hit^found.
fn shortfall_bounds(seeds: Int, plants: Int, hit: Fraction, miss: Fraction, scale: Nat) -> Bounds {
  require 1 <= plants <= seeds
  proved require hit.numerator.value() + miss.numerator.value() == hit.denominator.value()
  proved require miss.denominator.value() == hit.denominator.value(), scale.value() > 0

  spec hits = hit.numerator.value()
  spec misses = miss.numerator.value()

  claim result.hold(
    short_trials(seeds, plants, hits, misses),
    power(hits + misses, seeds),
    scale.value(),
  )

  fatal = seeds - plants + 1
  var term = power_bounds(miss, fatal, scale)
  var total = copy term
  proof one_plant_is_lost_if_all_miss(fatal, hits, misses)
  for found in 1..plants {
    invariant are_sums_for(fatal - 1 + found, found, hits, misses, term, total, scale.value())

    sown = fatal - 1 + found
    above = hit.numerator.mul(Nat.from_u64(u64(sown)))
    step = Bounds { low: above, high: above }
    next_term = term.times(step, hit.denominator.mul(Nat.from_u64(u64(found))))
    next_total = Bounds { low: total.low.add(next_term.low), high: total.high.add(next_term.high) }
    proof sums_step(
      sown,
      found,
      hits,
      misses,
      term,
      total,
      scale.value(),
      step,
      next_term,
      next_total,
    )
    term = next_term
    total = next_total
  }

  total
}
