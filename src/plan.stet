// Decides whether a cross can meet a target, how many seeds to sow for it, and what a plot buys.

part proofs/plan

import big { Nat }
import ./chance { Fraction, Ratio }
import ./offspring { Offspring, is_distribution }
import ./seeds {
  TrialOptions, confidence_bought, is_bought, is_enough, is_fewest, more_seeds_never_hurt,
  rounding_loses_no_millionth, seeds_needed,
}
import ./target { Matcher, Target }

pub data Trial {
  // The chance that one seed meets the target, whether or not it grows.
  chance: Fraction,
  // The fewest seeds to sow that give enough such plants with the chosen confidence.
  seeds: Int,
}

pub type Plan =
  // No offspring of this cross meets the target.
  | impossible
  | sow(Trial)
  // A seed has this chance, which is above zero, but the trial needs more than 2^63 - 1 of them.
  | too_rare(Fraction)

// What a number of seeds buys.
pub type PlotConfidence =
  // No offspring of this cross meets the target.
  | impossible
  // The chance of enough wanted plants, rounded down. It's 1,000,000 only if they're certain.
  | millionths(Int)

// Says that this is the total chance of the offspring that meet the target.
pub spec fn is_chance_of(chance: Fraction, offspring: [Offspring], target: Target) -> Bool {
  chance.numerator.value() == weight_meeting(offspring, target)
    and every kind in offspring { kind.chance.denominator == chance.denominator }
}

spec fn weight_meeting(offspring: [Offspring], target: Target) -> Int {
  offspring.sum(kind => if target.wants(kind.plant) { kind.chance.numerator.value() } else { 0 })
}

pub spec fn Plan.is_right(
  self,
  offspring: [Offspring],
  target: Target,
  options: TrialOptions,
  confidence: Ratio,
) -> Bool {
  is_possible = any kind in offspring { target.wants(kind.plant) }
  match self {
    :impossible => not is_possible
    :sow(trial) => is_possible
      and is_chance_of(trial.chance, offspring, target)
      and is_fewest(trial.seeds, trial.chance, options, confidence)
    :too_rare(chance) => is_possible
      and is_chance_of(chance, offspring, target)
      and not is_enough(Int.max_value(), chance, options, confidence)
  }
}

pub fn plan_trial(
  offspring: [Offspring],
  denominator: Nat,
  target: Target,
  options: TrialOptions,
  confidence: Ratio,
) -> Plan {
  require 0 < confidence.numerator < confidence.denominator
  proved require is_distribution(offspring, denominator) and denominator.value() > 0
  proved require options.are_in_range()

  claim result.is_right(offspring, target, options, confidence)

  chance = chance_of(offspring, denominator, target) else return :impossible
  seeds = seeds_needed(chance, options, confidence) else return :too_rare(chance)
  :sow(Trial { chance, seeds })
}

pub spec fn PlotConfidence.is_right(
  self,
  offspring: [Offspring],
  target: Target,
  options: TrialOptions,
  seeds: Int,
) -> Bool {
  is_possible = any kind in offspring { target.wants(kind.plant) }
  match self {
    :impossible => not is_possible
    :millionths(bought) => is_possible and any chance: Fraction {
      is_chance_of(chance, offspring, target) and is_bought(bought, seeds, chance, options)
    }
  }
}

pub fn judge_plot(
  offspring: [Offspring],
  denominator: Nat,
  target: Target,
  options: TrialOptions,
  seeds: Int,
) -> PlotConfidence {
  require seeds >= 0
  proved require is_distribution(offspring, denominator) and denominator.value() > 0
  proved require options.are_in_range()

  claim result.is_right(offspring, target, options, seeds)

  chance = chance_of(offspring, denominator, target) else return :impossible
  :millionths(confidence_bought(seeds, chance, options))
}

// Returns the chance that a seed meets the target, or none if no seed can.
fn chance_of(offspring: [Offspring], denominator: Nat, target: Target) -> Fraction? {
  proved require is_distribution(offspring, denominator) and denominator.value() > 0

  claim (result is not none) == any kind in offspring { target.wants(kind.plant) }
  claim if result is some(chance) {
    is_chance_of(chance, offspring, target)
      and chance.numerator.value() <= chance.denominator.value()
  }

  var numerator = Nat.zero(), matcher = Matcher.new(target)
  for at, kind in offspring {
    invariant numerator.value() == weight_meeting(offspring[..at], target)

    if matcher.accepts(kind.plant) { numerator = numerator.add(kind.chance.numerator) }
  }

  if numerator.is_zero() { none } else { Fraction { numerator, denominator } }
}
