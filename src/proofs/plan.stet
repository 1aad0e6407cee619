part of plan

pub proof fn right_answers_agree(
  plan: Plan,
  plot: PlotConfidence,
  offspring: [Offspring],
  target: Target,
  options: TrialOptions,
  confidence: Ratio,
  seeds: Int,
) {
  require plan.is_right(offspring, target, options, confidence)
  require plot.is_right(offspring, target, options, seeds)
  require offspring.size > 0 and is_distribution(offspring, offspring[0].chance.denominator)
  require options.are_in_range(), 0 < confidence.numerator < confidence.denominator
  require 0 <= seeds <= Int.max_value()

  claim if confidence.denominator == 1_000_000 and plot is :millionths(bought) {
    (bought >= confidence.numerator) == (plan is :sow(trial) and seeds >= trial.seeds)
  }

  if confidence.denominator == 1_000_000
      and plot is :millionths(bought)
      and plan is :sow(Trial { chance, .. }) | :too_rare(chance) {
    rounding_loses_no_millionth(bought, seeds, chance, options, confidence)
    more_seeds_never_hurt(seeds, Int.max_value(), chance, options, confidence)
    if plan is :sow(trial) and trial.seeds <= seeds {
      more_seeds_never_hurt(trial.seeds, seeds, chance, options, confidence)
    }
  }
}
