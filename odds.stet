// Predicts the offspring of a plant cross, and how many seeds a trial needs.

// A panic would end the planning program.
must only panic explicitly

import big { Nat }
import ./src/chance { Ratio }
import ./src/crop { Crop }
import ./src/inheritance { all_seeds, can_occur, is_share_of }
import ./src/input { Problem, as_text, refuse }
import ./src/offspring {
  Offspring, either_parent_can_be_the_mother, is_child_of, is_distribution, is_outcome_of,
  list_offspring, right_chances_give_the_outcome,
}
import ./src/phenotypes {
  Phenotype, adds_up_to_one, are_phenotypes_of, is_grouping_of, list_phenotypes,
}
import ./src/plan { Plan, PlotConfidence, Trial, judge_plot, plan_trial, right_answers_agree }
import ./src/plant { Plant, check_fits, is_plant_of }
import ./src/proofs/showing { phenotypes_follow_the_seeds, plan_follows_the_seeds }
import ./src/seeds { TrialOptions }
import ./src/target { Target }

// All that a cross can give. It has its own copy of the crop.
pub type Progeny { crop: Crop, kinds: List<Offspring>, denominator: Nat }
  claim is_distribution(@kinds, @denominator) and @denominator.value() > 0
  claim every kind in @kinds { is_plant_of(kind.plant, @crop.genes) }

// Crosses two plants. To self a plant, pass it twice. A plant from another gene list is refused.
export fn Progeny.of(crop: Crop, first: Plant, second: Plant) -> Progeny fails Problem {
  claim terminates
  claim succeeds == (is_plant_of(first, crop.genes) and is_plant_of(second, crop.genes))
  claim if succeeds {
    every kind in result.offspring() { is_child_of(kind.plant, first, second) }
  }

  claim if succeeds {
    is_outcome_of(result.offspring(), all_seeds(crop.genes, first, second), crop.genes)
  }

  claim if succeeds { identical(result.crop, crop) }

  check_fits(first, crop.genes, crop.fingerprint)
  check_fits(second, crop.genes, crop.fingerprint)

  // Putting the parents in a fixed order rules out any effect of swapping them.
  (mother, father) = if second < first { (second, first) } else { (first, second) }
  (kinds, denominator) = list_offspring(crop.genes, mother, father)
  proof either_parent_can_be_the_mother(kinds, crop.genes, first, second)
  proof right_chances_give_the_outcome(
    kinds,
    denominator,
    all_seeds(crop.genes, first, second),
    crop.genes,
  )
  Progeny { crop, kinds, denominator }
}

pub proof fn swapping_the_parents_changes_nothing(crop: Crop, first: Plant, second: Plant) {
  require is_plant_of(first, crop.genes), is_plant_of(second, crop.genes)

  claim identical(Progeny.of(crop, first, second), Progeny.of(crop, second, first))
}

// Returns each kind of offspring that can occur. Any of them can be a parent in the next cross.
export fn Progeny.offspring(self) -> [Offspring] {
  claim result.size > 0 and is_distribution(result, result[0].chance.denominator)

  @kinds
}

// Returns each combination of traits that can occur, with the likeliest first.
export fn Progeny.phenotypes(self) -> List<Phenotype> {
  claim never panics
  claim terminates
  claim result.size > 0 and adds_up_to_one(result, result[0].chance.denominator)
  claim is_grouping_of(result, @offspring(), @crop.traits)

  list_phenotypes(@crop.traits, @kinds, @denominator)
}

// Plans a trial that finds at least one plant with all the wanted traits and genes, such as
// "flower=purple Pollen=L/_", from seeds that all grow. The confidence has to be above 0 and
// below 1.
export fn Progeny.plan(self, wanted: [u8], confidence: Ratio) -> Plan fails Problem {
  claim if @read_target(wanted) fails _ { fails }
  claim if @read_target(wanted) returns target {
    if 0 < confidence.numerator < confidence.denominator {
      succeeds and result.is_right(@offspring(), target, TrialOptions {}, confidence)
    } else {
      fails
    }
  }

  @plan_with(wanted, TrialOptions {}, confidence)
}

// Plans a trial as `plan` does, but for any number of plants and any germination rate.
export fn Progeny.plan_with(self, wanted: [u8], options: TrialOptions, confidence: Ratio) -> Plan
    fails Problem {
  claim if @read_target(wanted) fails _ { fails }
  claim if @read_target(wanted) returns target {
    if options.are_in_range() and 0 < confidence.numerator < confidence.denominator {
      succeeds and result.is_right(@offspring(), target, options, confidence)
    } else {
      fails
    }
  }

  target = @read_target(wanted)
  options.check()

  // No number of seeds gives certainty.
  if not 0 < confidence.numerator < confidence.denominator {
    refuse("the confidence has to be above 0 and below 1")
  }

  plan_trial(@kinds, @denominator, target, options, confidence)
}

// Returns the confidence that sowing this many seeds gives enough wanted plants.
export fn Progeny.plot_confidence(
  self,
  wanted: [u8],
  options: TrialOptions,
  seeds: Int,
) -> PlotConfidence fails Problem {
  claim if @read_target(wanted) fails _ { fails }
  claim if @read_target(wanted) returns target {
    if options.are_in_range() and seeds >= 0 {
      succeeds and result.is_right(@offspring(), target, options, seeds)
    } else {
      fails
    }
  }

  target = @read_target(wanted)
  options.check()
  if seeds < 0 { refuse("the seeds sown can't be fewer than 0") }

  judge_plot(@kinds, @denominator, target, options, seeds)
}

fn Progeny.read_target(self, wanted: [u8]) -> Target {
  Target.parse(@crop.genes, @crop.traits, as_text(wanted))
}

// A target is impossible exactly when no seed of these parents can meet it. Otherwise the plan has
// the chance that a seed does.
pub proof fn a_plan_follows_the_parents(
  crop: Crop,
  first: Plant,
  second: Plant,
  wanted: Str,
  options: TrialOptions,
  confidence: Ratio,
  progeny: Progeny,
  target: Target,
  plan: Plan,
) {
  require Progeny.of(crop, first, second) returns crossed and identical(crossed, progeny)
  require progeny.read_target(wanted) returns parsed and identical(parsed, target)
  require progeny.plan_with(wanted, options, confidence) returns planned
    and identical(planned, plan)

  spec seeds = all_seeds(crop.genes, first, second)

  claim target.is_written_as(wanted, crop.genes, crop.traits)
  claim (plan is :impossible) == not can_occur(seeds, plant => target.wants(plant))
  claim if plan is :sow(Trial { chance, .. }) | :too_rare(chance) {
    is_share_of(chance, seeds, plant => target.wants(plant))
  }

  plan_follows_the_seeds(plan, target, options, confidence, progeny.offspring(), seeds, crop.genes)
}

pub proof fn options_change_no_chance(
  progeny: Progeny,
  wanted: [u8],
  options: TrialOptions,
  other_options: TrialOptions,
  confidence: Ratio,
  plan: Plan,
  other: Plan,
) {
  require progeny.plan_with(wanted, options, confidence) returns first and identical(first, plan)
  require progeny.plan_with(wanted, other_options, confidence) returns second
    and identical(second, other)

  claim (plan is :impossible) == (other is :impossible)
  claim if plan is :sow(Trial { chance, .. }) | :too_rare(chance) {
    other is :sow(Trial { chance: same, .. }) | :too_rare(same)
      and chance.numerator.value() == same.numerator.value()
      and chance.denominator == same.denominator
  }
}

// Seeds buy a confidence of whole millionths exactly when they're at least as many as its plan has.
pub proof fn a_plot_agrees_with_the_plan(
  progeny: Progeny,
  wanted: [u8],
  options: TrialOptions,
  confidence: Ratio,
  seeds: Int,
  plan: Plan,
  plot: PlotConfidence,
) {
  require progeny.plan_with(wanted, options, confidence) returns planned
    and identical(planned, plan)
  require progeny.plot_confidence(wanted, options, seeds) returns judged and identical(judged, plot)

  claim (plot is :impossible) == (plan is :impossible)
  claim if confidence.denominator == 1_000_000 and plot is :millionths(bought) {
    (bought >= confidence.numerator) == (plan is :sow(trial) and seeds >= trial.seeds)
  }

  if progeny.read_target(wanted) returns target {
    right_answers_agree(plan, plot, progeny.offspring(), target, options, confidence, seeds)
  }
}

// Whatever a seed of these parents can show is listed, with the chance that a seed shows it.
pub proof fn phenotypes_follow_the_parents(
  crop: Crop,
  first: Plant,
  second: Plant,
  progeny: Progeny,
) {
  require Progeny.of(crop, first, second) returns crossed and identical(crossed, progeny)

  spec seeds = all_seeds(crop.genes, first, second)

  claim if progeny.phenotypes() returns listed { are_phenotypes_of(listed, seeds, crop.traits) }

  if progeny.phenotypes() returns listed {
    phenotypes_follow_the_seeds(
      listed,
      crop.traits,
      progeny.offspring(),
      progeny.denominator,
      seeds,
      crop.genes,
    )
  }
}
