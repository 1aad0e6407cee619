// Carries what's proved about the listed offspring's traits over to all of a cross's seeds.

import big { Nat }
import ../chance { Ratio }
import ../conditions { Condition }
import ../gene_map { Gene }
import ../inheritance { Seed, can_occur, is_same_kind, is_share_of }
import ../masking { appearance, applies, meets, shown_value }
import ../offspring { Offspring, is_distribution, is_outcome_of, kinds_stand_for_seeds }
import ../phenotypes { Phenotype, adds_up_to_one, are_phenotypes_of, is_grouping_of }
import ../plan { Plan, Trial }
import ../plant { Plant }
import ../seeds { TrialOptions }
import ../target { Target }
import ../traits { Rule, Trait }

proof fn a_kind_shows_one_value(one: Plant, other: Plant, genes: [Gene]) {
  require is_same_kind(one, other, genes)

  claim every about: Trait { shown_value(about, one) == shown_value(about, other) }
  claim every condition: Condition { meets(one, condition) == meets(other, condition) }

  prove every rule: Rule { applies(rule, one) == applies(rule, other) }
}

pub proof fn plan_follows_the_seeds(
  plan: Plan,
  target: Target,
  options: TrialOptions,
  confidence: Ratio,
  offspring: [Offspring],
  seeds: [Seed],
  genes: [Gene],
) {
  require plan.is_right(offspring, target, options, confidence),
    is_outcome_of(offspring, seeds, genes)
  require every kind in offspring { kind.chance.numerator.value() > 0 }
  require every seed in seeds { seed.weight >= 0 }

  claim (plan is :impossible) == not can_occur(seeds, plant => target.wants(plant))
  claim if plan is :sow(Trial { chance, .. }) | :too_rare(chance) {
    is_share_of(chance, seeds, plant => target.wants(plant))
  }

  prove every kind in offspring {
    every seed in seeds {
      if is_same_kind(kind.plant, seed.plant, genes) {
        target.wants(kind.plant) == target.wants(seed.plant)
      }
    }
  } by {
    a_kind_shows_one_value(kind.plant, seed.plant, genes)
  }

  kinds_stand_for_seeds(offspring, seeds, genes, plant => target.wants(plant))
}

pub proof fn phenotypes_follow_the_seeds(
  phenotypes: [Phenotype],
  traits: [Trait],
  offspring: [Offspring],
  denominator: Nat,
  seeds: [Seed],
  genes: [Gene],
) {
  require is_grouping_of(phenotypes, offspring, traits), is_outcome_of(offspring, seeds, genes)
  require adds_up_to_one(phenotypes, denominator),
    is_distribution(offspring, denominator),
    offspring.size > 0

  claim are_phenotypes_of(phenotypes, seeds, traits)

  prove every kind in offspring {
    every seed in seeds {
      if is_same_kind(kind.plant, seed.plant, genes) {
        appearance(traits, kind.plant) == appearance(traits, seed.plant)
      }
    }
  } by {
    a_kind_shows_one_value(kind.plant, seed.plant, genes)
  }

  prove every shown in phenotypes {
    is_share_of(shown.chance, seeds, plant => appearance(traits, plant) == shown.traits.bytes)
  } by {
    kinds_stand_for_seeds(
      offspring,
      seeds,
      genes,
      plant => appearance(traits, plant) == shown.traits.bytes,
    )
  }
}
