// Shows that a list with the right weights has every kind, whichever parent is the mother.

part of offspring

proof fn either_gamete_can_be_the_egg(plant: Plant, one: Gamete, other: Gamete, genes: [Gene]) {
  claim is_same_kind(joined(one, other), plant, genes)
    == is_same_kind(joined(other, one), plant, genes)
}

proof fn kind_weight_is_symmetric(plant: Plant, genes: [Gene], first: Plant, second: Plant) {
  claim kind_weight(plant, all_seeds(genes, first, second), genes)
    == kind_weight(plant, all_seeds(genes, second, first), genes)

  choices = all_sides(genes.size)
  prove every one in choices {
    every other in choices {
      share(plant, seed_on(one, other, genes, first, second), genes)
        == share(plant, seed_on(other, one, genes, second, first), genes)
    }
  } by {
    either_gamete_can_be_the_egg(plant, gamete_on(one, first), gamete_on(other, second), genes)
  }

  kind_weight_by_eggs(plant, choices, genes, first, second)
  kind_weight_by_eggs(plant, choices, genes, second, first)
  sum_by_rows_or_columns(
    choices,
    choices,
    (one, other) => share(plant, seed_on(one, other, genes, first, second), genes),
    one => weight_from_sides(plant, one, genes, first, second),
    other => weight_from_sides(plant, other, genes, second, first),
  )
}

pub proof fn either_parent_can_be_the_mother(
  offspring: [Offspring],
  genes: [Gene],
  first: Plant,
  second: Plant,
) {
  claim has_chances_of(offspring, all_seeds(genes, first, second), genes)
    == has_chances_of(offspring, all_seeds(genes, second, first), genes)

  prove every plant: Plant {
    kind_weight(plant, all_seeds(genes, first, second), genes)
      == kind_weight(plant, all_seeds(genes, second, first), genes)
  } by {
    kind_weight_is_symmetric(plant, genes, first, second)
  }
}

// Says that the list sorts the seeds into kinds. Unlike `is_outcome_of`, it ignores denominators.
pub spec fn is_sorting_of(offspring: [Offspring], seeds: [Seed], genes: [Gene]) -> Bool {
  (every kind in offspring {
    kind.chance.numerator.value() == kind_weight(kind.plant, seeds, genes)
  })
    and every seed in seeds {
      seed.weight == 0 or offspring.count(kind => is_same_kind(kind.plant, seed.plant, genes)) == 1
    }
}

// Whatever depends only on a plant's kind has the same weight in the list as among the seeds.
pub proof fn kinds_stand_for_seeds(
  offspring: [Offspring],
  seeds: [Seed],
  genes: [Gene],
  counts: fn(Plant) -> Bool,
) {
  require is_sorting_of(offspring, seeds, genes)
  require every kind in offspring {
    every seed in seeds {
      if is_same_kind(kind.plant, seed.plant, genes) { counts(kind.plant) == counts(seed.plant) }
    }
  }

  claim offspring.sum(kind => if counts(kind.plant) { kind.chance.numerator.value() } else { 0 })
    == seeds.sum(seed => if counts(seed.plant) { seed.weight } else { 0 })

  prove every kind in offspring {
    every seed in seeds {
      is_same_kind(kind.plant, seed.plant, genes) == is_same_kind(seed.plant, kind.plant, genes)
    }
  }

  regroup(
    offspring,
    kind => kind.chance.numerator.value(),
    kind => if counts(kind.plant) { 1 } else { 0 },
    seeds,
    seed => seed.weight,
    seed => if counts(seed.plant) { 1 } else { 0 },
    (kind, seed) => is_same_kind(kind.plant, seed.plant, genes),
  )
}

pub proof fn right_chances_give_the_outcome(
  offspring: [Offspring],
  denominator: Nat,
  seeds: [Seed],
  genes: [Gene],
) {
  require is_distribution(offspring, denominator)
  require has_chances_of(offspring, seeds, genes), has_each_kind_once(offspring, genes)
  require every kind in offspring { kind.plant.pairs.size == genes.size }
  require every seed in seeds { seed.weight >= 0 and seed.plant.pairs.size == genes.size }

  claim is_outcome_of(offspring, seeds, genes)

  // No kind can be left out, since each seed gives its own kind some weight in the list.
  prove every seed in seeds { listed_weight(seed.plant, offspring, genes) >= seed.weight } by {
    prove is_same_kind(seed.plant, seed.plant, genes)
    prove kind_weight(seed.plant, seeds, genes) >= seed.weight
  }

  kinds_stand_for_seeds(offspring, seeds, genes, _ => true)
}
