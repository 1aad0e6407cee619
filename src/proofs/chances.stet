// Shows that pairing up tallied gametes gives the same weights as following every seed.

part of offspring

type WeightedGamete = MapEntry<Gamete, Nat>

spec fn has_only_children(
  tally: Map<Plant, Nat>,
  genes: [Gene],
  mother: Plant,
  father: Plant,
) -> Bool {
  every child, weight in tally {
    is_child_of(child, mother, father) and is_standard(child.pairs, genes) and weight.value() > 0
  }
}

spec fn tallied_weight(plant: Plant, tally: Map<Plant, Nat>, genes: [Gene]) -> Int {
  tally.entry_list()
    .sum(entry => if is_same_kind(entry.key, plant, genes) { entry.value.value() } else { 0 })
}

// This is 1 if the two gametes give the plant's kind, and otherwise 0.
spec fn gives(plant: Plant, egg: Gamete, pollen: Gamete, genes: [Gene]) -> Int {
  if is_same_kind(joined(egg, pollen), plant, genes) { 1 } else { 0 }
}

spec fn weight_from_egg(plant: Plant, egg: Gamete, pollen: [WeightedGamete], genes: [Gene]) -> Int {
  pollen.sum(grain => grain.value.value() * gives(plant, egg, grain.key, genes))
}

spec fn weight_from_eggs(
  plant: Plant,
  eggs: [WeightedGamete],
  pollen: [WeightedGamete],
  genes: [Gene],
) -> Int {
  eggs.sum(egg => egg.value.value() * weight_from_egg(plant, egg.key, pollen, genes))
}

// Says that each gamete that the parent can make is listed once, with its weight.
spec fn are_gametes_of(listed: [WeightedGamete], genes: [Gene], parent: Plant) -> Bool {
  (every entry in listed {
    entry.value.value() == gamete_weight(entry.key, genes, parent)
  })
    and every sides in all_sides(genes.size) {
      sides_weight(sides, genes) == 0
        or listed.count(entry => gamete_on(sides, parent) == entry.key) == 1
    }
}

proof fn tally_lists_gametes(tally: Map<Gamete, Nat>, genes: [Gene], parent: Plant) {
  require every gamete: Gamete {
    weight_in(tally, gamete) == gamete_weight(gamete, genes, parent)
  }

  claim are_gametes_of(tally.entry_list(), genes, parent)

  prove every sides in all_sides(genes.size) {
    sides_weight(sides, genes) == 0
      or tally.entry_list().count(entry => gamete_on(sides, parent) == entry.key) == 1
  } by {
    prove gamete_weight(gamete_on(sides, parent), genes, parent) >= sides_weight(sides, genes)
  }
}

proof fn gametes_stand_for_sides(
  listed: [WeightedGamete],
  genes: [Gene],
  parent: Plant,
  f: fn(Gamete) -> Int,
) {
  require are_gametes_of(listed, genes, parent)

  claim listed.sum(entry => entry.value.value() * f(entry.key))
    == all_sides(genes.size).sum(sides => sides_weight(sides, genes) * f(gamete_on(sides, parent)))

  regroup(
    listed,
    entry => entry.value.value(),
    entry => f(entry.key),
    all_sides(genes.size),
    sides => sides_weight(sides, genes),
    sides => f(gamete_on(sides, parent)),
    (entry, sides) => gamete_on(sides, parent) == entry.key,
  )
}

spec fn share(plant: Plant, seed: Seed, genes: [Gene]) -> Int {
  if is_same_kind(seed.plant, plant, genes) { seed.weight } else { 0 }
}

// The part of a kind's weight that comes from one of the mother's choices of sides.
spec fn weight_from_sides(
  plant: Plant,
  egg: [Bool],
  genes: [Gene],
  mother: Plant,
  father: Plant,
) -> Int {
  all_sides(genes.size)
    .sum(pollen => share(plant, seed_on(egg, pollen, genes, mother, father), genes))
}

proof fn kind_weight_by_eggs(
  plant: Plant,
  eggs: [List<Bool>],
  genes: [Gene],
  mother: Plant,
  father: Plant,
) {
  decreases eggs.size

  claim kind_weight(plant, eggs.flat_map(egg => seeds_from(egg, genes, mother, father)), genes)
    == eggs.sum(egg => weight_from_sides(plant, egg, genes, mother, father))

  if eggs.last() is some(last) {
    kind_weight_by_eggs(plant, eggs[..eggs.size - 1], genes, mother, father)
    prove kind_weight(plant, seeds_from(last, genes, mother, father), genes)
      == weight_from_sides(plant, last, genes, mother, father)
  }
}

proof fn pollen_stands_for_seeds(
  plant: Plant,
  egg: [Bool],
  pollen: [WeightedGamete],
  genes: [Gene],
  mother: Plant,
  father: Plant,
) {
  require are_gametes_of(pollen, genes, father)

  claim sides_weight(egg, genes) * weight_from_egg(plant, gamete_on(egg, mother), pollen, genes)
    == weight_from_sides(plant, egg, genes, mother, father)

  gamete = gamete_on(egg, mother)
  gametes_stand_for_sides(pollen, genes, father, grain => gives(plant, gamete, grain, genes))
  sum_scaled(
    all_sides(genes.size),
    sides_weight(egg, genes),
    sides => sides_weight(sides, genes) * gives(plant, gamete, gamete_on(sides, father), genes),
    sides => share(plant, seed_on(egg, sides, genes, mother, father), genes),
  )
}

proof fn gametes_stand_for_seeds(
  plant: Plant,
  eggs: [WeightedGamete],
  pollen: [WeightedGamete],
  genes: [Gene],
  mother: Plant,
  father: Plant,
) {
  require are_gametes_of(eggs, genes, mother), are_gametes_of(pollen, genes, father)

  claim weight_from_eggs(plant, eggs, pollen, genes)
    == kind_weight(plant, all_seeds(genes, mother, father), genes)

  gametes_stand_for_sides(eggs, genes, mother, egg => weight_from_egg(plant, egg, pollen, genes))
  prove every egg in all_sides(genes.size) {
    sides_weight(egg, genes) * weight_from_egg(plant, gamete_on(egg, mother), pollen, genes)
      == weight_from_sides(plant, egg, genes, mother, father)
  } by {
    pollen_stands_for_seeds(plant, egg, pollen, genes, mother, father)
  }

  kind_weight_by_eggs(plant, all_sides(genes.size), genes, mother, father)
}
