// The kinds of offspring that two plants have.

part proofs/kinds, proofs/chances, proofs/outcome

import big { Nat }
import ./chance { Fraction }
import ./gametes { Gamete, comes_from, gamete_denominator, gametes, whole }
import ./gene_map { Fingerprint, Gene, starts_unlinked }
import ./inheritance {
  Seed, all_seeds, all_sides, chromosome, gamete_on, gamete_weight, is_same_kind, is_turned, joined,
  kind_weight, seed_on, seeds_from, sides_weight,
}
import ./plant { Pair, Plant }
import ./sums { regroup }
import ./tally { add_weight, total_weight, weight_in }

// One kind of offspring, and the chance that a seed is of that kind.
pub data Offspring { plant: Plant, chance: Fraction }

// Says that the child has its parents' gene list, and one version of each gene from each parent.
pub spec fn is_child_of(child: Plant, first: Plant, second: Plant) -> Bool {
  child.fingerprint == first.fingerprint == second.fingerprint
    and child.pairs.size == first.pairs.size == second.pairs.size
    and every at, pair in child.pairs {
      (carries(first.pairs[at], pair.left) and carries(second.pairs[at], pair.right))
        or (carries(second.pairs[at], pair.left) and carries(first.pairs[at], pair.right))
    }
}

// This isn't `Pair.has`, so that a slip in that code can't change the claims too.
spec fn carries(pair: Pair, version: Int) -> Bool { version == pair.left or version == pair.right }

// Says that the chances are above zero, share this denominator, and add up to one.
pub spec fn is_distribution(offspring: [Offspring], denominator: Nat) -> Bool {
  offspring.sum(kind => kind.chance.numerator.value()) == denominator.value()
    and every kind in offspring {
      kind.chance.denominator == denominator and kind.chance.numerator.value() > 0
    }
}

// Says that every seed that can occur is of exactly one listed kind, however rare it is, and that a
// kind's chance is its seeds' share of all the seeds.
pub spec fn is_outcome_of(offspring: [Offspring], seeds: [Seed], genes: [Gene]) -> Bool {
  is_complete = every seed in seeds {
    seed.weight == 0 or offspring.count(kind => is_same_kind(kind.plant, seed.plant, genes)) == 1
  }

  is_complete and every kind in offspring {
    kind.chance.numerator.value() == kind_weight(kind.plant, seeds, genes)
      and kind.chance.denominator.value() == seeds.sum(seed => seed.weight)
  }
}

// Says that any plant at all has the same chance in the list as it has among the seeds.
pub spec fn has_chances_of(offspring: [Offspring], seeds: [Seed], genes: [Gene]) -> Bool {
  every plant: Plant {
    listed_weight(plant, offspring, genes) == kind_weight(plant, seeds, genes)
  }
}

spec fn listed_weight(plant: Plant, offspring: [Offspring], genes: [Gene]) -> Int {
  offspring.sum(kind => if is_same_kind(kind.plant, plant, genes) {
    kind.chance.numerator.value()
  } else {
    0
  })
}

pub spec fn has_each_kind_once(offspring: [Offspring], genes: [Gene]) -> Bool {
  every plant: Plant {
    offspring.count(kind => is_same_kind(kind.plant, plant, genes)) <= 1
  }
}

// Returns each kind of offspring once, sorted by plant, and the denominator that their chances
// share.
pub fn list_offspring(genes: [Gene], mother: Plant, father: Plant) -> (List<Offspring>, Nat) {
  require mother.pairs.size == genes.size, father.pairs.size == genes.size
  proved require starts_unlinked(genes), mother.fingerprint == father.fingerprint

  claim is_distribution(result.0, result.1) and result.1.value() > 0
  claim every kind in result.0 { is_child_of(kind.plant, mother, father) }
  claim has_each_kind_once(result.0, genes)
  claim has_chances_of(result.0, all_seeds(genes, mother, father), genes)

  one_parent = gamete_denominator(genes)
  denominator = one_parent.mul(one_parent)
  tally = tally_children(genes, mother, father)
  var offspring = tally.map((plant, numerator) => {
    Offspring { plant, chance: Fraction { numerator, denominator } }
  })

  prove offspring.sum(kind => kind.chance.numerator.value()) == denominator.value()
  prove every plant: Plant {
    listed_weight(plant, offspring, genes) == tallied_weight(plant, tally, genes)
  }

  offspring.sort_with((one, other) => one.plant < other.plant)
  proof standard_kinds_differ(offspring, genes, mother.fingerprint)
  (offspring, denominator)
}

fn tally_children(genes: [Gene], mother: Plant, father: Plant) -> Map<Plant, Nat> {
  require mother.pairs.size == genes.size, father.pairs.size == genes.size
  proved require starts_unlinked(genes), mother.fingerprint == father.fingerprint

  claim total_weight(result) == whole(genes) * whole(genes)
  claim every plant: Plant {
    tallied_weight(plant, result, genes)
      == kind_weight(plant, all_seeds(genes, mother, father), genes)
  }

  claim has_only_children(result, genes, mother, father)

  eggs = gametes(genes, mother).entry_list()
  pollen = gametes(genes, father).entry_list()
  prove are_gametes_of(eggs, genes, mother) by {
    tally_lists_gametes(gametes(genes, mother), genes, mother)
  }

  prove are_gametes_of(pollen, genes, father) by {
    tally_lists_gametes(gametes(genes, father), genes, father)
  }

  var tally = Map<Plant, Nat>()
  for i, egg in eggs {
    invariant total_weight(tally) == eggs[..i].sum(done => done.value.value()) * whole(genes)
    invariant every plant: Plant {
      tallied_weight(plant, tally, genes) == weight_from_eggs(plant, eggs[..i], pollen, genes)
    }

    invariant has_only_children(tally, genes, mother, father)

    spec before = tally
    for j, grain in pollen {
      invariant total_weight(tally)
        == total_weight(before) + egg.value.value() * pollen[..j].sum(done => done.value.value())
      invariant every plant: Plant {
        tallied_weight(plant, tally, genes)
          == tallied_weight(plant, before, genes)
            + egg.value.value() * weight_from_egg(plant, egg.key, pollen[..j], genes)
      }

      invariant has_only_children(tally, genes, mother, father)

      add_child(
        edit tally,
        genes,
        mother.fingerprint,
        egg.key,
        grain.key,
        egg.value.mul(grain.value),
      )
    }
  }

  prove every plant: Plant {
    weight_from_eggs(plant, eggs, pollen, genes)
      == kind_weight(plant, all_seeds(genes, mother, father), genes)
  } by {
    gametes_stand_for_seeds(plant, eggs, pollen, genes, mother, father)
  }

  tally
}

fn add_child(
  edit tally: Map<Plant, Nat>,
  genes: [Gene],
  fingerprint: Fingerprint,
  egg: Gamete,
  pollen: Gamete,
  weight: Nat,
) {
  require egg.versions.size == genes.size, pollen.versions.size == genes.size

  claim every plant: Plant {
    tallied_weight(plant, tally, genes)
      == tallied_weight(plant, old tally, genes) + weight.value() * gives(plant, egg, pollen, genes)
  }

  child = fertilize(genes, fingerprint, egg, pollen)
  prove every plant: Plant {
    is_same_kind(child, plant, genes) == is_same_kind(joined(egg, pollen), plant, genes)
  }

  add_weight(edit tally, child, weight)
}

// Joins two gametes. It doesn't matter which parent a chromosome came from, so each group of linked
// genes is turned to put the earlier version on the left, at the first gene whose versions differ.
// Plants that would breed alike are then equal, and those that wouldn't are kept apart.
fn fertilize(genes: [Gene], fingerprint: Fingerprint, egg: Gamete, pollen: Gamete) -> Plant {
  require egg.versions.size == genes.size, pollen.versions.size == genes.size

  claim result.pairs.size == genes.size and result.fingerprint == fingerprint
  claim every at, pair in result.pairs { pair.is_made_of(egg.versions[at], pollen.versions[at]) }
  claim is_same_kind(result, joined(egg, pollen), genes) and is_standard(result.pairs, genes)

  var pairs = List<Pair>(), is_egg_on_left: Bool? = none
  for at, gene in genes {
    invariant pairs.size == at and is_standard(pairs, genes)
    invariant is_turned_together(pairs, egg, pollen, genes)
    invariant is_last_turn(is_egg_on_left, pairs, egg, pollen, genes)

    (from_egg, from_pollen) = (egg.versions[at], pollen.versions[at])
    if not gene.gap().is_linked() { is_egg_on_left = none }
    if is_egg_on_left is none and from_egg != from_pollen {
      is_egg_on_left = from_egg < from_pollen
    }

    (left, right) = if is_egg_on_left == false {
      (from_pollen, from_egg)
    } else {
      (from_egg, from_pollen)
    }

    pairs.push(Pair { left, right })
  }

  Plant { pairs, fingerprint }
}
