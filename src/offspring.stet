// The kinds of offspring that two plants have.

import big { Nat }
import ./chance { Fraction }
import ./gametes { Gamete, comes_from, gamete_denominator, gametes, whole }
import ./gene_map { Gene, starts_unlinked }
import ./plant { Pair, Plant }
import ./tally { add_weight, total_weight }

// One kind of offspring, and the chance that a seed is of that kind.
pub data Offspring { plant: Plant, chance: Fraction }

// Says that the child has every gene, with one version of it from each parent.
pub spec fn is_child_of(child: Plant, first: Plant, second: Plant) -> Bool {
  child.pairs.size == first.pairs.size == second.pairs.size and every at, pair in child.pairs {
    (carries(first.pairs[at], pair.left) and carries(second.pairs[at], pair.right))
      or (carries(second.pairs[at], pair.left) and carries(first.pairs[at], pair.right))
  }
}

// This isn't `Pair.has`, so that a slip in that code can't change the claims too.
spec fn carries(pair: Pair, version: Int) -> Bool { version == pair.left or version == pair.right }

// Says that the chances are above zero, share this denominator, and add up to one.
pub spec fn is_distribution(offspring: [Offspring], denominator: Nat) -> Bool {
  offspring.sum(kind => kind.chance.numerator.value()) == denominator.value()
    and every kind in offspring {
      kind.chance.denominator == denominator and kind.chance.numerator.value() > 0
    }
}

// Returns each kind of offspring once, sorted by plant, and the denominator that their chances
// share.
pub fn list_offspring(genes: [Gene], mother: Plant, father: Plant) -> (List<Offspring>, Nat) {
  require mother.pairs.size == genes.size, father.pairs.size == genes.size
  proved require starts_unlinked(genes)

  claim is_distribution(result.0, result.1) and result.1.value() > 0
  claim every kind in result.0 { is_child_of(kind.plant, mother, father) }

  one_parent = gamete_denominator(genes)
  denominator = one_parent.mul(one_parent)
  var offspring = tally_children(genes, mother, father).entry_list().map(entry => {
    Offspring { plant: entry.key, chance: Fraction { numerator: entry.value, denominator } }
  })

  prove offspring.sum(kind => kind.chance.numerator.value()) == denominator.value()
  offspring.sort_with((one, other) => one.plant < other.plant)
  (offspring, denominator)
}

fn tally_children(genes: [Gene], mother: Plant, father: Plant) -> Map<Plant, Nat> {
  require mother.pairs.size == genes.size, father.pairs.size == genes.size
  proved require starts_unlinked(genes)

  claim total_weight(result) == whole(genes) * whole(genes)
  claim every child, weight in result { is_child_of(child, mother, father) and weight.value() > 0 }

  eggs = gametes(genes, mother).entry_list()
  pollen = gametes(genes, father).entry_list()
  var tally = Map<Plant, Nat>()
  for i, egg in eggs {
    invariant total_weight(tally) == eggs[..i].sum(done => done.value.value()) * whole(genes)
    invariant every child, weight in tally {
      is_child_of(child, mother, father) and weight.value() > 0
    }

    spec before = total_weight(tally)
    for j, grain in pollen {
      invariant total_weight(tally)
        == before + egg.value.value() * pollen[..j].sum(done => done.value.value())
      invariant every child, weight in tally {
        is_child_of(child, mother, father) and weight.value() > 0
      }

      add_weight(
        edit tally,
        fertilize(genes, egg.key.versions, grain.key.versions),
        egg.value.mul(grain.value),
      )
    }
  }

  tally
}

// Joins two gametes. It doesn't matter which parent a chromosome came from, so each group of linked
// genes is turned to put the earlier version on the left, at the first gene whose versions differ.
// Plants that would breed alike are then equal, and those that wouldn't are kept apart.
fn fertilize(genes: [Gene], egg: [Int], pollen: [Int]) -> Plant {
  require egg.size == genes.size, pollen.size == genes.size

  claim result.pairs.size == genes.size
  claim every at, pair in result.pairs { pair.is_made_of(egg[at], pollen[at]) }

  var pairs = List<Pair>(), is_egg_on_left: Bool? = none
  for at, gene in genes {
    if not gene.gap().is_linked() { is_egg_on_left = none }
    if is_egg_on_left is none and egg[at] != pollen[at] { is_egg_on_left = egg[at] < pollen[at] }

    (left, right) = if is_egg_on_left == false {
      (pollen[at], egg[at])
    } else {
      (egg[at], pollen[at])
    }

    pairs.push(Pair { left, right })
  }

  Plant { pairs }
}
