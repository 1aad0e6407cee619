// What a gene map means, for the claims. This calls none of the code that it judges.
//
// A parent makes a gamete by taking its left or its right version of each gene. Those choices are
// the gamete's sides, where true is left. A chance is a weight, divided by the total of all
// weights.

import ./chance { Fraction }
import ./gametes { Gamete }
import ./gene_map { Fingerprint, Gene }
import ./plant { Pair, Plant }

// The odds that a gamete takes this gene from the same side as the gene before it, or the other.
pub spec fn gap_weight(gene: Gene, stays: Bool) -> Int {
  link = gene.link else return 1
  if stays { link.together.value() } else { link.apart.value() }
}

// Every way to choose a side at each of `count` genes.
pub spec fn all_sides(count: Int) -> [List<Bool>] {
  claim every sides in result { sides.size == max(count, 0) }

  if count <= 0 { return [[]] }
  shorter = all_sides(count - 1)
  shorter.map(sides => sides + [true]) + shorter.map(sides => sides + [false])
}

// Either side of the first gene is as likely as the other, and the gaps are independent.
pub spec fn sides_weight(sides: [Bool], genes: [Gene]) -> Int {
  claim result >= 0

  last = sides.size - 1
  if not 0 < last < genes.size { return 1 }
  sides_weight(sides[..last], genes) * gap_weight(genes[last], sides[last] == sides[last - 1])
}

pub spec fn version_on(is_left: Bool, pair: Pair) -> Int {
  if is_left { pair.left } else { pair.right }
}

pub spec fn gamete_on(sides: [Bool], parent: Plant) -> Gamete {
  opaque

  claim result.versions.size == parent.pairs.size

  places = range_list(0, parent.pairs.size)
  Gamete { versions: places.map(at => version_on(sides.get(at) == true, parent.pairs[at])) }
}

// The weight of all the ways in which the parent makes this gamete.
pub spec fn gamete_weight(gamete: Gamete, genes: [Gene], parent: Plant) -> Int {
  all_sides(genes.size)
    .sum(sides => if gamete_on(sides, parent) == gamete { sides_weight(sides, genes) } else { 0 })
}

// The plant that has the egg's versions on the left, and the pollen's on the right. Its fingerprint
// is blank, since its kind and its traits depend only on its pairs.
pub spec fn joined(egg: Gamete, pollen: Gamete) -> Plant {
  opaque

  claim result.pairs.size == min(egg.versions.size, pollen.versions.size)

  places = range_list(0, min(egg.versions.size, pollen.versions.size))
  Plant {
    pairs: places.map(at => Pair { left: egg.versions[at], right: pollen.versions[at] }),
    fingerprint: Fingerprint { sha256: [0; 32] },
  }
}

// One way that a seed can come about. Its weight is 0 if it needs a crossover that never happens.
pub spec data Seed { plant: Plant, weight: Int }

pub spec fn seed_on(
  egg: [Bool],
  pollen: [Bool],
  genes: [Gene],
  mother: Plant,
  father: Plant,
) -> Seed {
  Seed {
    plant: joined(gamete_on(egg, mother), gamete_on(pollen, father)),
    weight: sides_weight(egg, genes) * sides_weight(pollen, genes),
  }
}

pub spec fn seeds_from(egg: [Bool], genes: [Gene], mother: Plant, father: Plant) -> [Seed] {
  claim every seed in result {
    seed.weight >= 0 and seed.plant.pairs.size == min(mother.pairs.size, father.pairs.size)
  }

  all_sides(genes.size).map(pollen => seed_on(egg, pollen, genes, mother, father))
}

// Any of the mother's choices of sides can meet any of the father's.
pub spec fn all_seeds(genes: [Gene], mother: Plant, father: Plant) -> [Seed] {
  claim every seed in result {
    seed.weight >= 0 and seed.plant.pairs.size == min(mother.pairs.size, father.pairs.size)
  }

  all_sides(genes.size).flat_map(egg => seeds_from(egg, genes, mother, father))
}

// Numbers a gene's chromosome. A new one starts wherever changing sides is as likely as staying.
pub spec fn chromosome(genes: [Gene], at: Int) -> Int {
  if not 0 <= at < genes.size { return 0 }
  is_new = gap_weight(genes[at], true) == gap_weight(genes[at], false)
  chromosome(genes, at - 1) + if is_new { 1 } else { 0 }
}

// Says that two plants have the same chromosomes, whichever parent gave which. So any two genes of
// one chromosome are either both as they are in the other plant, or both the other way round.
pub spec fn is_same_kind(one: Plant, other: Plant, genes: [Gene]) -> Bool {
  opaque
  one.pairs.size == other.pairs.size == genes.size and every i in 0..genes.size {
    every j in 0..genes.size {
      if chromosome(genes, i) == chromosome(genes, j) {
        (one.pairs[i] == other.pairs[i] and one.pairs[j] == other.pairs[j])
          or (is_turned(one.pairs[i], other.pairs[i]) and is_turned(one.pairs[j], other.pairs[j]))
      }
    }
  }
}

pub spec fn is_turned(one: Pair, other: Pair) -> Bool {
  one.left == other.right and one.right == other.left
}

// The weight of the seeds that are of this plant's kind.
pub spec fn kind_weight(plant: Plant, seeds: [Seed], genes: [Gene]) -> Int {
  seeds.sum(seed => if is_same_kind(seed.plant, plant, genes) { seed.weight } else { 0 })
}

pub spec fn can_occur(seeds: [Seed], counts: fn(Plant) -> Bool) -> Bool {
  any seed in seeds { seed.weight > 0 and counts(seed.plant) }
}

// Says that this is the chance that a seed is one of those that count.
pub spec fn is_share_of(chance: Fraction, seeds: [Seed], counts: fn(Plant) -> Bool) -> Bool {
  chance.numerator.value() == seeds.sum(seed => if counts(seed.plant) { seed.weight } else { 0 })
    and chance.denominator.value() == seeds.sum(seed => seed.weight)
}
