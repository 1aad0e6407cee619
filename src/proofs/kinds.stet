// Shows that `fertilize` writes each kind of plant in just one way, which is its standard form.

part of offspring

// Says that each chromosome has the earlier version on the left, at its first mixed gene.
spec fn is_standard(pairs: [Pair], genes: [Gene]) -> Bool {
  every j in 0..pairs.size {
    if pairs[j].left > pairs[j].right {
      any i in 0..j {
        chromosome(genes, i) == chromosome(genes, j) and pairs[i].left < pairs[i].right
      }
    }
  }
}

spec fn has_sides(pairs: [Pair], at: Int, left: Gamete, right: Gamete) -> Bool {
  0 <= at < pairs.size
    and left.versions.get(at) == pairs[at].left
    and right.versions.get(at) == pairs[at].right
}

// Says that the egg's versions are all on one side of each chromosome.
spec fn is_turned_together(pairs: [Pair], egg: Gamete, pollen: Gamete, genes: [Gene]) -> Bool {
  every i in 0..pairs.size {
    every j in 0..pairs.size {
      if chromosome(genes, i) == chromosome(genes, j) {
        (has_sides(pairs, i, egg, pollen) and has_sides(pairs, j, egg, pollen))
          or (has_sides(pairs, i, pollen, egg) and has_sides(pairs, j, pollen, egg))
      }
    }
  }
}

// Says which side of the last chromosome has the egg's versions. With no mixed gene, both do.
spec fn is_last_turn(
  is_egg_on_left: Bool?,
  pairs: [Pair],
  egg: Gamete,
  pollen: Gamete,
  genes: [Gene],
) -> Bool {
  last = chromosome(genes, pairs.size - 1)
  is_decided = any i in 0..pairs.size {
    chromosome(genes, i) == last and pairs[i].left < pairs[i].right
  }

  (is_egg_on_left is none or is_decided) and every i in 0..pairs.size {
    chromosome(genes, i) <= last
      and if chromosome(genes, i) == last {
        (is_egg_on_left == false or has_sides(pairs, i, egg, pollen))
          and (is_egg_on_left == true or has_sides(pairs, i, pollen, egg))
      }
  }
}

proof fn same_kind_carries_over(one: Plant, other: Plant, third: Plant, genes: [Gene]) {
  claim is_same_kind(one, other, genes) == is_same_kind(other, one, genes)
  claim if is_same_kind(one, other, genes) {
    is_same_kind(one, third, genes) == is_same_kind(other, third, genes)
  }
}

proof fn standard_form_is_unique(one: Plant, other: Plant, genes: [Gene], count: Int) {
  require is_same_kind(one, other, genes),
    is_standard(one.pairs, genes),
    is_standard(other.pairs, genes)
  require 0 <= count <= genes.size
  decreases count

  claim every at in 0..count { one.pairs[at] == other.pairs[at] }

  if count > 0 { standard_form_is_unique(one, other, genes, count - 1) }
}

proof fn standard_kinds_differ(offspring: [Offspring], genes: [Gene], fingerprint: Fingerprint) {
  require offspring.all_distinct(kind => kind.plant)
  require every kind in offspring {
    is_standard(kind.plant.pairs, genes) and kind.plant.fingerprint == fingerprint
  }

  claim has_each_kind_once(offspring, genes)

  prove every plant: Plant {
    offspring.count(kind => is_same_kind(kind.plant, plant, genes)) <= 1
  } by {
    if offspring.first_where(kind => is_same_kind(kind.plant, plant, genes)) is some(first) {
      prove every kind in offspring {
        if is_same_kind(kind.plant, plant, genes) { kind.plant == first.plant }
      } by {
        same_kind_carries_over(first.plant, plant, plant, genes)
        same_kind_carries_over(kind.plant, plant, first.plant, genes)
        standard_form_is_unique(kind.plant, first.plant, genes, genes.size)
      }
    }
  }
}
