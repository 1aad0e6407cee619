// Shows that following skipping links one at a time finds the only gaps that fit them all.

part of skips

spec fn keeps_own_lines(genes: [Gene], written: [Gene]) -> Bool {
  genes.size == written.size
    and every at, gene in written { gene.link is none or genes[at].link == gene.link }
}

// Says that both of the link's gaps have a figure, which later links then leave alone.
spec fn is_settled(skip: Skip, genes: [Gene]) -> Bool {
  skip.middle + 1 < genes.size
    and genes[skip.middle].link is not none
    and genes[skip.middle + 1].link is not none
}

// Says that each gap that has a figure so far has the one in `map`.
spec fn is_part_of(genes: [Gene], map: [Gene]) -> Bool {
  genes.size == map.size
    and every at, gene in genes { gene.link is none or has_same_gap(gene, map[at]) }
}

spec fn has_odds(gene: Gene, gap: Gap) -> Bool {
  gap_weight(gene, false) * gap.together.value() == gap.apart.value() * gap_weight(gene, true)
}

spec fn other_apart(across: Gap, known: Gap) -> Int {
  across.apart.value() * known.together.value() - across.together.value() * known.apart.value()
}

spec fn other_together(across: Gap, known: Gap) -> Int {
  across.together.value() * known.together.value() - across.apart.value() * known.apart.value()
}

spec fn is_other_gap(gene: Gene, across: Gap, known: Gap) -> Bool {
  opaque
  gap_weight(gene, false) * other_together(across, known)
    == other_apart(across, known) * gap_weight(gene, true)
}

// A gap makes up the link with the known one exactly when it has the odds that `other_gap` gives.
proof fn only_one_gap_fits(skip: Skip, known: Gene) {
  claim every other: Gene {
    add_up_to(known, other, skip) == is_other_gap(other, skip.gap, known.gap())
      and add_up_to(other, known, skip) == is_other_gap(other, skip.gap, known.gap())
  } by {
    unfold is_other_gap(other, skip.gap, known.gap())
  }
}

proof fn the_same_odds_make_the_same_gap(gap: Gap) {
  claim every gene: Gene {
    every other: Gene {
      if has_odds(other, gap) { has_same_gap(gene, other) == has_odds(gene, gap) }
    }
  }
}

proof fn only_one_figure_fits(first: Gene, second: Gene, apart: Int, together: Int) {
  require apart
    == gap_weight(first, false) * gap_weight(second, true)
      + gap_weight(first, true) * gap_weight(second, false)
  require together
    == gap_weight(first, true) * gap_weight(second, true)
      + gap_weight(first, false) * gap_weight(second, false)

  claim every skip: Skip {
    add_up_to(first, second, skip)
      == (apart * skip.gap.out_of() == skip.gap.apart.value() * (apart + together))
  }
}

spec fn has_links_of(skips: [Skip], others: [Skip]) -> Bool {
  every other in others {
    any skip in skips { skip.middle == other.middle and skip.gap == other.gap }
  }
}

pub proof fn the_order_of_skips_changes_nothing(written: [Gene], skips: [Skip], others: [Skip]) {
  require lie_within(skips, written.size), lie_within(others, written.size)
  require has_links_of(skips, others), has_links_of(others, skips)

  claim if follow_skips(written, skips) returns genes {
    follow_skips(written, others) returns same and have_same_gaps(same, genes)
  }

  if follow_skips(written, skips) returns genes { prove is_map_for(genes, written, others) }
}
