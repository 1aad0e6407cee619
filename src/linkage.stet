// What a crop's link lines mean, for the claims. This calls none of the code that it judges.
//
// Each gene holds the gap before it. `written` has only the gaps that have their own lines.

import ./gene_map { Gene, Skip }
import ./inheritance { gap_weight }

// Says that these are the written genes, with gaps that follow every link line exactly.
pub spec fn is_map_for(genes: [Gene], written: [Gene], skips: [Skip]) -> Bool {
  keeps_what_is_written(genes, written, skips) and every skip in skips {
    has_a_written_gap(skip, written) and is_followed(skip, genes)
  }
}

// Only a gap that has no line, and that a skipping link spans, may differ.
pub spec fn keeps_what_is_written(genes: [Gene], written: [Gene], skips: [Skip]) -> Bool {
  genes.size == written.size and every at, gene in written {
    genes[at].name == gene.name
      and genes[at].versions == gene.versions
      and (genes[at].link == gene.link or (gene.link is none and is_spanned(at, skips)))
  }
}

spec fn is_spanned(at: Int, skips: [Skip]) -> Bool {
  any skip in skips { at == skip.middle or at == skip.middle + 1 }
}

pub spec fn has_a_written_gap(skip: Skip, written: [Gene]) -> Bool {
  first = written.get(skip.middle) else return false
  second = written.get(skip.middle + 1) else return false
  is_below_half(first) or is_below_half(second)
}

pub spec fn is_below_half(gene: Gene) -> Bool { gap_weight(gene, false) < gap_weight(gene, true) }

// The link's genes are inherited apart when exactly one of the two gaps between them parts.
pub spec fn is_followed(skip: Skip, genes: [Gene]) -> Bool {
  first = genes.get(skip.middle) else return false
  second = genes.get(skip.middle + 1) else return false
  add_up_to(first, second, skip)
}

pub spec fn add_up_to(first: Gene, second: Gene, skip: Skip) -> Bool {
  opaque
  apart = gap_weight(first, false) * gap_weight(second, true)
    + gap_weight(first, true) * gap_weight(second, false)
  together = gap_weight(first, true) * gap_weight(second, true)
    + gap_weight(first, false) * gap_weight(second, false)
  apart * skip.gap.together.value() == together * skip.gap.apart.value()
}

pub spec fn have_same_gaps(genes: [Gene], others: [Gene]) -> Bool {
  genes.size == others.size and every at, gene in genes { has_same_gap(gene, others[at]) }
}

pub spec fn has_same_gap(gene: Gene, other: Gene) -> Bool {
  opaque

  claim if gene.link == other.link { result }

  gap_weight(gene, false) * gap_weight(other, true)
    == gap_weight(other, false) * gap_weight(gene, true)
}
