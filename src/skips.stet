// Links that skip a gene, and the gaps that are worked out from them.

part proofs/skips

import ./chance { Fraction }
import ./gene_map { Gap, Gene, Skip, lie_within }
import ./inheritance { gap_weight }
import ./input { Problem, refuse }
import ./linkage {
  add_up_to, has_a_written_gap, has_same_gap, have_same_gaps, is_below_half, is_followed,
  is_map_for, keeps_what_is_written,
}
import ./nonrecursive { fraction_text, multiply }

// Returns the map with the gaps that its skipping links give. `written` has only the gaps that have
// their own lines.
pub fn follow_skips(written: [Gene], skips: [Skip]) -> List<Gene> {
  proved require lie_within(skips, written.size)

  claim if succeeds { is_map_for(result, written, skips) }
  claim every map: List<Gene> {
    if is_map_for(map, written, skips) { succeeds and have_same_gaps(result, map) }
  }

  claim if skips.size == 0 { succeeds and identical(result, written) }

  var genes = copy written
  for at, skip in skips {
    // The links so far stay followed, since a gap never changes once it has a figure.
    invariant is_map_for(genes, written, skips[..at])
    invariant every done in skips[..at] { is_settled(done, genes) }
    invariant every map: List<Gene> {
      if is_map_for(map, written, skips) { is_part_of(genes, map) }
    }

    follow_skip(edit genes, written, skip) catch problem {
      fail Problem { ..problem, line: skip.line }
    }
  }

  genes
}

fn follow_skip(edit genes: [Gene], written: [Gene], skip: Skip) {
  proved require keeps_own_lines(genes, written), 0 < skip.middle < written.size - 1

  claim keeps_what_is_written(genes, old genes, [skip])
  claim if succeeds {
    has_a_written_gap(skip, written) and is_followed(skip, genes) and is_settled(skip, genes)
  }

  claim every map: List<Gene> {
    if has_a_written_gap(skip, written)
        and keeps_own_lines(map, written)
        and is_followed(skip, map)
        and is_part_of(old genes, map) {
      succeeds and is_part_of(genes, map)
    }
  }

  // Each gene holds the gap before it, so these two hold the gaps that the link spans.
  (middle, last) = (skip.middle, skip.middle + 1)
  (known, other) = if written[middle].gap().is_linked() { (middle, last) } else { (last, middle) }
  ends = "{written[middle - 1].name} and {written[last].name}"
  if not written[known].gap().is_linked() {
    refuse("one of {ends} needs its own link to {written[middle].name}, below 50%")
  }

  proof only_one_gap_fits(skip, written[known])
  proof equal_gaps_fit_alike(genes[other], skip.gap, written[known].gap())
  needed = other_gap(skip.gap, written[known].gap()) else {
    reason = "{ends} can't part less often than {gap_name(written, known)} do"
    refuse(what_would_fit(written, middle) else reason)
  }

  if genes[other].link is none {
    genes[other].link = needed
    proof equal_gaps_fit_alike(genes[other], skip.gap, written[known].gap())
  } else if not have_same_odds(genes[other].gap(), needed) {
    prove not is_other_gap(genes[other], skip.gap, written[known].gap())

    // Keeping either figure would silently ignore the other.
    reason = "this link gives {gap_name(written, other)} a different chance than another link does"
    refuse(what_would_fit(written, middle) else reason)
  }
}

// Returns a reason with the one figure that a link may have if it skips this gene, or none unless
// both of its gaps have their own lines.
fn what_would_fit(written: [Gene], middle: Int) -> Text? {
  require 0 < middle < written.size - 1

  claim (result is none) == (written[middle].link is none or written[middle + 1].link is none)

  (first, second) = (written[middle], written[middle + 1])
  if first.link is none or second.link is none { return none }

  links = "the links from {written[middle - 1].name} and {second.name} to {first.name}"
  figure = fraction_text(chance_across(first, second))
  "this link disagrees with {links}, which give exactly {figure}"
}

// Returns the chance that exactly one of these two genes' gaps parts.
fn chance_across(first: Gene, second: Gene) -> Fraction {
  claim every skip: Skip {
    add_up_to(first, second, skip)
      == (result.numerator.value() * skip.gap.out_of()
        == skip.gap.apart.value() * result.denominator.value())
  }

  (one, other) = (first.gap(), second.gap())
  apart = multiply(one.apart, other.together).add(multiply(one.together, other.apart))
  together = multiply(one.together, other.together).add(multiply(one.apart, other.apart))
  proof only_one_figure_fits(first, second, apart.value(), together.value())
  Fraction { numerator: apart, denominator: apart.add(together) }
}

fn gap_name(genes: [Gene], at: Int) -> Text {
  require 0 < at < genes.size

  "{genes[at - 1].name} and {genes[at].name}"
}

// Works out one of two gaps, from the odds across both and those of the other. As chances, that's
// (across - known) / (1 - 2 * known). Returns none if it would be below zero.
fn other_gap(across: Gap, known: Gap) -> Gap? {
  require known.is_linked()

  claim every gene: Gene {
    is_other_gap(gene, across, known) == (result is some(gap) and has_odds(gene, gap))
  } by {
    unfold is_other_gap(gene, across, known)
  }

  apart = multiply(across.apart, known.together).checked_sub(multiply(across.together, known.apart))
  together =
    multiply(across.together, known.together).checked_sub(multiply(across.apart, known.apart))
  Gap { apart: try apart, together: try together }
}

fn have_same_odds(one: Gap, other: Gap) -> Bool {
  multiply(one.apart, other.together).compare(multiply(other.apart, one.together)) == 0
}
