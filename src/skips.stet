// Links that skip a gene, and the gaps that are worked out from them.

part proofs/skips

import ./chance { Fraction }
import ./gene_map { Gap, Gene, Skip, lie_within }
import ./inheritance { gap_weight }
import ./input { Problem, refuse }
import ./linkage {
  add_up_to, has_a_written_gap, has_same_gap, have_same_gaps, is_below_half, is_followed,
  is_map_for, keeps_what_is_written,
}
import ./nonrecursive { fraction_text, multiply }

// Returns the map with the gaps that its skipping links give. `written` has only the gaps that have
// their own lines.
pub fn follow_skips(written: [Gene], skips: [Skip]) -> List<Gene> {
  proved require lie_within(skips, written.size)

  claim if succeeds { is_map_for(result, written, skips) }
  claim every map: List<Gene> {
    if is_map_for(map, written, skips) { succeeds and have_same_gaps(result, map) }
  }

  claim if skips.size == 0 { succeeds and identical(result, written) }

  var genes = copy written
  for at, skip in skips {
    // The links so far stay followed, since a gap never changes once it has a figure.
    invariant is_map_for(genes, written, skips[..at])
    invariant every done in skips[..at] { is_settled(done, genes) }
    invariant every map: List<Gene> {
      if is_map_for(map, written, skips) { is_part_of(genes, map) }
    }

    follow_skip(edit genes, written, skip) catch problem {
      fail Problem { ..problem, line: skip.line }
    }
  }

  genes
}

fn follow_skip(edit genes: [Gene], written: [Gene], skip: Skip) {
  proved require keeps_own_lines(genes, written), 0 < skip.middle < written.size - 1

  claim keeps_what_is_written(genes, old genes, [skip])
  claim if succeeds {
    has_a_written_gap(skip, written) and is_followed(skip, genes) and is_settled(skip, genes)
  }

  claim every map: List<Gene> {
    if has_a_written_gap(skip, written)
        and keeps_own_lines(map, written)
        and is_followed(skip, map)
        and is_part_of(old genes, map) {
      succeeds and is_part_of(genes, map)
    }
  }

  // Each gene holds the gap before it, so these two hold the gaps that the link spans.
  (middle, last) = (skip.middle, skip.middle + 1)
  match own_lines(written[middle], written[last]) {
    :none_below_half => {
      ends = skip_name(written, skip)
      refuse("one of {ends} needs its own link to {written[middle].name}, below 50%")
    }
    :both => check_against_both_gaps(written, skip)
    :only_first => work_out_gap(edit genes, written, skip, known: middle, other: last)
    :only_second => work_out_gap(edit genes, written, skip, known: last, other: middle)
  }
}

// Which of a skipping link's two gaps have their own lines. That decides what's done with the link,
// and so which reasons it can be refused for.
type OwnLines = none_below_half | both | only_first | only_second

fn own_lines(first: Gene, second: Gene) -> OwnLines {
  claim (result is :none_below_half) == not (is_below_half(first) or is_below_half(second))
  claim if result is not :none_below_half {
    (result is :both) == (first.link is not none and second.link is not none)
  }

  if not first.gap().is_linked() and not second.gap().is_linked() { return :none_below_half }
  if second.link is none { return :only_first }
  if first.link is none { return :only_second }
  :both
}

// Refuses a link that disagrees with its two gaps, and offers the one figure that would fit.
fn check_against_both_gaps(written: [Gene], skip: Skip) {
  proved require 0 < skip.middle < written.size - 1

  claim succeeds == is_followed(skip, written)

  fitting = chance_across(written[skip.middle], written[skip.middle + 1])
  if not parts_as_often_as(skip.gap, fitting) {
    links = "the links from {skip_name(written, skip)} to {written[skip.middle].name}"
    refuse("this link disagrees with {links}, which give exactly {fraction_text(fitting)}")
  }
}

// Returns the chance that exactly one of these two genes' gaps parts.
fn chance_across(first: Gene, second: Gene) -> Fraction {
  claim every skip: Skip {
    add_up_to(first, second, skip)
      == (result.numerator.value() * skip.gap.out_of()
        == skip.gap.apart.value() * result.denominator.value())
  }

  (one, other) = (first.gap(), second.gap())
  apart = multiply(one.apart, other.together).add(multiply(one.together, other.apart))
  together = multiply(one.together, other.together).add(multiply(one.apart, other.apart))
  proof only_one_figure_fits(first, second, apart.value(), together.value())
  Fraction { numerator: apart, denominator: apart.add(together) }
}

fn parts_as_often_as(gap: Gap, chance: Fraction) -> Bool {
  out_of = gap.apart.add(gap.together)
  multiply(chance.numerator, out_of).compare(multiply(chance.denominator, gap.apart)) == 0
}

// Gives the gap at `other` the figure that makes up the link with the gap at `known`.
fn work_out_gap(edit genes: [Gene], written: [Gene], skip: Skip, known: Int, other: Int) {
  proved require genes.size == written.size, 0 < skip.middle < written.size - 1
  proved require 0 < known < written.size, 0 < other < written.size
  proved require written[known].gap().is_linked()

  claim if succeeds {
    add_up_to(written[known], genes[other], skip) and add_up_to(genes[other], written[known], skip)
  }

  // Any gap that would do is the one that's found.
  claim every gene: Gene {
    if (add_up_to(written[known], gene, skip) or add_up_to(gene, written[known], skip))
        and ((old genes)[other].link is none or has_same_gap((old genes)[other], gene)) {
      succeeds and has_same_gap(genes[other], gene)
    }
  }

  needed = other_gap(skip, written[known]) else {
    refuse("{skip_name(written, skip)} can't part less often than {gap_name(written, known)} do")
  }

  proof the_same_odds_make_the_same_gap(needed)
  if genes[other].link is none {
    genes[other].link = needed
  } else if not have_same_odds(genes[other].gap(), needed) {
    // An earlier skipping link worked it out too. Keeping either figure would ignore the other.
    refuse("this link gives {gap_name(written, other)} a different chance than another link does")
  }
}

// Works out one of a link's two gaps, given the gene that holds the other. As chances, that's
// (across - known) / (1 - 2 * known). Returns none if it would be below zero.
fn other_gap(skip: Skip, holder: Gene) -> Gap? {
  require holder.gap().is_linked()

  claim every gene: Gene {
    add_up_to(holder, gene, skip) == (result is some(gap) and has_odds(gene, gap))
      and add_up_to(gene, holder, skip) == add_up_to(holder, gene, skip)
  } by {
    only_one_gap_fits(skip, holder)
  }

  (across, known) = (skip.gap, holder.gap())
  apart = multiply(across.apart, known.together).checked_sub(multiply(across.together, known.apart))
  together =
    multiply(across.together, known.together).checked_sub(multiply(across.apart, known.apart))
  Gap { apart: try apart, together: try together }
}

fn have_same_odds(one: Gap, other: Gap) -> Bool {
  multiply(one.apart, other.together).compare(multiply(other.apart, one.together)) == 0
}

fn skip_name(genes: [Gene], skip: Skip) -> Text {
  require 0 < skip.middle < genes.size - 1

  "{genes[skip.middle - 1].name} and {genes[skip.middle + 1].name}"
}

fn gap_name(genes: [Gene], at: Int) -> Text {
  require 0 < at < genes.size

  "{genes[at - 1].name} and {genes[at].name}"
}
