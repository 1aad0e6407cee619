# Notes

## Rules that must always hold
1. The offspring's proportions are exact fractions, and they add up to one.
2. Swapping the parents changes nothing.
3. No offspring carries a gene version that neither parent has.
4. A target that no offspring can meet is reported as impossible, with no seed count. A target that's
   only rare never is.
5. The seed count is enough for my plants, rate and confidence, and one seed fewer wouldn't be.
6. The proportions follow my map and my rules: linked genes travel together as often as I said, and a
   masked gene doesn't show.
7. A mistake in my input is refused with a reason. It never gives odds, or crashes the planning program.
   My input is all text, plants, counts, rates and confidences. A fraction is the library's answer, so one
   that C fills in has to keep to its stated conditions.
8. A plant is never taken for one with other genes or versions than it was read or bred with.
9. A trait that lists its values never shows any other, and listing them changes no odds.
10. A plot's confidence is never overstated, and agrees with the plan: for a confidence in whole
    millionths, the planned seeds buy at least that, and one fewer buys less.
11. Neither the plants nor the rate changes a target's chance, or whether it's impossible.
12. The order of the link lines, and of the two genes in one, changes neither the odds nor whether a crop
    is accepted.
13. A crop is refused if two of its words differ only by invisible characters. Those are Unicode's
    default-ignorable and format (Cf) characters, and U+2800, the Braille blank.
14. However many rules a trait has, the first that applies decides.
15. A figure that a refusal offers is exactly what the two gaps give.

## Other rules
- There are ten genes at most, and a link is 50% at most.
- Plants have two copies of a gene. Gaps are independent, and the same in both parents.
- A link may skip one gene, if one of the two gaps that it spans has its own line, below 50%. The other
  gap keeps the figure on its own line, or else is worked out exactly, however many digits that takes.
- A skipping link that can't be followed exactly is refused at its own line, by rule 6. That's one that's
  below the figure for one of its gaps, or that disagrees with the figures for both. If two skipping links
  work out one gap differently, the later line is refused.
- A refusal gives the figure that would fit even if it has too many digits to be written in a crop. A
  figure of zero is `0/1`.
- Skipping links are judged once every line has been read, from the top down. So a line that's wrong by
  itself is reported first, even if it comes later.
- An offspring stays accepted after any edit that links two genes that were unlinked, such as a link that's
  added, one that's lowered from 50%, or one that skips a gene. Its sides may be the wrong way round, but
  its text couldn't give them either. README.md has to warn of every such edit.
- Plants, a rate or seeds sown that are out of range are refused, even if the target is impossible.
- The small caller's counts are plain digits, with no sign. A word that begins with `--` is never an
  option's value, so `--plants --sown` gives the usage.
- A confidence has to be above 0 and below 1, even if the target is certain or impossible.
- A target that's empty, names a trait twice, or names an unknown trait or value is refused. It isn't
  called impossible.
- A trait's rule is refused if a single earlier rule always masks it. One that several earlier rules
  mask between them is accepted, since "impossible" is true to the rules as written.
- A rule or an `otherwise` whose value isn't listed is refused at its own line. A value that's listed
  twice, or that none of the trait's lines gives, is refused at the `trait` line. Such an unused value is
  reported only if no line of the crop has another mistake. Listed values follow the rules for names.
- With a rule for each combination of up to ten genes, in any order, a plan, a plot's confidence and the
  phenotypes each take a few seconds at most. README.md gives only times and memory that were measured,
  says what makes them grow, and calls neither a ceiling.
- A rule can ask about a gene only once, and has to name at least one of its versions.
- Offspring are one kind if they have the same chromosomes, whichever parent gave which. So a hybrid of
  two linked genes has two kinds, and one of unlinked genes has one.
- Offspring are sorted by their versions' order in the map, and phenotypes with the likeliest first.
  What can't occur isn't listed. A crop with no traits has one phenotype, whose text is empty.
- Text is UTF-8. Names are case-sensitive, can't be `_`, and can't contain `=`, `/`, `#`, a control
  character or any kind of space.
- A plant or a target has to spell a name just as the crop does.
- A crop's lines end with LF or CR LF. Any other line break between two pieces of text is refused, even
  in a comment.
- A written chance has at most 18 decimal places, or 16 as a percentage, and no sign or exponent. Each
  side of a written fraction is below 2^63.
- A chance that's too small for a double gives 0.0, though it's possible and its text is exact. A
  fraction of the caller's own that's too large for a double gives infinity.
