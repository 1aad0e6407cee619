# Notes

## Rules that must always hold
1. The offspring's proportions are exact fractions, and they add up to one.
2. Swapping the parents changes nothing.
3. No offspring carries a gene version that neither parent has.
4. A target that no offspring can meet is reported as impossible, with no seed count. A target that's
   only rare never is. Neither the plants nor the rate changes that, or the target's chance.
5. The seed count is enough for my plants, rate and confidence, and one seed fewer wouldn't be. A plot's
   confidence is never overstated, and agrees with that count: for a confidence in whole millionths, the
   planned seeds buy at least that, and one fewer buys less.
6. The proportions follow my map and my rules. Linked genes travel together as often as I said. However
   many rules a trait has, the first that applies decides, so a masked gene doesn't show.
7. A mistake in my input is refused with a reason. It never gives odds, or crashes the planning program.
   My input is all text, plants, counts, rates and confidences. A fraction is the library's answer, so one
   that C fills in has to keep to its stated conditions.
8. A plant is never taken for one with other genes or versions than it was read or bred with.
9. A trait that lists its values never shows any other, and listing them changes no odds.
10. The order of the link lines, and of the two genes in one, changes neither the odds nor whether a crop
    is accepted.
11. A crop is refused if two of its words differ only by invisible characters. Those are Unicode's
    default-ignorable and format (Cf) characters, and U+2800, the Braille blank.
12. A figure that a refusal offers is exactly what the two gaps give.

## Other rules
These are the ones that neither SPEC.md nor README.md gives.

### Text
- Text is UTF-8. Names are case-sensitive, can't be `_`, and can't contain `=`, `/`, `#`, a control
  character or any kind of space. That goes for a trait's listed values too.
- A plant or a target has to spell a name just as the crop does.
- A crop's lines end with LF or CR LF. Any other line break between two pieces of text is refused, even
  in a comment.
- A written chance has at most 18 decimal places, or 16 as a percentage, and no sign or exponent. Each
  side of a written fraction is below 2^63.
- The small caller's counts are plain digits, with no sign. A word that begins with `--` is never an
  option's value, so `--plants --sown` gives the usage.

### Refusals
- A skipping link that can't be followed is refused at its own line. If two work out one gap differently,
  the later line is refused.
- Skipping links are judged once every line has been read, from the top down. So a line that's wrong by
  itself is reported first, even if it comes later.
- A refusal that offers a figure of zero writes it as `0/1`.
- A rule can ask about a gene only once, and has to name at least one of its versions.
- A rule or an `otherwise` whose value isn't listed is refused at its own line. A value that's listed
  twice, or that none of the trait's lines gives, is refused at the `trait` line. Such an unused value is
  reported only if no line of the crop has another mistake.
- A target that's empty, or names an unknown trait or value, is refused. It isn't called impossible.
- Plants, a rate or seeds sown that are out of range are refused, even if the target is impossible.
- A confidence has to be above 0 and below 1, even if the target is certain or impossible.

### Answers
- Plants have two copies of a gene. Gaps are independent, and the same in both parents.
- Offspring are one kind if they have the same chromosomes, whichever parent gave which. So a hybrid of
  two linked genes has two kinds, and one of unlinked genes has one.
- Offspring are sorted by their versions' order in the map, and phenotypes with the likeliest first.
  A crop with no traits has one phenotype, whose text is empty.
- A chance that's too small for a double gives 0.0, though it's possible and its text is exact. A
  fraction of the caller's own that's too large for a double gives infinity.
- With a rule for each combination of up to ten genes, in any order, a plan, a plot's confidence and the
  phenotypes each take a few seconds at most.
