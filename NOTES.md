# Notes

## Open questions
- **How many plants does a trial need?** SPEC.md doesn't say. The seed count is for at least one
  plant with the wanted traits, and supposes that every seed grows.
- **How many genes are "a handful"?** Ten at most. Each gene can multiply the kinds of offspring by
  four, and ten already give about a million.
- **Can neighbors be inherited separately more than half the time?** The chance is read as the usual
  recombination fraction, for which a half means unlinked, so a larger one is refused.
- **Does one crossover make another less likely?** SPEC.md gives only chances for neighbors, so each
  gap is independent of the others, and the same in both parents. Plants have two copies of a gene.

## Rules that must always hold
1. The offspring's proportions are exact fractions, and they add up to one.
2. Swapping the parents changes nothing.
3. No offspring carries a gene version that neither parent has.
4. A target that no offspring can meet is reported as impossible, with no seed count. A target that's
   only rare never is.
5. The seed count is enough for the confidence that I chose, and one seed fewer wouldn't be.
6. The proportions follow my map and my rules: linked genes travel together as often as I said, and a
   masked gene doesn't show.
7. A mistake in my input is refused with a reason. It never gives odds, or crashes the planning program.
