# Reviews

## 2027-01-08, at d1c123a

No wrong odds or crashes were found. Two of README.md's promises, on time and memory, don't hold for very
large crops.

### What was tried
- 36,000 generated crops of up to seven genes went through the small caller, against a separate model in
  Python. They had skipping links, shuffled lines, keywords as names, 63-bit fractions and up to 1,000
  plants. The two agreed on which to refuse, and for the other 19,000, on every offspring, phenotype,
  order, seed count and plot.
- By hand: links at 0 and 50%, figures that nearly agree, repeated lines, odd characters, exact ties, and
  the limits on plants, rates and seeds.
- From C: 500,000 damaged or cut-off crops, eight threads that share a crop, plants kept across a change of
  links, and ten-gene crosses with long links and many rules.

### Bugs
1. **A plan takes seconds or minutes if its trait has thousands of rules.** A height that adds up over
   several genes can be written with a rule for each combination, as this script does for N genes:

       import itertools, sys
       genes, n = "ABCDEFGHIJ", int(sys.argv[1])
       for g in genes: print("gene", g, g, g.lower())
       for g, h in zip(genes, genes[1:]): print("link", g, h, "10%")
       print("trait height")
       for doses in itertools.product(range(3), repeat=n):
           words = [f"{g}={g if d else g.lower()}/{g if d == 2 else g.lower()}" for g, d in zip(genes, doses)]
           if sum(doses): print("if", *words, "then", f"h{sum(doses)}")
       print("otherwise h0")

   Self `A=A/a B=B/b … J=J/j`, and plan one plant of `height=hN` at 95%. That should take under a second,
   since README.md says so of any plan or plot once the cross is made. The owner's ticket (8417bc5) allows
   a few seconds at most. The cross took about a second each time, and then:

   | N | Rules | Plan | Plot of 200 seeds |
   |-|-|-|-|
   | 6 | 728 | 0.6 s | 0.6 s |
   | 7 | 2,186 | 1.5 s | 1.5 s |
   | 8 | 6,560 | 4.8 s | 5.1 s |
   | 9 | 19,682 | 30 s | 29 s |
   | 10 | 59,048 | 130 s | 143 s |

   The phenotypes took as long as the plan (timed up to N = 9). Compiling took 28 s for N = 10.

2. **Minor: the largest cross can take more than README.md's "up to 1.9 GB".** Give each of ten genes, A to
   J, four versions, as in `gene A A a y z`, and a trait such as `trait rust_race_A; if A=A/y then
   resistant; if A=A/z then tolerant; if A=y/_ then intermediate; otherwise susceptible`. Link B-C, E-F and
   H-I below 20%, and A-C, B-D, D-F, E-G, G-I and H-J from 20 to 40%, each to 17 decimal places. Cross
   `A=A/a …` with `A=y/z …`, and list the phenotypes. The process peaked at 2.11 GB. With nine links of
   12.3% it took 1.1 GB.

### For the owner to decide
Lines of a crop are separated by semicolons here, and the confidence is 95%. The first two crops begin
`gene A A a; gene B B b; gene C C c`.

1. **Should three figures that agree after rounding be accepted?** This is the open question in NOTES.md.
   `link A B 12.3%; link B C 8.1%; link A C 18.4%` is refused, since the gaps give 18.4074%. The reason
   doesn't give that figure. You asked to put all three in, and measured ones will seldom pass.
2. **Should a kept offspring be refused once its genes become linked?** You accepted this for an added
   link, with a warning in README.md. It also happens when a link is lowered from 50%, which the warning
   doesn't mention. With `link A B 10%; link B C 50%`, breed the hybrid of `A=A/A B=B/B C=c/c` and
   `A=a/a B=b/b C=C/C`. Change 50% to 20%, and cross it with `A=a/a B=b/b C=c/c`. `B=b/b C=c/c` gets 2/5 and
   6 seeds, where 1/10 and 29 are right. Adding `link A C 26%` to `link A B 10%` alone does the same.
3. **Should a mistyped link that runs on after a gene be refused too?** Only the exact word is, as you
   asked. `gene Color C c; gene Pollen L l Link Color Pollen 1%` is read as six versions and no link.
   Selfing `Color=C/c Pollen=L/l` for `Color=c/c Pollen=l/l` plans 47 seeds, where 11 are right.

Two limits that you've already accepted behave as README.md says. In a trait with no list, a typo takes some
of a value's odds, and so does `white` with a Cyrillic "е". A value that several rules mask is "impossible".

## 2027-01-08, at 3ec7d41

This looked where the review above didn't. It found one minor bug, and no crash. The code hasn't changed, so
that review's bugs and questions still stand.

### What was tried
- 1,500 pedigrees of five generations, against a Python model that keeps each parent's own chromosomes.
  Offspring were crossed directly, or read back from text after the versions were reordered and the same
  gaps rewritten as skipping links. All 7,500 crosses agreed.
- 6,000 generated crops with no skipping link, in the library as it was before that ticket (82cfc91), in
  today's build and in `stet release`. All three gave the same answers and refusals.
- The text and the double of 198,000 fractions of up to 2,560 bits, including doubles that are subnormal
  or halfway between two. All agreed with Python.
- Running out of memory inside `odds_TRY`: at each of a whole trial's 5,300 allocations, under a heap's
  limit, and in the largest cross. Each call stopped cleanly. Also threads with small stacks, each rounding
  mode, a C++ caller, and 100,000 trials in one process, whose memory didn't grow.
- 2,000 plans and plots on ten-gene crosses with few rules, at the extremes of links, rates, confidences,
  plants and seeds. The slowest took 0.5 s. The small caller printed a million kinds in 3 to 9 s.
- The sample crop cut at every byte, given twice and in UTF-16, a full disk, and Unicode's format and blank
  characters at the end of a value.

### Bugs
Lines of a crop are separated by semicolons here, and the confidence is 95%.

1. **Minor: a blank character can still make one value into two.** Take `gene C C c; gene P P p;
   trait flower; if C=c/c then white; if P=p/p then white; otherwise purple`, and put U+2800, the Braille
   blank, straight after the second `white`. Self `C=C/c P=P/p` for `flower=white`. The crop should be
   refused at line 5, as it is with U+200B, since NOTES.md refuses two words that "differ only by an
   invisible character". It's accepted, and gives 1/4 and 11 seeds, where the crop as it looks gives 7/16
   and 6. The phenotypes show `flower=white` twice. U+FFF9 does the same. Listing the trait's values
   catches it.

### For the owner to decide
1. **Should a target be able to ask for the sides of linked genes?** You asked that sides not matter, and
   README.md says so. But an offspring's own text is accepted as a target, and then plans for both of its
   arrangements. Self the sample's hybrid, `Color=C/c Pigment=P/p Pollen=L/l`. The offspring include
   `Color=C/C Pigment=P/p Pollen=l/L` at 9/5000, which takes 1,663 seeds. That text as the target gives
   493/5000 and 29 seeds, which have a 5% chance of giving that plant.
2. **Should a word that only looks like another be refused in more cases?** These two are close to limits
   that you've accepted, but can't be found by reading the crop.
   - Text from a PDF may have one character for "fl" (U+FB02). In bug 1's crop, write `flat` for both
     `white`s, the first with that character. `flower=flat` gives 3/16 and 15 seeds, where 7/16 and 6 are
     right. Listing the values catches it.
   - `gene Color C c; gene Pollen L l link Color Pollen 1%` is accepted if U+200B or a byte order mark comes
     just before `link`. The link is lost, as in the last review's third question: 47 seeds, where 11 are
     right.
