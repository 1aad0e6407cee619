# Reviews

## 2027-01-08, at d1c123a

No wrong odds or crashes were found. Two of README.md's promises, on time and memory, don't hold for very
large crops.

### What was tried
- 36,000 generated crops of up to seven genes went through the small caller, against a separate model in
  Python. They had skipping links, shuffled lines, keywords as names, 63-bit fractions and up to 1,000
  plants. The two agreed on which to refuse, and for the other 19,000, on every offspring, phenotype,
  order, seed count and plot.
- By hand: links at 0 and 50%, figures that nearly agree, repeated lines, odd characters, exact ties, and
  the limits on plants, rates and seeds.
- From C: 500,000 damaged or cut-off crops, eight threads that share a crop, plants kept across a change of
  links, and ten-gene crosses with long links and many rules.

### Bugs
1. **A plan takes seconds or minutes if its trait has thousands of rules.** A height that adds up over
   several genes can be written with a rule for each combination, as this script does for N genes:

       import itertools, sys
       genes, n = "ABCDEFGHIJ", int(sys.argv[1])
       for g in genes: print("gene", g, g, g.lower())
       for g, h in zip(genes, genes[1:]): print("link", g, h, "10%")
       print("trait height")
       for doses in itertools.product(range(3), repeat=n):
           words = [f"{g}={g if d else g.lower()}/{g if d == 2 else g.lower()}" for g, d in zip(genes, doses)]
           if sum(doses): print("if", *words, "then", f"h{sum(doses)}")
       print("otherwise h0")

   Self `A=A/a B=B/b … J=J/j`, and plan one plant of `height=hN` at 95%. That should take under a second,
   since README.md says so of any plan or plot once the cross is made. The owner's ticket (8417bc5) allows
   a few seconds at most. The cross took about a second each time, and then:

   | N | Rules | Plan | Plot of 200 seeds |
   |-|-|-|-|
   | 6 | 728 | 0.6 s | 0.6 s |
   | 7 | 2,186 | 1.5 s | 1.5 s |
   | 8 | 6,560 | 4.8 s | 5.1 s |
   | 9 | 19,682 | 30 s | 29 s |
   | 10 | 59,048 | 130 s | 143 s |

   The phenotypes took as long as the plan (timed up to N = 9). Compiling took 28 s for N = 10.

2. **Minor: the largest cross can take more than README.md's "up to 1.9 GB".** Give each of ten genes, A to
   J, four versions, as in `gene A A a y z`, and a trait such as `trait rust_race_A; if A=A/y then
   resistant; if A=A/z then tolerant; if A=y/_ then intermediate; otherwise susceptible`. Link B-C, E-F and
   H-I below 20%, and A-C, B-D, D-F, E-G, G-I and H-J from 20 to 40%, each to 17 decimal places. Cross
   `A=A/a …` with `A=y/z …`, and list the phenotypes. The process peaked at 2.11 GB. With nine links of
   12.3% it took 1.1 GB.

### For the owner to decide
Lines of a crop are separated by semicolons here, and the confidence is 95%. The first two crops begin
`gene A A a; gene B B b; gene C C c`.

1. **Should three figures that agree after rounding be accepted?** This is the open question in NOTES.md.
   `link A B 12.3%; link B C 8.1%; link A C 18.4%` is refused, since the gaps give 18.4074%. The reason
   doesn't give that figure. You asked to put all three in, and measured ones will seldom pass.
2. **Should a kept offspring be refused once its genes become linked?** You accepted this for an added
   link, with a warning in README.md. It also happens when a link is lowered from 50%, which the warning
   doesn't mention. With `link A B 10%; link B C 50%`, breed the hybrid of `A=A/A B=B/B C=c/c` and
   `A=a/a B=b/b C=C/C`. Change 50% to 20%, and cross it with `A=a/a B=b/b C=c/c`. `B=b/b C=c/c` gets 2/5 and
   6 seeds, where 1/10 and 29 are right. Adding `link A C 26%` to `link A B 10%` alone does the same.
3. **Should a mistyped link that runs on after a gene be refused too?** Only the exact word is, as you
   asked. `gene Color C c; gene Pollen L l Link Color Pollen 1%` is read as six versions and no link.
   Selfing `Color=C/c Pollen=L/l` for `Color=c/c Pollen=l/l` plans 47 seeds, where 11 are right.

Two limits that you've already accepted behave as README.md says. In a trait with no list, a typo takes some
of a value's odds, and so does `white` with a Cyrillic "е". A value that several rules mask is "impossible".
