# Odds for a plant cross

This is a library for C programs, which tells a breeder the odds before two plants are crossed. You
describe a crop's genes and traits, and choose two parents. It returns their offspring's proportions as
exact fractions, and how many seeds a trial needs to find the plants that you want.

Start with [Predicting a cross](#predicting-a-cross), [Sizing a trial](#sizing-a-trial) and
[Calling it from C](#calling-it-from-c). [What's proved](#whats-proved) and
[What's only tested](#whats-only-tested) say how far you can trust the answers. The rest is for looking
things up: [Writing a crop](#writing-a-crop), [Writing plants and targets](#writing-plants-and-targets),
[Mistakes that are hard to see](#mistakes-that-are-hard-to-see),
[Keeping plants when a crop changes](#keeping-plants-when-a-crop-changes) and
[Time and memory](#time-and-memory).

## Predicting a cross

A prediction takes a crop, two parent plants and a target, each written as text.

The **crop** gives the genes, and the traits that they cause. This is
[the sample crop](hosts/c/sweet_pea.crop) of sweet peas, without its comments:

    gene Color C c
    gene Pigment P p
    gene Pollen L l

    link Pigment Pollen 12%

    trait flower white purple red
      if Color=c/c then white
      if Pigment=P/_ then purple
      otherwise red

    trait pollen long round
      if Pollen=L/_ then long
      otherwise round

A `gene` line names a gene and its versions. The `link` says that Pigment and Pollen lie close together,
and are inherited separately only 12% of the time. A trait's first rule that applies decides, and `_` is
any version. That's how one gene masks another: a `c/c` plant is white, whatever its Pigment is.

A **plant** has two copies of every gene, and is written with the version of each, as in
`Color=C/c Pigment=P/p Pollen=L/l`. The **target** is what you want in an offspring, such as
`flower=red pollen=long`.

Run these commands in this folder, to build the library and its small caller, `predict`:

    stet build --lib c odds.stet -o dist/c
    cc -O2 -iquote dist/c hosts/c/predict.c dist/c/odds_rt.c dist/c/libodds.a -pthread -o dist/predict

Give the caller the crop, the two parents, the target, and how confident you want to be of finding it:

    dist/predict hosts/c/sweet_pea.crop 'Color=C/c Pigment=P/p Pollen=L/l' \
      'Color=c/c Pigment=p/p Pollen=l/l' 'flower=red pollen=long' 95%

It lists each kind of offspring, then each **phenotype**, or combination of traits, and ends with:

    Wanted
      flower=red pollen=long  3/100 (3%)
    Seeds needed: 99

So 3 seeds in 100 meet the target, and if you sow 99, you can be 95% sure of at least one such plant. A
target that no offspring can meet is reported as `impossible`, with no seed count.

## Sizing a trial

Those 99 seeds are for one plant, from seeds that all grow. Say that you need five plants, that four
seeds in five grow, and that your plot holds 200:

    dist/predict hosts/c/sweet_pea.crop 'Color=C/c Pigment=P/p Pollen=L/l' \
      'Color=c/c Pigment=p/p Pollen=l/l' 'flower=red pollen=long' 95% \
      --plants 5 --germination 80% --sown 200

That ends with:

    Wanted
      flower=red pollen=long  3/100 (3%)
    Seeds needed: 379
    Confidence with 200 seeds: 52.5511%

So the plot gives five such plants only about half the time, and 95% takes 379 seeds. The options go in
any order:

- `--plants` is how many wanted plants you need at least, from 1 to 1,000. The default is 1.
- `--germination` is the chance that a seed grows, whatever its genes. It's above 0 and at most 1, and
  the default is 1. The 3/100 is the chance that a seed meets the target, whatever the rate.
- `--sown` asks what that many seeds buy, from 0 to 2^63 - 1. The figure is rounded down to the millionth,
  so it's 100% only if success is certain. An impossible target gives `impossible`, and no figure.

A bad value gives a reason and exit 1. An unknown or repeated option, or one with no value, gives the
usage and exit 2.

## Calling it from C

Start from a copy of [predict.c](hosts/c/predict.c), which shows the calls in use. The build writes
dist/c/odds.h, which documents each. To ship the library, write `stet release` in place of `stet build`.

| Call | Returns | Free it with |
|-|-|-|
| `odds_Crop_compile` | The compiled crop | `odds_drop_Crop` |
| `odds_Crop_read_plant`, `odds_Crop_write_plant` | A plant from text, or text from a plant | `odds_drop_Plant`, `odds_drop_Text` |
| `odds_Progeny_of` | The cross of two plants | `odds_drop_Progeny` |
| `odds_Progeny_offspring` | Each kind of plant and its chance. Any can be the next parent | Nothing, as the progeny owns them |
| `odds_Progeny_phenotypes` | Each combination of traits and its chance | `odds_drop_PhenotypeList` |
| `odds_Progeny_plan_with` | `sow` with a chance and a seed count, `impossible`, or `too_rare` if the count is over 2^63 - 1 | `odds_drop_Plan` |
| `odds_Progeny_plan` | The same, for one plant from seeds that all grow | `odds_drop_Plan` |
| `odds_Progeny_plot_confidence` | The `millionths` of confidence that some seeds buy, or `impossible` | Nothing |
| `odds_Ratio_parse` | A confidence or a rate from text. `(odds_Ratio){95, 100}` also works | Nothing |
| `odds_Fraction_text`, `odds_Fraction_to_float` | A chance in lowest terms, or the nearest double | `odds_drop_Text` |

Once the cross is made, the trial above is:

    odds_TrialOptions options = {.plants = 5, .germination = {80, 100}};  // C has to give both.
    odds_PlanOrProblem plan = odds_Progeny_plan_with(&progeny, wanted, &options, &(odds_Ratio){95, 100});
    odds_PlotConfidenceOrProblem plot = odds_Progeny_plot_confidence(&progeny, wanted, &options, 200);
    // Check each one's kinds. Here plan.ok.sow.seeds is 379, and plot.ok.millionths is 525511.

Bad input gives a result whose `failed` has a message, and for a crop a line number, which is 0 if the
crop has no genes or isn't UTF-8. Free that with `odds_drop_Problem`.

The library keeps no state of its own, and touches no files. Threads may share a crop or a progeny.
Running out of memory ends the process, unless the call is inside `odds_TRY`. Leave a call a little over
1 MiB of stack. If you fill in an `odds_Fraction` yourself, keep to its conditions in odds.h, since a zero
denominator or a zero top limb stops the process too.

## What's proved

These hold for every call that returns. **They start from the compiled crop and the two plants, and not
from the text that you wrote.** The proofs judge the code by a separate, plain statement of what
[links](src/inheritance.stet), [links that skip a gene](src/linkage.stet), [rules](src/masking.stet) and
[too few plants](src/shortfall.stet) mean. They take Stet's `big`, `unicode` and `sha256` as given.

### The offspring
- The offspring's chances are each above zero, and add up to exactly one. So do the phenotypes'.
- Swapping the parents changes nothing.
- At every gene, each offspring has one version from each parent, and so none that neither has.
- Every kind of offspring that the parents can have is listed once, however rare, with exactly the
  chance that the compiled crop gives it.
- A trait's value is that of its first rule that applies, however many it has, or else its `otherwise`.
  Every combination that a seed can show is listed once, with the chance that a seed shows it.
- A trait that lists its values never shows any other.

### Plans and plots
- A plan says `impossible` exactly when no seed of those parents can meet every word of the target,
  whether about a trait or a gene. Otherwise it has the chance that a seed does. Neither answer depends on
  how many plants you need, or on the germination rate.
- The seed count is the fewest that give your plants with your confidence, at your germination rate, with
  no rounding error. A plan says `too_rare` exactly when 2^63 - 1 seeds aren't enough.
- A plot's confidence is its exact chance of enough plants, rounded down to the millionth. It's 100% only
  if success is certain, and 0 with fewer seeds than plants.
- A plot is `impossible` exactly when the plan is. For a confidence in whole millionths, the planned seeds
  or more buy at least that, and any fewer buy less.
- A plan or a plot is refused if the number of plants, the rate, the plan's confidence or the plot's seeds
  are out of range. Otherwise it's refused only for its target.

### Safe calls
- Every plant that's read or bred has the [fingerprint](#keeping-plants-when-a-crop-changes) of its crop's
  gene list. A crop crosses or writes a plant exactly when it has that crop's fingerprint, two of its
  versions of each gene, and no other genes.
- Compiling a crop, reading or writing a plant, reading a chance and listing the phenotypes always end
  and never panic, given enough memory. A cross always ends.

### Skipping links
A [link that skips a gene](#links-that-skip-a-gene) spans two gaps, which are the stretches between
neighboring genes. These are proved of the one step of compiling that works gaps out from such links:

- Skipping links are accepted exactly when each spans a gap with its own line below 50%, and the gaps with
  no line can be given figures from 0 to 50% that make every line exactly true.
- The chance that genes are separated at exactly one of a skipping link's two gaps is then just what its
  line says. A gap with its own line keeps that figure, and nothing else in the map changes.
- The order of the skipping links changes neither the gaps nor whether they're accepted.
- The fraction that's worked out from two gaps, for a refusal to offer, is the only figure that fits them.

## What's only tested

Whole crosses, from text to plan, are compared with textbook ratios, and with a plain model on maps of up
to ten genes and four traits. Those and other tests check the following.

### Reading text
- The text of a crop, a plant or a chance is read as it's meant, and a plant is written as it's read. That
  includes names that look the same, odd line breaks and comments.
- The right texts and targets are refused, such as a link that skips several genes, names one twice, or is
  a second for the same two.
- The order of the link lines, and of the two genes in one, changes neither the odds nor whether a crop is
  accepted.
- The step that works gaps out is given your link lines, and the compiled crop uses its answer. Added up,
  the offspring inherit a skipping link's genes separately as often as its line says.
- The right refusals offer a figure, for the right two gaps, and write it in lowest terms.
- Listing a trait's values changes no odds.

### Answers and calls
- A fingerprint changes with any edit to the gene list, and with nothing else. That also relies on
  SHA-256, for which no two texts with the same hash are known.
- The offspring and the phenotypes come in the right order.
- A fraction's text is in lowest terms, and its double is the nearest, even if it's far over 64 bits.
- A cross never panics. A plan, a plot's confidence and a fraction's text or double end and never panic,
  even when a confidence is met exactly. The library's indexes and sums are proved to be in range, but a
  few assumptions, such as that a divisor isn't zero, are checked as it runs.
- The C interface and the small caller work. test/hosts.sh runs them under sanitizers.
- Thousands of rules are answered soon, which test/many_rules.sh and slow/ten_genes.sh time. The largest
  cross's [peak memory](#time-and-memory) is measured by slow/peak_memory.sh.

## Writing a crop

A crop has up to 10 genes. List them in map order, which is their order along the chromosomes, and each
before any line that names it. A comment begins with `#`, at the start of a line or after a space.

### Links
The stretch between two neighboring genes is a **gap**. Two genes **part** when they're inherited
separately, and a link gives the chance of that.

A link is from 0 to 50%, written as `12%`, `0.12` or `3/25`. Two genes can have only one. Neighbors with
none are unlinked, and part 50% of the time, unless a link that skips a gene gives their gap a figure.

### Links that skip a gene
A link may skip one gene. Say that you know how often a gene's two neighbors part from each other, and
have the gene's own figure for only one of them:

    gene A A a
    gene B B b
    gene C C c
    link A B 10%
    link A C 26%   # so B and C part 20% of the time

A and C part when genes part at exactly one of the two gaps, and 10% × 80% + 90% × 20% is 26%.

- One of the two gaps needs its own line, below 50%, before or after. One that's only worked out doesn't
  count. If the other gap has no line, it's worked out exactly.
- You may give all three figures, but **they have to agree exactly,** and so do two skipping links that
  work out the same gap. Otherwise a skipping link is refused, as it is if it's below one of its gaps.
  If your measurements disagree, leave out the one that you trust least.
- If both gaps have their own lines, and one is below 50%, the refusal gives the figure that would fit, in
  lowest terms. For gaps of 12.3% and 8.1% that's `92037/500000`, so 18.4% was only rounded. Write that
  fraction, or leave the skipping link out, as you have to if a side of the fraction is 2^63 or more.

### Traits
- A trait's rules are tried from the top, and every trait ends with `otherwise`.
- A rule may ask about several genes, as in `if Color=C/_ Pigment=p/p then red`. In a rule, `C/c` means
  the same as `c/C`.
- A trait may list its values after its name, in any order. Its lines then have to give each of those,
  and no other.
- A rule is refused if one earlier rule always masks it, but not if several do between them. After
  `if Color=C/_` and `if Color=c/c`, a third rule never applies, so a value that only it gives is
  impossible in every cross, even if it's listed.

## Writing plants and targets

A plant gives every gene of its crop. The versions before its slashes are one **side**, and those after
them are the other. Sides matter for linked genes, since each side is one chromosome. The plant
`Color=C/c Pigment=P/p Pollen=L/l` has P and L together, and one with `Pollen=l/L` breeds differently.

A target names traits, genes or both, each once, as in `flower=red Color=C/C Pollen=L/_`, and a plant has
to meet every word. A word with `/` asks about a gene as a rule does, so sides don't matter, even for
linked genes, and a masked gene still counts. Any other word is about a trait, so a gene and a trait may
share a name.

Since a target ignores sides, **an offspring's own text plans for both of its arrangements:**
`Pigment=P/p Pollen=l/L` also counts the plants with `Pigment=P/p Pollen=L/l`, which may be far commoner.

## Mistakes that are hard to see

### Typos in a value
**In a trait with no list of values, a typo isn't caught:** `whte` is a new value, and takes some of the
odds of `white`. In a trait that lists its values, it's refused.

### Lines that run on
A version can't be named `gene`, `link` or `trait`, so if such a line is joined to the end of a gene's,
it's refused. That goes only for those exact words, so **a mistyped one that runs on isn't caught:**
`gene Pollen L l Link Color Pollen 1%` has six versions and no link.

### Words that look alike
A crop is refused if two of its words differ only by invisible characters, or by whether an accent and its
letter are one character or two. The invisible ones are Unicode's default-ignorable and format (Cf)
characters, and U+2800, the Braille blank. **Other look-alikes aren't caught in a trait with no list,**
such as a Cyrillic letter or a joined "fl".

## Keeping plants when a crop changes

**A plant belongs to the gene list that it was read or bred with:** the genes' names and each gene's
versions, in order. Any crop with that list accepts it, whatever its links, traits, spacing and comments,
and even after the first crop is freed. Any other crop refuses to cross or write it. So keep a pedigree's
plants as text too, and read them again after you edit a `gene` line.

**After any edit that links two genes that were unlinked, breed the offspring that you kept again.** That
includes adding a link, lowering one from 50%, and adding or lowering one that skips a gene. A cross doesn't
keep the sides of genes that it takes to be unlinked, and nor does its offspring's text. Such a plant is
still accepted, but its sides may be the wrong way round, and then so are its odds.

An `odds_Plant` has the list's `fingerprint`, which is a SHA-256 hash, and its versions' positions in the
list, counting from 0. To fill one in yourself, copy the fingerprint of any plant that was read or bred
with the list that your positions refer to. If you store the positions, store the fingerprint with them.

    odds_Pair pairs[] = {{0, 1}, {0, 0}, {1, 1}};  // Color=C/c Pigment=P/P Pollen=l/l
    odds_Plant plant = {.pairs = {pairs, 3, 0}, .fingerprint = other_plant.fingerprint};

## Time and memory

The largest cross has 1,048,576 kinds of offspring. With ten traits, as many phenotypes, and links of 17 to 19
digits, six of which skip a gene, making it and listing its phenotypes peaked at about 2.2 GB on 64-bit Linux.
**That's a measurement, and not a ceiling.** Memory grows with:

- The kinds of offspring, and each progeny or list of phenotypes that you haven't freed.
- The links' digits, most of all in gaps that are worked out. With nine links of 12.3%, that peak was 1.1 GB.
- The number of phenotypes and the length of their text, so with more traits or longer names. The cross
  alone peaked at 1.3 GB, and with twenty traits in place of ten, the phenotypes took that to 2.6 GB.

These times are in seconds, measured on one core of an AMD EPYC server. They aren't limits either. Each crop
has ten linked genes, and each gene is mixed in both parents.

| Crop | Kinds of offspring | Compile | Cross | Plan or plot | Phenotypes |
|-|-:|-:|-:|-:|-:|
| Two versions of each gene, and a trait with two rules | 524,800 | under 0.01 | 0.9 | 0.04 | 0.08 |
| A rule for each combination of eight of those genes: 6,560 rules | 524,800 | 0.1 to 0.6 | 0.9 | 0.1 to 0.3 | 0.1 to 0.3 |
| A rule for each combination of all ten: 59,048 rules | 524,800 | 10 to 60 | 0.9 | 0.2 to 0.5 | 0.2 to 0.5 |
| Four versions of each gene, and ten traits with three rules each | 1,048,576 | under 0.01 | 1.3 | 0.08 | 2.3 |
| Those genes, and 4,096 overlapping rules about the last four | 1,048,576 | 0.03 | 1.3 | 1.2 | 1.2 |

- Compiling grows with the square of a trait's rules, and is slowest if they're in no order.
- A cross grows with the kinds of offspring, which each gene can multiply by four, and with the links' digits.
- A plan, a plot and the phenotypes grow with the kinds of offspring, and with the traits that they ask
  about. They also grow with a trait's rules, most of all if those overlap or only ask about the map's last
  genes. Planning for 1,000 plants added up to 0.2 s.
