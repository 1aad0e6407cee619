// Tests whole crosses against a plain model, which follows every way that a seed can come about.
// The library only gets the model's text, so this tests its readers too.

import big { Nat }
import random { Rng }
import /src/chance { Fraction }
import /src/crop { Crop }
import /src/input { Problem }
import /src/plan { Trial }
import /odds { Progeny }
import ./helpers { cross, nat, ratio }

type GeneCount = Int where 1 <= it <= 10
type Genotype = List<(Int, Int)>

// A gene, and the chance that it parts from the one before it, which may go unwritten if it's half
// or a skipping link gives it. `skip` is the chance that it parts from the one before that.
data Locus { versions: Int, apart: Int, out_of: Int, written: Text?, skip: Text? = none }

// Asks one gene for two versions, or for one if `other` is none.
data Mask { gene: Int, version: Int, other: Int? }
data Rule { masks: List<Mask>, value: Int }

// A trait is its rules, and has the value 0 if none applies.
data Model { loci: List<Locus>, traits: List<List<Rule>>, mother: Genotype, father: Genotype }

data Meeting { child: Genotype, weight: Nat }

// Each bit of `sides` says which of the parent's two copies of a gene the gamete takes.
fn Model.gametes(self, parent: Genotype) -> Map<List<Int>, Nat> {
  var found = Map<List<Int>, Nat>()
  for sides in 0..(1 << parent.size) {
    var gamete = List<Int>(), weight = nat(1)
    for at, locus in @loci {
      side = (sides >> at) & 1
      gamete.push(if side == 0 { parent[at].0 } else { parent[at].1 })
      if at == 0 { continue }
      stays = side == ((sides >> (at - 1)) & 1)
      weight = weight.mul(nat(if stays { locus.out_of - locus.apart } else { locus.apart }))
    }

    if not weight.is_zero() { found[gamete] = weight.add(found.get(gamete) else nat(0)) }
  }

  found
}

// Returns every meeting of an egg and a pollen grain that can happen.
fn Model.meetings(self) -> List<Meeting> {
  pollen = @gametes(@father)
  var found = List<Meeting>()
  for egg, egg_weight in @gametes(@mother) {
    for grain, grain_weight in pollen {
      child = List.filled_by(egg.size, at => (egg[at], grain[at]))
      found.push(Meeting { child, weight: egg_weight.mul(grain_weight) })
    }
  }

  found
}

fn total(meetings: [Meeting]) -> Nat {
  var sum = nat(0)
  for meeting in meetings { sum = sum.add(meeting.weight) }
  sum
}

fn is_share(chance: Fraction, meetings: [Meeting], whole: Nat) -> Bool {
  chance.numerator.mul(whole) == chance.denominator.mul(total(meetings))
}

// Splits a plant into its pairs of chromosomes, and forgets which parent gave which.
fn Model.chromosomes(self, plant: Genotype) -> List<List<List<Int>>> {
  var pairs = List<List<List<Int>>>(), start = 0
  for end in 1..=plant.size {
    if @loci.get(end) is some(next) and 2 * next.apart != next.out_of { continue }
    piece = plant[start..end]
    pairs.push([piece.map(pair => pair.0), piece.map(pair => pair.1)].sorted())
    start = end
  }

  pairs
}

fn Mask.covers(self, pair: (Int, Int)) -> Bool {
  (left, right) = pair
  (left == @version and right == (@other else right))
    or (right == @version and left == (@other else left))
}

fn Model.shows(self, about: Int, plant: Genotype) -> Int {
  for rule in @traits[about] {
    if rule.masks.all(mask => mask.covers(plant[mask.gene])) { return rule.value }
  }

  0
}

fn Model.phenotype(self, plant: Genotype) -> Text {
  List.filled_by(@traits.size, about => "t{about}=v{@shows(about, plant)}").join(" ")
}

fn Rule.allows(self, gene: Int, pair: (Int, Int)) -> Bool {
  @masks.all(mask => mask.gene != gene or mask.covers(pair))
}

// Returns true if this rule applies to some plant that the earlier one doesn't.
fn Rule.gets_past(self, earlier: Rule, loci: [Locus]) -> Bool {
  for gene, locus in loci {
    for n in 0..locus.versions * locus.versions {
      pair: (Int, Int) = (n / locus.versions, n % locus.versions)
      if @allows(gene, pair) and not earlier.allows(gene, pair) { return true }
    }
  }

  false
}

// A model is drawn from a seed, since its plants and rules have to fit its genes.
fn Model.draw(edit rng: Rng, genes: GeneCount) -> Model {
  var loci = List.filled_by(genes, _ => draw_locus(edit rng))
  draw_skips(edit rng, edit loci)
  Model {
    traits: List.filled_by(1 + rng.below(4), _ => draw_trait(edit rng, loci)),
    mother: draw_parent(edit rng, loci),
    father: draw_parent(edit rng, loci),
    loci,
  }
}

fn draw_locus(edit rng: Rng) -> Locus {
  unlinked = Locus {
    versions: [1, 2, 2, 3, 3, 4][rng.below(6)],
    apart: 1,
    out_of: 2,
    written: none,
  }

  out_of = [2, 100, 10.pow(18), 3 + rng.below(20), Int.max_value() - rng.below(20)][rng.below(5)]
  if out_of == 2 { return unlinked }

  most = out_of / 2
  apart = [0, 1, most - 1, most, rng.below(most), rng.below(most)][rng.below(6)]
  written = if out_of == 100 {
    "{apart}%"
  } else if out_of == 10.pow(18) {
    "0.{apart.zero_pad(18)}"
  } else {
    "{apart}/{out_of}"
  }

  Locus { ..unlinked, apart, out_of, written }
}

// Adds a skipping link across each of some pairs of gaps, and may drop the line for one of the two.
fn draw_skips(edit rng: Rng, edit loci: [Locus]) {
  for at in 2 + rng.below(2)..loci.size by 2 {
    (kept, other) = if rng.below(2) == 0 { (at - 1, at) } else { (at, at - 1) }
    (a, b) = (loci[kept], loci[other])
    if 2 * a.apart == a.out_of { continue }

    out_of = a.out_of.checked_mul(b.out_of) else continue
    apart = a.apart * (b.out_of - b.apart) + (a.out_of - a.apart) * b.apart
    loci[at].skip = "{apart}/{out_of}"
    if rng.below(3) > 0 { loci[other].written = none }
  }
}

// Returns up to `count` different numbers that are below `limit`, in any order.
fn draw_places(edit rng: Rng, count: Int, limit: Int) -> List<Int> {
  var places: List<Int> = List.filled_by(limit, at => at)
  rng.shuffle(edit places)
  places.truncate(count)
  places
}

// A parent's versions differ at four genes at most, which keeps a cross to 256 meetings.
fn draw_parent(edit rng: Rng, loci: [Locus]) -> Genotype {
  mixed = draw_places(edit rng, 4, loci.size)
  List.filled_by(loci.size, at => {
    left: Int = rng.below(loci[at].versions)
    (left, if mixed.has(at) { rng.below(loci[at].versions) } else { left })
  })
}

fn draw_trait(edit rng: Rng, loci: [Locus]) -> List<Rule> {
  var rules = List<Rule>()
  for _ in 0..rng.below(7) {
    rule = draw_rule(edit rng, loci)
    if rules.all(earlier => rule.gets_past(earlier, loci)) { rules.push(rule) }
  }

  rules
}

// These ask about most of the genes, so that few are masked by a single earlier one.
fn draw_long_trait(edit rng: Rng, loci: [Locus]) -> List<Rule> {
  var rules = List<Rule>()
  for _ in 0..rng.below(400) {
    rule = draw_rule(edit rng, loci, least_masks: loci.size / 2)
    if rules.all(earlier => rule.gets_past(earlier, loci)) {
      rules.push(Rule { ..rule, value: rules.size + 1 })
    }
  }

  rules
}

fn draw_rule(edit rng: Rng, loci: [Locus], least_masks: Int = 1) -> Rule {
  count = least_masks + rng.below(3)
  genes = draw_places(edit rng, count, loci.size)
  masks = genes.map(gene => Mask {
    gene,
    version: rng.below(loci[gene].versions),
    other: if rng.below(3) == 0 { rng.below(loci[gene].versions) } else { none },
  })

  Rule { masks, value: rng.below(4) }
}

fn Mask.text(self) -> Text {
  "G{@gene}={@version}/{if @other is some(other) { "{other}" } else { "_" }}"
}

fn Model.description(self) -> Text {
  var text = ""
  for at, locus in @loci {
    text += "gene G{at} {List.filled_by(locus.versions, version => "{version}").join(" ")}\n"
    if locus.skip is some(chance) { text += "link G{at - 2} G{at} {chance}\n" }
    if at > 0 and locus.written is some(chance) { text += "link G{at - 1} G{at} {chance}\n" }
  }

  for about, rules in @traits {
    // Half of the traits list their values, which changes none of the model's answers.
    values = Set.of(rules.map(rule => "v{rule.value}") + ["v0"]).keys().sorted()
    text += "trait t{about} {if (about + @loci.size) % 2 == 0 { values.join(" ") } else { "" }}\n"
    for rule in rules {
      text += "if {rule.masks.map(mask => mask.text()).join(" ")} then v{rule.value}\n"
    }

    text += "otherwise v0\n"
  }

  text
}

fn plant_text(plant: Genotype) -> Text {
  List.filled_by(plant.size, at => "G{at}={plant[at].0}/{plant[at].1}").join(" ")
}

fn Model.progeny(self) -> Progeny {
  cross(@description(), plant_text(@mother), plant_text(@father))
}

test "the offspring are the model's, each once and in order" (seed: u64, genes: GeneCount) {
  var rng = random.new(seed)
  model = Model.draw(edit rng, genes)
  all = model.meetings()
  whole = total(all)
  var unlisted = all.group_by(meeting => model.chromosomes(meeting.child)), order = List<Genotype>()
  progeny = model.progeny()
  for kind in progeny.offspring() {
    child: Genotype = kind.plant.pairs.map(pair => (pair.left, pair.right))
    alike = unlisted.swap_remove(model.chromosomes(child))
    expect alike is some(meetings) and is_share(kind.chance, meetings, whole)
    order.push(child)
  }

  expect unlisted.is_empty()
  expect order.is_sorted()
}

test "the phenotypes are the model's, with the likeliest first" (seed: u64, genes: GeneCount) {
  var rng = random.new(seed)
  model = Model.draw(edit rng, genes)
  all = model.meetings()
  whole = total(all)
  var unlisted = all.group_by(meeting => model.phenotype(meeting.child)), previous = copy whole
  for phenotype in model.progeny().phenotypes() {
    meetings = unlisted.swap_remove(phenotype.traits) else panic("the model has this phenotype")
    expect is_share(phenotype.chance, meetings, whole)
    expect total(meetings).compare(previous) <= 0
    previous = total(meetings)
  }

  expect unlisted.is_empty()
}

test "the plan for one or more traits is the model's" (seed: u64, genes: GeneCount) {
  var rng = random.new(seed)
  model = Model.draw(edit rng, genes)
  all = model.meetings()
  progeny = model.progeny()
  for count in 1..=model.traits.size {
    // Most values are ones that some seed shows, so that it's their combination that's in doubt.
    abouts = draw_places(edit rng, count, model.traits.size)
    wishes = abouts.map(about => {
      (
        about,
        if rng.below(5) == 0 { 0 } else { model.shows(about, all[rng.below(all.size)].child) },
      )
    })

    met = all.filter(
      meeting => wishes.all(((about, value)) => model.shows(about, meeting.child) == value)
    )
    wanted = wishes.map(((about, value)) => "t{about}=v{value}").join(" ")

    // 90% takes about 2.3026 wanted plants on average, when they're rare.
    in_most_seeds = total(met).mul(nat(Int.max_value())).mul(nat(1000))
    match progeny.plan(wanted, ratio("90%")) {
      :impossible => expect met.is_empty()
      :sow(trial) => {
        expect is_share(trial.chance, met, total(all))
        expect in_most_seeds.compare(total(all).mul(nat(2302))) > 0
      }
      :too_rare(chance) => {
        expect not met.is_empty() and is_share(chance, met, total(all))
        expect in_most_seeds.compare(total(all).mul(nat(2303))) < 0
      }
    }
  }
}

test "however many rules a trait has, the first that applies decides" (seed: u64) {
  var rng = random.new(seed)
  genes = 4 + rng.below(7)
  var model = Model.draw(edit rng, genes)
  model.traits = List.filled_by(2, _ => draw_long_trait(edit rng, model.loci))
  all = model.meetings()
  whole = total(all)
  progeny = model.progeny()
  phenotypes = progeny.phenotypes()
  expected = all.group_by(meeting => model.phenotype(meeting.child))
  expect phenotypes.size == expected.size
  for phenotype in phenotypes {
    expect expected.get(phenotype.traits) is some(met) and is_share(phenotype.chance, met, whole)
  }

  wanted = phenotypes[rng.below(phenotypes.size)]
  plan = progeny.plan(wanted.traits, ratio("90%"))
  expect plan is :sow(Trial { chance, .. }) | :too_rare(chance) and chance == wanted.chance
}

test "the chance of some genes, with or without a trait, is the model's" (
  seed: u64,
  genes: GeneCount,
) {
  var rng = random.new(seed)
  model = Model.draw(edit rng, genes)
  all = model.meetings()
  progeny = model.progeny()
  for _ in 0..4 {
    masks = draw_rule(edit rng, model.loci).masks
    var words = masks.map(mask => mask.text())
    var met = all.filter(meeting => masks.all(mask => mask.covers(meeting.child[mask.gene])))
    if rng.below(2) == 0 {
      value = model.shows(0, all[rng.below(all.size)].child)
      words.push("t0=v{value}")
      met.retain(meeting => model.shows(0, meeting.child) == value)
    }

    rng.shuffle(edit words)
    match progeny.plan(words.join(" "), ratio("90%")) {
      :impossible => expect met.is_empty()
      :sow(Trial { chance, .. }) | :too_rare(chance) => {
        expect not met.is_empty() and is_share(chance, met, total(all))
      }
    }
  }
}

test "a rule is refused exactly when one earlier rule always masks it" (seed: u64) {
  var rng = random.new(seed)
  var model = Model.draw(edit rng, each(1, 2, 3))
  earlier = copy model.traits[0]
  rule = draw_rule(edit rng, model.loci)
  model.traits[0].push(rule)
  if earlier.all(other => rule.gets_past(other, model.loci)) {
    expect Crop.compile(model.description()) succeeds
  } else {
    expect Crop.compile(model.description()) fails Problem {
      message: "this rule can never apply, because an earlier one always masks it",
      line: _,
    }
  }
}
