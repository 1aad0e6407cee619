// Tests whole crosses against a plain model, which follows every way that a seed can come about.

import big { Nat }
import /src/chance { Fraction, Ratio }
import /src/crop { Crop }
import /odds { Progeny }

type Version = Int where 0 <= it <= 2
type Place = Int where 0 <= it <= 3

table Linkage | percent: Int {
  complete    | 0
  tight       | 1
  loose       | 30
  nearly_free | 49
  free        | 50
}

// A gene, its linkage to the one before it, and the two parents' versions of it.
data Locus { linkage: Linkage, mother: [Version; 2], father: [Version; 2] }

// A rule that asks one gene for two versions, or for one if `other` is none.
data Mask { gene: Place, version: Version, other: Version? }

type Child = List<(Int, Int)>

const whole = 2_000_000 * 2_000_000

// Returns the chance, in 2,000,000ths, that a gamete takes these sides of the four genes.
fn side_weight(loci: [Locus; 4], sides: [Int]) -> Int {
  var weight = 1
  for at in 1..4 {
    percent = loci[at].linkage.percent
    weight *= if sides[at] == sides[at - 1] { 100 - percent } else { percent }
  }

  weight
}

// Returns every meeting of an egg and a pollen grain that can happen, with its share of `whole`.
fn meetings(loci: [Locus; 4]) -> List<(Child, Int)> {
  all_sides = List.filled_by(16, n => [n / 8, n / 4 % 2, n / 2 % 2, n % 2])
  var found = List<(Child, Int)>()
  for egg in all_sides {
    for pollen in all_sides {
      child: Child =
        List.filled_by(4, at => (Int(loci[at].mother[egg[at]]), Int(loci[at].father[pollen[at]])))
      weight = side_weight(loci, egg) * side_weight(loci, pollen)
      if weight > 0 { found.push((child, weight)) }
    }
  }

  found
}

// Returns true if two plants have the same pair of each chromosome, whichever way round.
fn are_alike(loci: [Locus; 4], one: Child, other: Child) -> Bool {
  var start = 0
  for end in 1..=4 {
    if end < 4 and loci[end].linkage is not :free { continue }
    turned = other[start..end].map(((left, right)) => (right, left))
    if one[start..end] != other[start..end] and one[start..end] != turned { return false }
    start = end
  }

  true
}

fn Mask.covers(self, child: Child) -> Bool {
  (left, right) = child[@gene]
  (left == @version and right == (@other else right))
    or (right == @version and left == (@other else left))
}

fn Mask.text(self) -> Text {
  "G{@gene}={@version}/{if @other is some(other) { "{other}" } else { "_" }}"
}

fn color(mask: Mask, masked: Mask, child: Child) -> Str {
  if mask.covers(child) { "white" } else if masked.covers(child) { "purple" } else { "red" }
}

fn cross(loci: [Locus; 4], traits: Str) -> Progeny {
  var description = "", mother = "", father = ""
  for at, locus in loci {
    description += "gene G{at} 0 1 2\n"
    if at > 0 {
      description += "link G{at - 1} G{at} {locus.linkage.percent}%\n"
    }

    mother += " G{at}={locus.mother[0]}/{locus.mother[1]}"
    father += " G{at}={locus.father[0]}/{locus.father[1]}"
  }

  crop = Crop.compile(description + traits)
  Progeny.of(crop, crop.read_plant(mother), crop.read_plant(father))
}

fn is_share(chance: Fraction, weight: Int) -> Bool {
  chance.numerator.mul(Nat.from_u64(whole)) == chance.denominator.mul(Nat.from_u64(u64(weight)))
}

test "the offspring are the model's" (loci: [Locus; 4]) {
  progeny = cross(loci, "")
  all = meetings(loci)
  var total = 0
  for kind in progeny.offspring() {
    child: Child = kind.plant.pairs.map(pair => (pair.left, pair.right))
    weight = all.sum(((met, share)) => if are_alike(loci, child, met) { share } else { 0 })
    expect is_share(kind.chance, weight)
    total += weight
  }

  expect total == whole
}

test "the phenotypes and the plan are the model's" (loci: [Locus; 4], mask: Mask, masked: Mask) {
  // With the two rules on one gene, the second might never apply, and so be refused.
  second = if masked.gene == mask.gene { Mask { ..masked, gene: 3 - mask.gene } } else { masked }
  progeny = cross(
    loci,
    "trait color\nif {mask.text()} then white\nif {second.text()} then purple\notherwise red",
  )

  for value in ["white", "purple", "red"] {
    weight = meetings(loci)
      .sum(((child, share)) => if color(mask, second, child) == value { share } else { 0 })
    listed = progeny.phenotypes().filter(phenotype => phenotype.traits == "color={value}")
    plan = progeny.plan("color={value}", Ratio { numerator: 9, denominator: 10 })
    if weight == 0 {
      expect listed.is_empty() and plan is :impossible
    } else {
      expect listed.size == 1 and is_share(listed[0].chance, weight)
      expect plan is :sow(trial) and is_share(trial.chance, weight)
    }
  }
}

const sound_description = """
  gene A A a
  gene B B b
  link A B 1/8
  trait t
    if A=a/a B=B/_ then x
    otherwise y
  """

test "damaged input is used or refused, and never panics" (edits: List<(u8, u8)>, input: Place) {
  var inputs = [sound_description, "A=A/a B=b/B", "t=x", "95%"].map(text => copy text.bytes)
  edit damaged = inputs[input]
  for (at, byte) in edits.first_items(3) {
    damaged[Int(at) % damaged.size] = if byte < 200 {
      sound_description[Int(byte) % sound_description.size]
    } else {
      byte
    }
  }

  predict(inputs) catch problem { expect not problem.message.is_empty() }
}

fn predict(inputs: [List<u8>]) {
  crop = Crop.compile(inputs[0])
  parent = crop.read_plant(inputs[1])
  progeny = Progeny.of(crop, parent, parent)
  expect not progeny.phenotypes().is_empty()
  if Ratio.parse(inputs[3]) is some(confidence) { _ = progeny.plan(inputs[2], confidence) }
}
