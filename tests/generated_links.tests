// Tests generated sets of link lines, which needn't agree with each other.

import big { Nat }
import random { Rng }
import /src/chance { Fraction }
import /src/crop { Crop }
import /odds { Progeny }
import ./helpers { kinds_text, nat }

pub type FewGenes = Int where 3 <= it <= 6

data Link { one: Int, other: Int, apart: Int, out_of: Int }

// These often agree, as 10% and 20% give 26%, 10% and 25% give 30%, and 20% and 25% give 35%.
const gap_percents = [0, 10, 20, 25, 50]
const skip_percents = [10, 20, 26, 30, 35, 50]

fn draw_links(edit rng: Rng, genes: FewGenes) -> List<Link> {
  var links = List<Link>()
  for at in 1..genes {
    if rng.below(3) > 0 {
      links.push(Link { one: at - 1, other: at, apart: gap_percents[rng.below(5)], out_of: 100 })
    }

    if at > 1 and rng.below(2) == 0 {
      links.push(Link { one: at - 2, other: at, apart: skip_percents[rng.below(6)], out_of: 100 })
    }
  }

  links
}

// Each figure barely changes, but takes nearly all of its 63 bits.
fn lengthen(edit links: [Link], edit rng: Rng) {
  for edit link in links {
    link.apart *= Int.max_value() / 101
    link.out_of = Int.max_value() - rng.below(1000)
  }
}

fn describe(links: [Link], genes: FewGenes) -> Text {
  lines = List.filled_by(genes, at => "gene G{at} 0 1")
    + links.map(link => "link G{link.one} G{link.other} {link.apart}/{link.out_of}")
  lines.join("\n")
}

// Draws links until a crop accepts them.
pub fn draw_crop(edit rng: Rng, genes: FewGenes) -> Crop {
  loop {
    return Crop.compile(describe(draw_links(edit rng, genes), genes)) catch _ { continue }
  }
}

// Crosses a hybrid with a tester, or returns none if the crop is refused.
fn test_cross(links: [Link], genes: FewGenes) -> Progeny? {
  crop = Crop.compile(describe(links, genes)) catch _ { return none }
  hybrid = crop.read_plant(List.filled_by(genes, at => "G{at}=0/1").join(" "))
  tester = crop.read_plant(List.filled_by(genes, at => "G{at}=1/1").join(" "))
  Progeny.of(crop, hybrid, tester)
}

fn Progeny.parts_as_often_as(self, link: Link) -> Bool {
  var parted = Nat.zero()
  for kind in @offspring() {
    if kind.plant.pairs[link.one] != kind.plant.pairs[link.other] {
      parted = parted.add(kind.chance.numerator)
    }
  }

  parted.mul(nat(link.out_of)) == @offspring()[0].chance.denominator.mul(nat(link.apart))
}

test "the offspring part every link's genes just as often as it says" (seed: u64, genes: FewGenes) {
  var rng = random.new(seed)
  var links = draw_links(edit rng, genes)
  if each(false, true) { lengthen(edit links, edit rng) }
  progeny = test_cross(links, genes) else return
  for link in links { expect progeny.parts_as_often_as(link) }
}

fn outcome(links: [Link], genes: FewGenes) -> List<Text>? {
  kinds_text(try test_cross(links, genes))
}

test "the order of the links, and of their genes, changes nothing" (seed: u64, genes: FewGenes) {
  var rng = random.new(seed)
  var links = draw_links(edit rng, genes)
  expected = outcome(links, genes)
  for _ in 0..4 {
    rng.shuffle(edit links)
    for edit link in links {
      if rng.below(2) == 0 { swap(edit link.one, edit link.other) }
    }

    expect outcome(links, genes) == expected
  }
}

// Returns the lowest terms of the chance that exactly one of a skipping link's gaps parts, or none
// unless both have lines and one is below 50%.
fn figure_that_fits(links: [Link], skip: Link) -> Text? {
  a = try links.first_where(link => link.one == skip.one and link.other == skip.one + 1)
  b = try links.first_where(link => link.one == skip.one + 1 and link.other == skip.other)
  if 2 * a.apart == a.out_of and 2 * b.apart == b.out_of { return none }

  apart = product(a.apart, b.out_of - b.apart).add(product(a.out_of - a.apart, b.apart))
  Fraction { numerator: apart, denominator: product(a.out_of, b.out_of) }.text()
}

fn product(one: Int, other: Int) -> Nat { nat(one).mul(nat(other)) }

test "a refusal offers what the two gaps give, whenever both have lines and one is below 50%" (
  seed: u64,
  genes: FewGenes,
) {
  var rng = random.new(seed)
  for _ in 0..10 {
    var links = draw_links(edit rng, genes)
    if rng.below(2) == 0 { lengthen(edit links, edit rng) }
    rng.shuffle(edit links)
    _ = Crop.compile(describe(links, genes)) catch problem {
      offered = problem.message.words().first_where(word => word.has('/'))
      expect offered == figure_that_fits(links, links[problem.line - genes - 1])
      continue
    }
  }
}

// Any gap that those percentages can give is a whole number of these parts.
const parts = 1200

fn figure(links: [Link], one: Int, other: Int) -> Int? {
  link = try links.first_where(link => link.one == one and link.other == other)
  link.apart * parts / link.out_of
}

// A plain model, which works nothing out. It tries every figure for each gap that has no line.
fn can_be_followed(links: [Link], genes: FewGenes) -> Bool {
  // These are the figures that the gap before this one can have.
  var earlier: List<Int> = [0]
  for at in 1..genes {
    own = figure(links, at - 1, at)
    var figures =
      List.filled_by(parts / 2 + 1, gap => Int(gap)).filter(gap => gap == (own else gap))
    if figure(links, at - 2, at) is some(across) {
      lines = [figure(links, at - 2, at - 1), own]
      if not lines.any(line => line is some(gap) and gap < parts / 2) { return false }
      figures.retain(b => earlier.any(a => a * (parts - b) + (parts - a) * b == across * parts))
    }

    if figures.is_empty() { return false }
    earlier = figures
  }

  true
}

test "a crop is accepted exactly when its links can be followed" (seed: u64, genes: FewGenes) {
  var rng = random.new(seed)
  for _ in 0..5 {
    links = draw_links(edit rng, genes)
    expect (test_cross(links, genes) is not none) == can_be_followed(links, genes)
  }
}
