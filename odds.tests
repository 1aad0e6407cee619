import ./tests/helpers { advice, cross, flowers, ratio, selfed, two_genes }

fn Progeny.offspring_lines(self) -> List<Text> {
  @offspring().map(kind => "{@crop.write_plant(kind.plant)} {kind.chance.text()}")
}

expect cross("gene A A a", "A=A/a", "A=a/A").offspring_lines()
  == ["A=A/A 1/4", "A=A/a 1/2", "A=a/a 1/4"]

expect cross("gene S 1 2 3 4 5", "S=4/1", "S=2/5").offspring_lines()
  == ["S=1/2 1/4", "S=1/5 1/4", "S=2/4 1/4", "S=4/5 1/4"]

const hybrid = "A=A/a B=B/b"

test "two unlinked genes give Mendel's nine kinds" {
  lines = selfed(two_genes + each("", "link A B 50%"), hybrid).offspring_lines()
  expect lines.size == 9
  expect lines[4] == "A=A/a B=B/b 1/4"
}

test "linked genes give ten, since the double hybrids breed in two ways" {
  lines = selfed(two_genes + "link A B 10%", hybrid).offspring_lines()
  expect lines.size == 10
  expect lines[4..6] == ["A=A/a B=B/b 81/200", "A=A/a B=b/B 1/200"]
}

expect cross(two_genes + "link A B 0%", hybrid, "A=a/a B=b/b").offspring_lines()
  == ["A=A/a B=B/b 1/2", "A=a/a B=b/b 1/2"]

test "an offspring can be the next parent" {
  crop = Crop.compile(two_genes + "link A B 10%")
  first = Progeny.of(crop, crop.read_plant("A=a/a B=B/B"), crop.read_plant("A=A/A B=b/b"))
  second = Progeny.of(crop, first.offspring()[0].plant, crop.read_plant("A=a/a B=b/b"))
  expect second.offspring().map(kind => kind.chance.text()) == ["1/20", "9/20", "9/20", "1/20"]
}

fn Progeny.phenotype_lines(self) -> List<Text> {
  @phenotypes().map(phenotype => "{phenotype.traits} {phenotype.chance.text()}")
}

const two_traits = """
  trait seed
    if A=A/_ then round
    otherwise wrinkled
  trait color
    if B=B/_ then yellow
    otherwise green
  """

expect selfed(two_genes + two_traits, hybrid).phenotype_lines() == [
  "seed=round color=yellow 9/16",
  "seed=round color=green 3/16",
  "seed=wrinkled color=yellow 3/16",
  "seed=wrinkled color=green 1/16",
]

test "masking gives the textbook ratios" {
  (rules, expected) = each(
    ("if A=a/a then x\nif B=B/_ then y", "t=y 9/16, t=x 1/4, t=z 3/16"),
    ("if A=A/_ then x\nif B=B/_ then y", "t=x 3/4, t=y 3/16, t=z 1/16"),
    ("if A=A/_ B=B/_ then x", "t=x 9/16, t=z 7/16"),
    ("if A=A/_ then x\nif B=B/_ then x", "t=x 15/16, t=z 1/16"),
    ("if A=A/_ then z\nif B=B/_ then x", "t=z 13/16, t=x 3/16"),
  )
  progeny = selfed("{two_genes}trait t\n{rules}\notherwise z", hybrid)
  expect progeny.phenotype_lines().join(", ") == expected
}

expect selfed(two_genes, hybrid).phenotype_lines() == [" 1/1"]

test "a target has all the traits that it names, and any value of the others" {
  progeny = selfed(two_genes + two_traits, hybrid)
  expect advice(progeny, "color=green seed=wrinkled") == "47 seeds at 1/16"
  expect advice(progeny, "color=green") == "11 seeds at 1/4"
}

test "an offspring's own text plans for both of its arrangements" {
  progeny = selfed(two_genes + "link A B 10%", hybrid)
  expect advice(progeny, each("A=A/a B=B/b", "A=A/a B=b/B")) == "6 seeds at 41/100"
}

test "listing a trait's values changes no odds, and without a list a typo is a new value" {
  (listed, value, expected) = each(
    ("white purple", "white", "6 seeds at 7/16"),
    ("purple white", "white", "6 seeds at 7/16"),
    ("", "white", "6 seeds at 7/16"),
    ("", "whte", "11 seeds at 1/4"),
  )
  expect advice(selfed(flowers("white", value, listed), "C=C/c P=P/p"), "flower=white") == expected
}

test "a rule that earlier ones mask between them is accepted, and its value is impossible" {
  about = each("trait look", "trait look red white dwarf green")
  rules = "if Color=C/_ then red\nif Color=c/c then white\nif Height=t/t then dwarf"
  description = "gene Color C c\ngene Height T t\n{about}\n{rules}\notherwise green"
  parent = "Color=C/c Height=T/t"
  expect advice(selfed(description, parent), "look=dwarf") == "impossible"
}

test "a trait that one parent always overrides is impossible, and its opposite is certain" {
  progeny = cross(two_genes + two_traits, "A=A/A B=B/b", hybrid)
  expect advice(progeny, "seed=wrinkled") == "impossible"
  expect advice(progeny, "seed=round") == "1 seeds at 1/1"
}

test "a target that needs a crossover is impossible only if there never is one" {
  (apart, expected) = each(
    ("0", "impossible"),
    ("1%", "598 seeds at 1/200"),
    ("0.000000000000000001", "5991464547107981986 seeds at 1/2000000000000000000"),
    ("1/2000000000000000000", "too rare at 1/4000000000000000000"),
  )
  progeny = cross("{two_genes}link A B {apart}\n{two_traits}", hybrid, "A=a/a B=b/b")
  expect advice(progeny, "seed=round color=green") == expected
}

test "a target that's written wrongly is refused, and not called impossible" {
  (wanted, message) = each(
    (" ", "no traits are wanted"),
    ("green", "expected TRAIT=VALUE, and not 'green'"),
    ("colour=green", "there's no trait named 'colour'"),
    ("color=round", "color has no value named 'round'"),
    ("color=green color=yellow", "color is given twice"),
  )
  progeny = selfed(two_genes + two_traits, hybrid)
  expect progeny.plan(wanted, ratio("95%")) fails Problem { message, line: 0 }
}

test "a confidence has to be between 0 and 1" {
  (numerator, denominator) = each((0, 1), (1, 1), (95, 1), (1, 0), (-1, 2), (-1, -2))
  progeny = selfed(two_genes + two_traits, hybrid)
  expect progeny.plan("color=green", Ratio { numerator, denominator }) fails Problem { .. }
}

test "a confidence of 1 is refused even for a target that's certain or impossible" {
  progeny = cross(two_genes + two_traits, "A=A/A B=B/b", hybrid)
  certainty = Ratio { numerator: 1, denominator: 1 }
  expect progeny.plan(each("seed=round", "seed=wrinkled"), certainty) fails Problem { .. }
}

// The fractions, doubles and seed counts were worked out with Python's exact fractions and
// decimals.
test "ten linked genes give chances of over 64 bits, in full" {
  var description = "gene G0 A a\n", parent = "G0=A/a", unchanged = "G0=A/A", zigzag = "G0=A/A"
  for before, thousandths in [13, 27, 41, 79, 123, 171, 233, 317, 499] {
    gene = "G{before + 1}"
    description += "gene {gene} A a\nlink G{before} {gene} {thousandths}/1000\n"
    parent += " {gene}=A/a"
    unchanged += " {gene}=A/A"
    zigzag += " {gene}={if before % 2 == 0 { "a/a" } else { "A/A" }}"
  }

  description += "trait t\nif {unchanged} then unchanged\nif {zigzag} then zigzag\notherwise mixed"
  progeny = selfed(description, parent)
  out_of = "4" + "0".repeat(54)
  no_crossover = "26195837965800767521513251809381877144024298050317649/{out_of}"
  every_crossover = "776729912212924625825707371830243649/{out_of}"

  expect progeny.offspring()[0].chance.text() == no_crossover
  expect progeny.offspring()[0].chance.to_float() == 0.006548959491450192
  rarest = progeny.phenotypes()[2]
  expect rarest.traits == "t=zigzag" and rarest.chance.text() == every_crossover
  expect rarest.chance.to_float() == 1.9418247805323116e-19
  expect advice(progeny, "t=unchanged") == "456 seeds at {no_crossover}"
  expect advice(progeny, "t=zigzag") == "too rare at {every_crossover}"
}
