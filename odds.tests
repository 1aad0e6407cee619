// Tests a cross's offspring and phenotypes against known ratios.

import ./tests/helpers { advice, cross, selfed, two_genes, two_traits }

fn Progeny.offspring_lines(self) -> List<Text> {
  @offspring().map(kind => "{@crop.write_plant(kind.plant)} {kind.chance.text()}")
}

expect cross("gene A A a", "A=A/a", "A=a/A").offspring_lines()
  == ["A=A/A 1/4", "A=A/a 1/2", "A=a/a 1/4"]

expect cross("gene S 1 2 3 4 5", "S=4/1", "S=2/5").offspring_lines()
  == ["S=1/2 1/4", "S=1/5 1/4", "S=2/4 1/4", "S=4/5 1/4"]

const hybrid = "A=A/a B=B/b"

test "two unlinked genes give Mendel's nine kinds" {
  lines = selfed(two_genes + each("", "link A B 50%"), hybrid).offspring_lines()
  expect lines.size == 9
  expect lines[4] == "A=A/a B=B/b 1/4"
}

test "linked genes give ten, since the double hybrids breed in two ways" {
  lines = selfed(two_genes + "link A B 10%", hybrid).offspring_lines()
  expect lines.size == 10
  expect lines[4..6] == ["A=A/a B=B/b 81/200", "A=A/a B=b/B 1/200"]
}

expect cross(two_genes + "link A B 0%", hybrid, "A=a/a B=b/b").offspring_lines()
  == ["A=A/a B=B/b 1/2", "A=a/a B=b/b 1/2"]

test "an offspring can be the next parent" {
  crop = Crop.compile(two_genes + "link A B 10%")
  first = Progeny.of(crop, crop.read_plant("A=a/a B=B/B"), crop.read_plant("A=A/A B=b/b"))
  second = Progeny.of(crop, first.offspring()[0].plant, crop.read_plant("A=a/a B=b/b"))
  expect second.offspring().map(kind => kind.chance.text()) == ["1/20", "9/20", "9/20", "1/20"]
}

fn Progeny.phenotype_lines(self) -> List<Text> {
  @phenotypes().map(phenotype => "{phenotype.traits} {phenotype.chance.text()}")
}

expect selfed(two_genes + two_traits, hybrid).phenotype_lines() == [
  "seed=round color=yellow 9/16",
  "seed=round color=green 3/16",
  "seed=wrinkled color=yellow 3/16",
  "seed=wrinkled color=green 1/16",
]

test "masking gives the textbook ratios" {
  (rules, expected) = each(
    ("if A=a/a then x\nif B=B/_ then y", "t=y 9/16, t=x 1/4, t=z 3/16"),
    ("if A=A/_ then x\nif B=B/_ then y", "t=x 3/4, t=y 3/16, t=z 1/16"),
    ("if A=A/_ B=B/_ then x", "t=x 9/16, t=z 7/16"),
    ("if A=A/_ then x\nif B=B/_ then x", "t=x 15/16, t=z 1/16"),
    ("if A=A/_ then z\nif B=B/_ then x", "t=z 13/16, t=x 3/16"),
  )
  progeny = selfed("{two_genes}trait t\n{rules}\notherwise z", hybrid)
  expect progeny.phenotype_lines().join(", ") == expected
}

expect selfed(two_genes, hybrid).phenotype_lines() == [" 1/1"]

// The fractions, doubles and seed counts were worked out with Python's exact fractions and
// decimals.
test "ten linked genes give chances of over 64 bits, in full" {
  var description = "gene G0 A a\n", parent = "G0=A/a", unchanged = "G0=A/A", zigzag = "G0=A/A"
  for before, thousandths in [13, 27, 41, 79, 123, 171, 233, 317, 499] {
    gene = "G{before + 1}"
    description += "gene {gene} A a\nlink G{before} {gene} {thousandths}/1000\n"
    parent += " {gene}=A/a"
    unchanged += " {gene}=A/A"
    zigzag += " {gene}={if before % 2 == 0 { "a/a" } else { "A/A" }}"
  }

  description += "trait t\nif {unchanged} then unchanged\nif {zigzag} then zigzag\notherwise mixed"
  progeny = selfed(description, parent)
  out_of = "4" + "0".repeat(54)
  no_crossover = "26195837965800767521513251809381877144024298050317649/{out_of}"
  every_crossover = "776729912212924625825707371830243649/{out_of}"

  expect progeny.offspring()[0].chance.text() == no_crossover
  expect progeny.offspring()[0].chance.to_float() == 0.006548959491450192
  rarest = progeny.phenotypes()[2]
  expect rarest.traits == "t=zigzag" and rarest.chance.text() == every_crossover
  expect rarest.chance.to_float() == 1.9418247805323116e-19
  expect advice(progeny, "t=unchanged") == "456 seeds at {no_crossover}"
  expect advice(progeny, "t=zigzag") == "too rare at {every_crossover}"
}
