// Tests plants and offspring that are kept across an edit to their crop. Each belongs to the gene
// list that it was read or bred with, whatever the links.

import random { Rng }
import /src/crop { Crop }
import /src/input { Problem }
import /src/plant { Plant }
import /odds { Progeny }
import ./generated_links { FewGenes, draw_crop }
import ./helpers { advice, cross, three_genes, two_genes }

const read_it_again = "the plant is from another gene list, so read it again from its text"

fn expect_refused(crop: Crop, stranger: Plant, own: Plant) {
  expect crop.write_plant(stranger) fails Problem { message: read_it_again, line: 0 }
  expect Progeny.of(crop, stranger, own) fails Problem { message: read_it_again, line: 0 }
  expect Progeny.of(crop, own, stranger) fails Problem { message: read_it_again, line: 0 }
  expect Progeny.of(crop, stranger, stranger) fails Problem { message: read_it_again, line: 0 }
}

const flower = "trait flower\nif Color=c/c then white\notherwise red"

test "a parent from a crop with fewer genes is refused" {
  crop = Crop.compile(two_genes)
  ours = crop.read_plant("A=A/a B=B/b")
  stranger = Crop.compile("gene A A a").read_plant("A=A/a")
  expect Progeny.of(crop, ours, stranger) fails Problem { .. }
  expect Progeny.of(crop, stranger, ours) fails Problem { .. }
}

test "a plant is refused once its gene has a new version, until it's read again" {
  kept = Crop.compile("gene Color C c\n{flower}").read_plant("Color=C/c")
  edited = Crop.compile("gene Color C cp c\n{flower}")
  read_again = edited.read_plant("Color=C/c")
  expect_refused(edited, kept, read_again)
  expect advice(Progeny.of(edited, read_again, read_again), "flower=white") == "11 seeds at 1/4"
}

test "a plant is refused even if its positions fit the other list" {
  kept = Crop.compile("gene Color C c\n{flower}").read_plant("Color=C/c")
  (genes, own) = each(
    ("gene Color C c cp", "Color=C/c"),
    ("gene Color c C", "Color=C/c"),
    ("gene Color Cc x", "Color=Cc/x"),
    ("gene Hue C c", "Hue=C/c"),
  )
  other = Crop.compile(genes)
  expect_refused(other, kept, other.read_plant(own))
}

test "parents and their offspring are refused once two genes are swapped" {
  crop = Crop.compile("gene Color C c\ngene Pollen L l")
  mother = crop.read_plant("Color=C/c Pollen=L/L")
  father = crop.read_plant("Color=c/c Pollen=L/L")
  children = Progeny.of(crop, mother, father).offspring().map(kind => kind.plant)
  expect children.size == 2

  swapped = Crop.compile("gene Pollen L l\ngene Color C c")
  for plant in children + [mother, father] {
    expect_refused(swapped, plant, swapped.read_plant("Color=C/c Pollen=L/L"))
  }

  for child in children { expect Progeny.of(crop, child, father) succeeds }
}

test "a crop with the same list accepts a plant, whatever its links, traits and comments" {
  first = Crop.compile("gene A A a\ngene B B b")
  second = Crop.compile(
    "gene A A a # first\ngene B B b\nlink A B 10%\ntrait t\nif A=a/a B=b/b then x\notherwise y"
  )
  progeny = Progeny.of(second, first.read_plant("A=A/a B=B/b"), first.read_plant("A=a/a B=b/b"))
  expect advice(progeny, "t=x") == "6 seeds at 9/20"
}

// Each gene's name, and then its versions.
type GeneList = List<List<Text>>
type GeneCount = Int where 1 <= it <= 10

fn plain_crop(genes: GeneList) -> Crop {
  Crop.compile(genes.map(words => "gene {words.join(" ")}").join("\n"))
}

// Has other spacing, comments, a trait and links, none of which are part of the list.
fn dressed_crop(genes: GeneList) -> Crop {
  var text = "# Peas\r\n"
  for at, words in genes {
    text += "  gene\t{words.join("  ")} # number {at}\r\n"
    text += "trait t{at}\nif {words[0]}={words[1]}/_ then x\notherwise y\n"
    if at > 0 { text += "link {genes[at - 1][0]} {words[0]} {at}%\n" }
  }

  Crop.compile(text)
}

// Only the last gene is mixed, which keeps a cross small.
fn plant_text(genes: GeneList) -> Text {
  pairs = genes.map(words => {
    right = if words == genes[genes.size - 1] { words[words.size - 1] } else { words[1] }
    "{words[0]}={words[1]}/{right}"
  })

  pairs.join(" ")
}

// Tries a plant of the first list, its children and its grandchildren on a crop with the second.
fn expect_accepted_only_by_its_list(genes: GeneList, other_genes: GeneList) {
  (crop, other) = (plain_crop(genes), dressed_crop(other_genes))
  own = other.read_plant(plant_text(other_genes))
  var family: List<Plant> = [crop.read_plant(plant_text(genes))]
  for _ in 0..2 {
    progeny = Progeny.of(crop, family[0], family[family.size - 1])
    family.append(progeny.offspring().map(kind => kind.plant))
  }

  for plant in family {
    if genes == other_genes {
      expect other.write_plant(plant) == crop.write_plant(plant)
      expect Progeny.of(other, plant, own) succeeds
    } else {
      expect_refused(other, plant, own)
    }
  }
}

// Makes one edit at any place in the list. Some leave it as it was.
fn edit_once(edit genes: GeneList, edit rng: Rng) {
  (at, other) = (rng.below(genes.size), rng.below(genes.size))
  size = genes[at].size
  (version, other_version) = (1 + rng.below(size - 1), 1 + rng.below(size - 1))
  match rng.below(8) {
    0 => genes.swap(at, other)
    1 => genes[at].swap(version, other_version)
    2 => genes[at][rng.below(size)] += "x"
    3 => genes[at][version] = genes[at][version].upper_ascii()
    4 => genes[at].insert(1 + rng.below(size), "new")
    5 if size > 2 => _ = genes[at].remove(version)
    6 if genes.size < 10 => genes.insert(rng.below(genes.size + 1), ["New", "v0"])
    7 if genes.size > 1 => _ = genes.remove(at)
    else => {}
  }
}

test "a plant is accepted exactly when an edit left its list alone" (seed: u64, count: GeneCount) {
  var rng = random.new(seed)
  genes: GeneList = List.filled_by(count, at => {
    List.filled_by(2 + rng.below(4), word => if word == 0 { "G{at}" } else { "v{word}" })
  })

  var edited = copy genes
  edit_once(edit edited, edit rng)
  expect_accepted_only_by_its_list(genes, edited)
}

// Returns every way to cut the letters into names, and those into genes.
fn lists_spelled(letters: Str) -> List<GeneList> {
  var texts: List<Text> = [letters[..1]]
  for letter in letters[1..].chars {
    texts = texts.flat_map(text => ["", " ", "\n"].map(gap => "{text}{gap}{letter}"))
  }

  lists = texts.map(text => text.lines().map(line => line.words().map(word => "{word}")))
  lists.filter(genes => genes.all(words => words.size >= 2))
}

test "lists that differ only in where a name or a gene ends are told apart" {
  lists = lists_spelled("abcde")
  expect lists.size == 21
  for genes in lists {
    for other in lists { expect_accepted_only_by_its_list(genes, other) }
  }
}

test "an offspring that was bred before a link was added stays accepted" {
  before = Crop.compile("gene A A a\ngene B B b")
  bred = Progeny.of(before, before.read_plant("A=A/A B=b/b"), before.read_plant("A=a/a B=B/B"))
  kept = bred.offspring()[0].plant
  linked = Crop.compile("gene A A a\ngene B B b\nlink A B 10%")
  expect linked.write_plant(kept) == "A=A/a B=B/b"
  expect Progeny.of(linked, kept, kept) succeeds
}

test "plants that were kept stay accepted when a skipping link is added" {
  (hybrid, tester) = ("A=A/a B=B/b C=C/c", "A=a/a B=b/b C=c/c")
  before = Crop.compile(three_genes + "link A B 10%")
  after = Crop.compile(three_genes + "link A B 10%\nlink A C 26%")
  progeny = Progeny.of(after, before.read_plant(hybrid), before.read_plant(tester))
  expect advice(progeny, "A=A/a C=c/c") == "22 seeds at 13/100"
  kept = cross(three_genes + "link A B 10%", hybrid, tester).offspring()[0].plant
  expect after.write_plant(kept) == hybrid
}

test "an offspring that was kept across a lowered or a skipping link has to be bred again" {
  genes = "gene A A a\ngene B B b\ngene C C c\nlink A B 10%"
  (link, edited) = each(("link B C 50%", "link B C 20%"), ("", "link A C 26%"))
  (before, after) = (Crop.compile("{genes}\n{link}"), Crop.compile("{genes}\n{edited}"))
  (mother, father) =
    (before.read_plant("A=A/A B=B/B C=c/c"), before.read_plant("A=a/a B=b/b C=C/C"))
  kept = Progeny.of(before, mother, father).offspring()[0].plant
  bred_again = Progeny.of(after, mother, father).offspring()[0].plant
  tester = after.read_plant("A=a/a B=b/b C=c/c")
  expect advice(Progeny.of(after, bred_again, tester), "B=b/b C=c/c") == "29 seeds at 1/10"

  // README.md warns of this.
  expect advice(Progeny.of(after, kept, tester), "B=b/b C=c/c") == "6 seeds at 2/5"
}

fn draw_true_breeder(edit rng: Rng, crop: Crop) -> Plant {
  words = crop.genes.map(gene => "{gene.name}={["0/0", "1/1"][rng.below(2)]}")
  crop.read_plant(words.join(" "))
}

test "a kept offspring breeds rightly after any edit that links no unlinked genes" (
  seed: u64,
  genes: FewGenes,
) {
  var rng = random.new(seed)
  before = draw_crop(edit rng, genes)
  (mother, father) = (draw_true_breeder(edit rng, before), draw_true_breeder(edit rng, before))
  kept = Progeny.of(before, mother, father).offspring()[0].plant
  for _ in 0..5 {
    after = draw_crop(edit rng, genes)
    bred_again = Progeny.of(after, mother, father).offspring()[0].plant
    from_kept = Progeny.of(after, kept, mother)
    is_warned_of = any at, gene in after.genes {
      gene.gap().is_linked() and not before.genes[at].gap().is_linked()
    }

    expect is_warned_of
      or from_kept.offspring() == Progeny.of(after, bred_again, mother).offspring()
  }
}
