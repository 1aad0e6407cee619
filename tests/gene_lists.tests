// Tests that a plant belongs to the gene list that it was read or bred with.

import /src/chance { Ratio }
import /src/crop { Crop }
import /src/input { Problem }
import /src/plant { Plant }
import /odds { Progeny }

const read_it_again = "the plant is from another gene list, so read it again from its text"

fn expect_refused(crop: Crop, stranger: Plant, own: Plant) {
  expect crop.write_plant(stranger) fails Problem { message: read_it_again, line: 0 }
  expect Progeny.of(crop, stranger, own) fails Problem { message: read_it_again, line: 0 }
  expect Progeny.of(crop, own, stranger) fails Problem { message: read_it_again, line: 0 }
  expect Progeny.of(crop, stranger, stranger) fails Problem { message: read_it_again, line: 0 }
}

fn advice(progeny: Progeny, wanted: Str) -> Text {
  :sow(trial) = progeny.plan(wanted, Ratio { numerator: 95, denominator: 100 }) else return "none"
  "{trial.seeds} seeds at {trial.chance.text()}"
}

const flower = "trait flower\nif Color=c/c then white\notherwise red"

test "a plant is refused once its gene has a new version, until it's read again" {
  kept = Crop.compile("gene Color C c\n{flower}").read_plant("Color=C/c")
  edited = Crop.compile("gene Color C cp c\n{flower}")
  read_again = edited.read_plant("Color=C/c")
  expect_refused(edited, kept, read_again)
  expect advice(Progeny.of(edited, read_again, read_again), "flower=white") == "11 seeds at 1/4"
}

test "a plant is refused even if its positions fit the other list" {
  kept = Crop.compile("gene Color C c\n{flower}").read_plant("Color=C/c")
  (genes, own) = each(
    ("gene Color C c cp", "Color=C/c"),
    ("gene Color c C", "Color=C/c"),
    ("gene Color Cc x", "Color=Cc/x"),
    ("gene Hue C c", "Hue=C/c"),
  )
  other = Crop.compile(genes)
  expect_refused(other, kept, other.read_plant(own))
}

test "parents and their offspring are refused once two genes are swapped" {
  crop = Crop.compile("gene Color C c\ngene Pollen L l")
  mother = crop.read_plant("Color=C/c Pollen=L/L")
  father = crop.read_plant("Color=c/c Pollen=L/L")
  children = Progeny.of(crop, mother, father).offspring().map(kind => kind.plant)
  expect children.size == 2

  swapped = Crop.compile("gene Pollen L l\ngene Color C c")
  for plant in children + [mother, father] {
    expect_refused(swapped, plant, swapped.read_plant("Color=C/c Pollen=L/L"))
  }

  for child in children { expect Progeny.of(crop, child, father) succeeds }
}

test "a crop with the same list accepts a plant, whatever its links, traits and comments" {
  first = Crop.compile("gene A A a\ngene B B b")
  second = Crop.compile(
    "gene A A a # first\ngene B B b\nlink A B 10%\ntrait t\nif A=a/a B=b/b then x\notherwise y"
  )
  progeny = Progeny.of(second, first.read_plant("A=A/a B=B/b"), first.read_plant("A=a/a B=b/b"))
  expect advice(progeny, "t=x") == "6 seeds at 9/20"
}
