import ./crop { Crop }
import ./input { Problem }

fn peas() -> Crop { Crop.compile("gene Color C c\ngene Pollen + long round") }

fn plant(pairs: [(Int, Int)]) -> Plant {
  Plant {
    pairs: pairs.map(((left, right)) => Pair { left, right }),
    fingerprint: peas().fingerprint,
  }
}

expect peas().read_plant(" Pollen=round/+\tColor=C/c\n") == plant([(0, 1), (2, 0)])
expect peas().write_plant(plant([(0, 1), (2, 0)])) == "Color=C/c Pollen=round/+"

test "every plant reads back as it was written" {
  written = plant([(each(0..2), each(0..2)), (each(0..3), each(0..3))])
  expect peas().read_plant(peas().write_plant(written)) == written
}

test "a plant that's written wrongly is refused" {
  (text, message) = each(
    ("", "Color isn't given"),
    ("Color=C/c", "Pollen isn't given"),
    ("Color=C/c Color=c/c", "Color is given twice"),
    ("Colour=C/c", "there's no gene named 'Colour'"),
    ("Color=C/long", "Color has no version named 'long'"),
    ("Color=C/_", "Color has no version named '_'"),
    ("Color=C/c/c", "Color has no version named 'c/c'"),
    ("Color=C", "expected GENE=VERSION/VERSION, and not 'Color=C'"),
  )
  expect peas().read_plant(text) fails Problem { message, line: 0 }
}

expect peas().write_plant(plant([(0, 0)])) fails Problem { .. }

expect peas().write_plant(plant([(0, 0), each((3, 0), (0, 3), (-1, 0), (0, -1))])) fails Problem {
  ..,
}
