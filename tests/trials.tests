// Tests trials as a breeder asks for them, from text to answer.

import /src/chance { Ratio }
import /src/crop { Crop }
import /src/input { Problem }
import /odds { Progeny }

const sweet_pea: [u8] = embed "../hosts/c/sweet_pea.crop"
const hybrid = "Color=C/c Pigment=P/p Pollen=L/l"
const tester = "Color=c/c Pigment=p/p Pollen=l/l"

fn cross(description: [u8], first: Str, second: Str) -> Progeny {
  crop = Crop.compile(description)
  Progeny.of(crop, crop.read_plant(first), crop.read_plant(second))
}

fn ratio(text: Str) -> Ratio { Ratio.parse(text) else panic("the text is a ratio") }

fn Progeny.advice(self, wanted: Str) -> Text {
  match @plan(wanted, ratio("95%")) {
    :impossible => "impossible"
    :sow(trial) => "{trial.seeds} seeds at {trial.chance.text()}"
    :too_rare(chance) => "too rare at {chance.text()}"
  }
}

test "a target may name genes, alone or among traits, and a masked gene still counts" {
  progeny = cross(sweet_pea, hybrid, hybrid)
  expect progeny.advice("flower=purple") == "4 seeds at 9/16"
  expect progeny.advice("Color=C/C Pigment=P/P") == "47 seeds at 1/16"
  expect progeny.advice("flower=white Pigment=_/P") == "15 seeds at 3/16"
}

test "sides don't matter in a target, even for linked genes" {
  wanted = "Pigment={each("P/p", "p/P")} Pollen={each("L/l", "l/L")}"
  expect cross(sweet_pea, hybrid, hybrid).advice(wanted) == "6 seeds at 493/1250"
}

test "words that no offspring meets together are impossible" {
  expect cross(sweet_pea, hybrid, hybrid).advice("flower=purple Color=c/c") == "impossible"
  expect cross(sweet_pea, hybrid, tester).advice("Color=C/C") == "impossible"
}

test "a gene and a trait may share a name" {
  progeny = cross("gene C C c\ntrait C\nif C=c/c then white\notherwise red", "C=C/c", "C=C/c")
  expect progeny.advice(each("C=red C=c/_", "C=c/_ C=red")) == "5 seeds at 1/2"
}

test "a gene that's written wrongly in a target is refused" {
  (wanted, message) = each(
    ("Color=C/x", "Color has no version named 'x'"),
    ("Color=C/", "Color has no version named ''"),
    ("Color=C/c/c", "Color has no version named 'c/c'"),
    ("Hue=C/c", "there's no gene named 'Hue'"),
    ("flower=C/c", "there's no gene named 'flower'"),
    ("Color=C", "there's no trait named 'Color'"),
    ("C/c", "expected GENE=VERSION/VERSION, and not 'C/c'"),
    ("Color=_/_", "'Color=_/_' has to name a version"),
    ("Color=C/_ Color=c/_", "Color is given twice"),
    ("Color=C/c flower=red Color=C/c", "Color is given twice"),
  )
  progeny = cross(sweet_pea, hybrid, hybrid)
  expect progeny.advice(wanted) fails Problem { message, line: 0 }
}
