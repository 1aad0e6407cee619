// Tests trials as a breeder asks for them, from text to answer.

import /src/chance { Ratio }
import /src/crop { Crop }
import /src/input { Problem }
import /src/seeds { TrialOptions }
import /odds { Progeny }

const sweet_pea: [u8] = embed "../hosts/c/sweet_pea.crop"
const hybrid = "Color=C/c Pigment=P/p Pollen=L/l"
const tester = "Color=c/c Pigment=p/p Pollen=l/l"

fn cross(description: [u8], first: Str, second: Str) -> Progeny {
  crop = Crop.compile(description)
  Progeny.of(crop, crop.read_plant(first), crop.read_plant(second))
}

fn ratio(text: Str) -> Ratio { Ratio.parse(text) else panic("the text is a ratio") }

fn Progeny.advice(
  self,
  wanted: Str,
  plants: Int = 1,
  rate: Str = "1",
  confidence: Str = "95%",
) -> Text {
  match @plan_with(wanted, TrialOptions { plants, germination: ratio(rate) }, ratio(confidence)) {
    :impossible => "impossible"
    :sow(trial) => "{trial.seeds} seeds at {trial.chance.text()}"
    :too_rare(chance) => "too rare at {chance.text()}"
  }
}

test "a target may name genes, alone or among traits, and a masked gene still counts" {
  progeny = cross(sweet_pea, hybrid, hybrid)
  expect progeny.advice("flower=purple") == "4 seeds at 9/16"
  expect progeny.advice("Color=C/C Pigment=P/P") == "47 seeds at 1/16"
  expect progeny.advice("flower=white Pigment=_/P") == "15 seeds at 3/16"
}

test "sides don't matter in a target, even for linked genes" {
  wanted = "Pigment={each("P/p", "p/P")} Pollen={each("L/l", "l/L")}"
  expect cross(sweet_pea, hybrid, hybrid).advice(wanted) == "6 seeds at 493/1250"
}

test "words that no offspring meets together are impossible" {
  expect cross(sweet_pea, hybrid, hybrid).advice("flower=purple Color=c/c") == "impossible"
  expect cross(sweet_pea, hybrid, tester).advice("Color=C/C") == "impossible"
}

test "a gene and a trait may share a name" {
  progeny = cross("gene C C c\ntrait C\nif C=c/c then white\notherwise red", "C=C/c", "C=C/c")
  expect progeny.advice(each("C=red C=c/_", "C=c/_ C=red")) == "5 seeds at 1/2"
}

test "a gene that's written wrongly in a target is refused" {
  (wanted, message) = each(
    ("Color=C/x", "Color has no version named 'x'"),
    ("Color=C/", "Color has no version named ''"),
    ("Color=C/c/c", "Color has no version named 'c/c'"),
    ("Hue=C/c", "there's no gene named 'Hue'"),
    ("flower=C/c", "there's no gene named 'flower'"),
    ("Color=C", "there's no trait named 'Color'"),
    ("C/c", "expected GENE=VERSION/VERSION, and not 'C/c'"),
    ("Color=_/_", "'Color=_/_' has to name a version"),
    ("Color=C/_ Color=c/_", "Color is given twice"),
    ("Color=C/c flower=red Color=C/c", "Color is given twice"),
  )
  progeny = cross(sweet_pea, hybrid, hybrid)
  expect progeny.advice(wanted) fails Problem { message, line: 0 }
}

const red_and_long = "flower=red pollen=long"

test "more plants or a lower rate need more seeds, at the same chance" {
  progeny = cross(sweet_pea, hybrid, tester)
  expect progeny.advice(red_and_long) == "99 seeds at 3/100"
  expect progeny.advice(red_and_long, 1, "80%") == "124 seeds at 3/100"
  expect progeny.advice(red_and_long, 5) == "303 seeds at 3/100"
  expect progeny.advice(red_and_long, 5, "80%") == "379 seeds at 3/100"
}

expect cross(sweet_pea, hybrid, hybrid).advice("Color=C/C Pigment=P/P", 3, "90%")
  == "110 seeds at 1/16"

// This was worked out in Python, with floats of 5,000 bits.
expect cross(sweet_pea, hybrid, hybrid).advice("Pigment=P/p", 1000, "1%") == "210489 seeds at 1/2"

test "reaching the confidence exactly is enough" {
  progeny = cross(sweet_pea, hybrid, tester)
  expect progeny.advice("Color=C/c", 2, confidence: "11/16") == "4 seeds at 1/2"
  expect progeny.advice("Color=C/c", 2, confidence: "0.687500000000000001") == "5 seeds at 1/2"
  expect progeny.advice("Color=C/c", 1000, confidence: "50%") == "1999 seeds at 1/2"
}

test "a certain target needs a seed for each plant, unless some don't grow" {
  progeny = cross(sweet_pea, tester, tester)
  expect progeny.advice("flower=white", 10) == "10 seeds at 1/1"
  expect progeny.advice("flower=white", 10, "90%") == "13 seeds at 1/1"
}

const tight_link = "gene A A a\ngene B B b\nlink A B 0.000000001"

expect cross(tight_link, "A=A/a B=B/b", "A=a/a B=b/b").advice("A=A/a B=b/b", 1000, "80%")
  == "2631442795180 seeds at 1/2000000000"

test "one more plant can make a trial too rare" {
  progeny = cross(tight_link, "A=A/a B=B/b", "A=A/a B=B/b")
  (plants, advice) =
    each((1, "2772588722239781238 seeds"), (2, "6713387960066642614 seeds"), (3, "too rare"))
  expect progeny.advice("A=A/A B=b/b", plants, confidence: "50%")
    == "{advice} at 1/4000000000000000000"
}

const impossible = "flower=purple Color=c/c"

expect cross(sweet_pea, hybrid, hybrid).advice(impossible, 1000, "1%") == "impossible"

fn expect_refused(options: TrialOptions, message: Str) {
  progeny = cross(sweet_pea, hybrid, hybrid)
  for wanted in ["flower=purple", impossible] {
    expect progeny.plan_with(wanted, options, ratio("95%")) fails Problem { message, line: 0 }
    expect progeny.plot_confidence(wanted, options, 200) fails Problem { message, line: 0 }
  }
}

test "plants out of range are refused, even for an impossible target" {
  plants = each(0, 1001, -1, Int.min_value(), Int.max_value())
  expect_refused(TrialOptions { plants }, "the plants have to be from 1 to 1000")
}

test "a rate out of range is refused, even for an impossible target" {
  (numerator, denominator) = each((0, 1), (101, 100), (0, 0), (1, 0), (-1, 2), (-1, -2), (-2, -1))
  options = TrialOptions { germination: Ratio { numerator, denominator } }
  expect_refused(options, "the germination rate has to be above 0 and at most 1")
}

test "seeds below 0 are refused, even for an impossible target" {
  progeny = cross(sweet_pea, hybrid, hybrid)
  expect progeny.buys(each(-1, Int.min_value()), each("flower=purple", impossible)) fails Problem {
    message: "the seeds sown can't be fewer than 0",
    line: 0,
  }
}

// Returns the millionths, or none if the target is impossible.
fn Progeny.buys(self, seeds: Int, wanted: Str, plants: Int = 1, rate: Str = "1") -> Int? {
  match @plot_confidence(wanted, TrialOptions { plants, germination: ratio(rate) }, seeds) {
    :impossible => none
    :millionths(bought) => bought
  }
}

test "a plot's confidence is rounded down to the millionth" {
  (seeds, bought) = each((379, 950_144), (378, 949_388), (200, 525_511), (5, 0), (4, 0), (0, 0))
  expect cross(sweet_pea, hybrid, tester).buys(seeds, red_and_long, 5, "80%") == bought
}

test "a confidence of whole millionths isn't rounded" {
  progeny = cross(sweet_pea, hybrid, tester)
  expect progeny.buys(4, "Color=C/c", 2) == 687_500
  expect progeny.buys(1999, "Color=C/c", 1000) == 500_000
  expect progeny.buys(3, red_and_long) == 87_327
  expect progeny.buys(3, red_and_long, 3) == 27
}

test "a plot buys 100% only if success is certain" {
  progeny = cross(sweet_pea, tester, tester)
  expect progeny.buys(each(10, Int.max_value()), "flower=white", 10) == 1_000_000
  expect progeny.buys(9, "flower=white", 10) == 0
  expect progeny.buys(Int.max_value(), "flower=white", 10, "90%") == 999_999
}

test "a target that's too rare to plan for still has a figure" {
  progeny = cross(tight_link, "A=A/a B=B/b", "A=A/a B=B/b")
  expect progeny.buys(Int.max_value(), "A=A/A B=b/b", 3) == 405_510
  expect progeny.buys(1000, "A=A/A B=b/b", 3) == 0
}

expect cross(sweet_pea, hybrid, hybrid).buys(each(0, 200, Int.max_value()), impossible) is none
expect cross(sweet_pea, hybrid, hybrid).buys(200, "Color=C/x") fails Problem { .. }

type FewPlants = Int where 1 <= it <= 30
type Millionths = Int where 1 <= it <= 999_999

test "the planned seeds buy the confidence, and one fewer doesn't" (
  plants: FewPlants,
  rate: Millionths,
  goal: Millionths,
) {
  progeny = cross(sweet_pea, hybrid, tester)
  rate_text = "{rate}/999999"
  options = TrialOptions { plants, germination: ratio(rate_text) }
  plan = progeny.plan_with(red_and_long, options, ratio("{goal}/1000000"))
  :sow(trial) = plan else panic("the target is neither impossible nor too rare")
  expect progeny.buys(trial.seeds, red_and_long, plants, rate_text) is some(bought)
    and bought >= goal
  expect progeny.buys(trial.seeds - 1, red_and_long, plants, rate_text) is some(less)
    and less < goal
}
