// Tests the seeds that a trial needs and the confidence that a plot buys, for any number of plants
// and any germination rate.

import /src/chance { Ratio }
import /src/input { Problem }
import /src/seeds { TrialOptions }
import ./helpers {
  advice, buys, cross, pea_hybrid, pea_tester, ratio, selfed, sweet_pea, two_genes, two_traits,
}

const red_and_long = "flower=red pollen=long"

test "more plants or a lower rate need more seeds, at the same chance" {
  progeny = cross(sweet_pea, pea_hybrid, pea_tester)
  expect advice(progeny, red_and_long) == "99 seeds at 3/100"
  expect advice(progeny, red_and_long, 1, "80%") == "124 seeds at 3/100"
  expect advice(progeny, red_and_long, 5) == "303 seeds at 3/100"
  expect advice(progeny, red_and_long, 5, "80%") == "379 seeds at 3/100"
}

expect advice(selfed(sweet_pea, pea_hybrid), "Color=C/C Pigment=P/P", 3, "90%")
  == "110 seeds at 1/16"

// This was worked out in Python, with floats of 5,000 bits.
expect advice(selfed(sweet_pea, pea_hybrid), "Pigment=P/p", 1000, "1%") == "210489 seeds at 1/2"

test "reaching the confidence exactly is enough" {
  progeny = cross(sweet_pea, pea_hybrid, pea_tester)
  expect advice(progeny, "Color=C/c", 2, confidence: "11/16") == "4 seeds at 1/2"
  expect advice(progeny, "Color=C/c", 2, confidence: "0.687500000000000001") == "5 seeds at 1/2"
  expect advice(progeny, "Color=C/c", 1000, confidence: "50%") == "1999 seeds at 1/2"
}

test "a certain target needs a seed for each plant, unless some don't grow" {
  progeny = selfed(sweet_pea, pea_tester)
  expect advice(progeny, "flower=white", 10) == "10 seeds at 1/1"
  expect advice(progeny, "flower=white", 10, "90%") == "13 seeds at 1/1"
}

const tight_link = "gene A A a\ngene B B b\nlink A B 0.000000001"

expect advice(cross(tight_link, "A=A/a B=B/b", "A=a/a B=b/b"), "A=A/a B=b/b", 1000, "80%")
  == "2631442795180 seeds at 1/2000000000"

test "one more plant can make a trial too rare" {
  progeny = selfed(tight_link, "A=A/a B=B/b")
  (plants, expected) =
    each((1, "2772588722239781238 seeds"), (2, "6713387960066642614 seeds"), (3, "too rare"))
  expect advice(progeny, "A=A/A B=b/b", plants, confidence: "50%")
    == "{expected} at 1/4000000000000000000"
}

const impossible = "flower=purple Color=c/c"

expect advice(selfed(sweet_pea, pea_hybrid), impossible, 1000, "1%") == "impossible"

fn expect_refused(options: TrialOptions, message: Str) {
  progeny = selfed(sweet_pea, pea_hybrid)
  for wanted in ["flower=purple", impossible] {
    expect progeny.plan_with(wanted, options, ratio("95%")) fails Problem { message, line: 0 }
    expect progeny.plot_confidence(wanted, options, 200) fails Problem { message, line: 0 }
  }
}

test "plants out of range are refused, even for an impossible target" {
  plants = each(0, 1001, -1, Int.min_value(), Int.max_value())
  expect_refused(TrialOptions { plants }, "the plants have to be from 1 to 1000")
}

test "a rate out of range is refused, even for an impossible target" {
  (numerator, denominator) = each((0, 1), (101, 100), (0, 0), (1, 0), (-1, 2), (-1, -2), (-2, -1))
  options = TrialOptions { germination: Ratio { numerator, denominator } }
  expect_refused(options, "the germination rate has to be above 0 and at most 1")
}

test "seeds below 0 are refused, even for an impossible target" {
  progeny = selfed(sweet_pea, pea_hybrid)
  expect buys(progeny, each(-1, Int.min_value()), each("flower=purple", impossible)) fails Problem {
    message: "the seeds sown can't be fewer than 0",
    line: 0,
  }
}

test "a confidence has to be between 0 and 1" {
  (numerator, denominator) = each((0, 1), (1, 1), (95, 1), (1, 0), (-1, 2), (-1, -2))
  progeny = selfed(two_genes + two_traits, "A=A/a B=B/b")
  expect progeny.plan("color=green", Ratio { numerator, denominator }) fails Problem { .. }
}

test "a confidence of 1 is refused even for a target that's certain or impossible" {
  progeny = cross(two_genes + two_traits, "A=A/A B=B/b", "A=A/a B=B/b")
  certainty = Ratio { numerator: 1, denominator: 1 }
  expect progeny.plan(each("seed=round", "seed=wrinkled"), certainty) fails Problem { .. }
}

test "a plot's confidence is rounded down to the millionth" {
  (seeds, bought) = each((379, 950_144), (378, 949_388), (200, 525_511), (5, 0), (4, 0), (0, 0))
  expect buys(cross(sweet_pea, pea_hybrid, pea_tester), seeds, red_and_long, 5, "80%") == bought
}

test "a confidence of whole millionths isn't rounded" {
  progeny = cross(sweet_pea, pea_hybrid, pea_tester)
  expect buys(progeny, 4, "Color=C/c", 2) == 687_500
  expect buys(progeny, 1999, "Color=C/c", 1000) == 500_000
  expect buys(progeny, 3, red_and_long) == 87_327
  expect buys(progeny, 3, red_and_long, 3) == 27
}

test "a plot buys 100% only if success is certain" {
  progeny = selfed(sweet_pea, pea_tester)
  expect buys(progeny, each(10, Int.max_value()), "flower=white", 10) == 1_000_000
  expect buys(progeny, 9, "flower=white", 10) == 0
  expect buys(progeny, Int.max_value(), "flower=white", 10, "90%") == 999_999
}

test "a target that's too rare to plan for still has a figure" {
  progeny = selfed(tight_link, "A=A/a B=B/b")
  expect buys(progeny, Int.max_value(), "A=A/A B=b/b", 3) == 405_510
  expect buys(progeny, 1000, "A=A/A B=b/b", 3) == 0
}

expect buys(selfed(sweet_pea, pea_hybrid), each(0, 200, Int.max_value()), impossible) is none
expect buys(selfed(sweet_pea, pea_hybrid), 200, "Color=C/x") fails Problem { .. }

type FewPlants = Int where 1 <= it <= 30
type Millionths = Int where 1 <= it <= 999_999

test "the planned seeds buy the confidence, and one fewer doesn't" (
  plants: FewPlants,
  rate: Millionths,
  goal: Millionths,
) {
  progeny = cross(sweet_pea, pea_hybrid, pea_tester)
  rate_text = "{rate}/999999"
  options = TrialOptions { plants, germination: ratio(rate_text) }
  plan = progeny.plan_with(red_and_long, options, ratio("{goal}/1000000"))
  :sow(trial) = plan else panic("the target is neither impossible nor too rare")
  expect buys(progeny, trial.seeds, red_and_long, plants, rate_text) is some(bought)
    and bought >= goal
  expect buys(progeny, trial.seeds - 1, red_and_long, plants, rate_text) is some(less)
    and less < goal
}
