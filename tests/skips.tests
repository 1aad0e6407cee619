// Tests links that skip a gene, from text to answer.

import /src/chance { Ratio }
import /src/crop { Crop }
import /src/seeds { TrialOptions }
import /odds { Progeny }

const hybrid = "A=A/a B=B/b C=C/c"
const tester = "A=a/a B=b/b C=c/c"
const usual = Ratio { numerator: 95, denominator: 100 }

// The lines are separated by semicolons, and follow three genes.
fn crop_with(lines: Str) -> Crop {
  Crop.compile("gene A A a; gene B B b; gene C C c; {lines}".replace("; ", "\n"))
}

fn cross(lines: Str, first: Str = hybrid, second: Str = tester) -> Progeny {
  crop = crop_with(lines)
  Progeny.of(crop, crop.read_plant(first), crop.read_plant(second))
}

fn cross_of_four(links: Str) -> Progeny {
  cross("gene D D d; {links}", "{hybrid} D=D/d", "{tester} D=d/d")
}

fn Progeny.kinds_text(self) -> List<Text> {
  @offspring().map(kind => "{kind.plant.pairs} {kind.chance.text()}")
}

fn Progeny.advice(self, wanted: Str, options: TrialOptions = TrialOptions {}) -> Text {
  match @plan_with(wanted, options, usual) {
    :impossible => "impossible"
    :sow(trial) => "{trial.seeds} seeds at {trial.chance.text()}"
    :too_rare(chance) => "too rare at {chance.text()}"
  }
}

test "the gap with no line is worked out, and not by subtracting" {
  progeny = cross(each("link A B 10%; link A C 26%", "link A C 26%; link A B 10%"))
  wanted = "A=a/a B=B/b C=c/c"
  options = TrialOptions { plants: 3, germination: Ratio { numerator: 80, denominator: 100 } }
  expect progeny.advice(wanted) == "299 seeds at 1/100"
  expect progeny.advice(wanted, options) == "785 seeds at 1/100"
  expect progeny.plot_confidence(wanted, options, 500) == :millionths(763_072)
  expect progeny.advice("A=A/a C=c/c") == "22 seeds at 13/100"
}

test "any two of the three figures give the same offspring as all three" {
  progeny = cross(
    each(
      "link C A 0.26; link B C 1/5",
      "link A B 10%; link A C 26%; link B C 20%",
      "link A B 10%; link B C 20%",
    )
  )
  expect progeny.offspring().size == 8
  expect progeny.kinds_text() == cross("link A B 10%; link A C 26%").kinds_text()
  expect progeny.advice("A=A/a B=b/b") == "59 seeds at 1/20"
}

test "the figure that a refusal offers is accepted" {
  progeny = cross("link A B 12.3%; link B C 8.1%; link A C 92037/500000")
  expect progeny.advice("A=A/a C=c/c") == "32 seeds at 92037/1000000"
}

test "a gap that's worked out needn't be a decimal" {
  progeny = cross("link A B 12%; link A C 20%")
  expect progeny.advice("B=B/b C=c/c") == "56 seeds at 1/19"
  expect progeny.advice("A=A/a C=c/c") == "29 seeds at 1/10"
}

// The fraction and the seed counts were worked out in Python.
test "a gap that's worked out is exact, even if it needs over 64 bits" {
  progeny = cross("link A B 1000000000000000000/9223372036854775807; link A C 0.260000000000000001")
  expect progeny.advice("B=B/b C=c/c")
    == "30 seeds at 1398076729582241719043372036854775807/14446744073709551614000000000000000000"
  expect progeny.advice("A=A/a C=c/c") == "22 seeds at 260000000000000001/2000000000000000000"
}

test "a gap that works out as 0 never parts" {
  progeny = cross("link A B 10%; link A C 10%")
  expect progeny.offspring().size == 4
  expect progeny.advice("B=B/b C=c/c") == "impossible"
}

test "a gap that works out as 50% is unlinked" {
  progeny = cross("link A B 10%; link A C 50%{each("", "; link B C 50%")}", hybrid, hybrid)
  expect progeny.offspring().size == 30
  expect progeny.kinds_text() == cross("link A B 10%", hybrid, hybrid).kinds_text()
  expect progeny.advice("B=b/b C=c/c") == "47 seeds at 1/16"
}

test "one gap's line serves the skipping links on both sides of it" {
  progeny = cross_of_four("link A C 26%; link B D 35%; link B C 20%")
  expect progeny.advice("A=A/a D=d/d") == "15 seeds at 19/100"
}

test "two skipping links may work out the same gap, if they agree" {
  progeny = cross_of_four("link A B 10%; link C D 25%; link A C 26%; link B D 35%")
  expect progeny.advice("B=B/b C=c/c") == "29 seeds at 1/10"
}

test "plants that were kept stay accepted when a skipping link is added" {
  before = crop_with("link A B 10%")
  after = crop_with("link A B 10%; link A C 26%")
  progeny = Progeny.of(after, before.read_plant(hybrid), before.read_plant(tester))
  expect progeny.advice("A=A/a C=c/c") == "22 seeds at 13/100"
  expect after.write_plant(cross("link A B 10%").offspring()[0].plant) == hybrid
}
