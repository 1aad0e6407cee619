// What the test files share.

import big { Nat }
import /src/chance { Fraction, Ratio }
import /src/crop { Crop }
import /src/seeds { TrialOptions }
import /odds { Progeny }

pub fn nat(number: Int) -> Nat { Nat.from_u64(u64(number)) }

pub fn fraction(numerator: Int, denominator: Int) -> Fraction {
  Fraction { numerator: nat(numerator), denominator: nat(denominator) }
}

pub fn ratio(text: Str) -> Ratio { Ratio.parse(text) else panic("the text is a ratio") }

pub const two_genes = "gene A A a\ngene B B b\n"
pub const three_genes = "gene A A a\ngene B B b\ngene C C c\n"

// These are about the genes A and B.
pub const two_traits = """
  trait seed
    if A=A/_ then round
    otherwise wrinkled
  trait color
    if B=B/_ then yellow
    otherwise green
  """

pub const sweet_pea: [u8] = embed "../hosts/c/sweet_pea.crop"
pub const pea_hybrid = "Color=C/c Pigment=P/p Pollen=L/l"
pub const pea_tester = "Color=c/c Pigment=p/p Pollen=l/l"

// The trait is on line 3, the two values on lines 4 and 5, and `otherwise purple` on line 6.
pub fn flowers(first: Str, second: Str, listed: Str = "") -> Text {
  rules = "if C=c/c then {first}\nif P=p/p then {second}\notherwise purple"
  "gene C C c\ngene P P p\ntrait flower {listed}\n{rules}"
}

// Each of these has two names, X and Y, where the same name would mean something else.
pub const places_for_two_names = [
  "gene X a b\ngene Y a b",
  "gene A X Y",
  "gene A a b\ntrait X\notherwise v\ntrait Y\notherwise v",
  "gene A a b\ntrait t\nif A=a/a then X\nif A=b/b then Y\notherwise v",
  "gene A a b\ntrait t\nif A=a/a then X\notherwise Y",
  "gene A a b\ntrait t X Y\nif A=a/a then X\notherwise Y",
]

pub fn with_names(description: Str, one: Str, other: Str) -> Text {
  description.split('X').map(piece => piece.replace("Y", other)).join(one)
}

// Returns the problem with some lines, which follow `three_genes` and so begin at line 4.
pub fn problem_with(lines: Str) -> Text {
  _ = Crop.compile(three_genes + lines) catch problem { return "{problem.line}: {problem.message}" }

  "accepted"
}

pub fn cross(description: [u8], first: Str, second: Str) -> Progeny {
  crop = Crop.compile(description)
  Progeny.of(crop, crop.read_plant(first), crop.read_plant(second))
}

pub fn selfed(description: [u8], parent: Str) -> Progeny { cross(description, parent, parent) }

// The chances are in lowest terms, so that crops whose links are written differently can be
// compared.
pub fn kinds_text(progeny: Progeny) -> List<Text> {
  progeny.offspring().map(kind => "{kind.plant.pairs} {kind.chance.text()}")
}

// Returns the plan as text. With the default options, `plan` has to give the same one.
pub fn advice(
  progeny: Progeny,
  wanted: Str,
  plants: Int = 1,
  rate: Str = "1",
  confidence: Str = "95%",
) -> Text {
  options = TrialOptions { plants, germination: ratio(rate) }
  plan = progeny.plan_with(wanted, options, ratio(confidence))
  if options == (TrialOptions {}) { expect progeny.plan(wanted, ratio(confidence)) == plan }

  match plan {
    :impossible => "impossible"
    :sow(trial) => "{trial.seeds} seeds at {trial.chance.text()}"
    :too_rare(chance) => "too rare at {chance.text()}"
  }
}

// Returns a plot's confidence in millionths, or none if the target is impossible.
pub fn buys(progeny: Progeny, seeds: Int, wanted: Str, plants: Int = 1, rate: Str = "1") -> Int? {
  match progeny.plot_confidence(wanted, TrialOptions { plants, germination: ratio(rate) }, seeds) {
    :impossible => none
    :millionths(bought) => bought
  }
}
