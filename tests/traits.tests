// Tests a trait's rules: which one decides, which are masked, and which lines are refused.

import /src/crop { Crop }
import /src/input { Problem }
import ./helpers { advice, problem_with, selfed }

fn with_rules(rules: Str) -> Crop {
  Crop.compile("gene C C c\ngene P P q p\ntrait flower\n{rules}\notherwise red")
}

fn flower(rules: Str, plant: Str) -> Text {
  crop = with_rules(rules)
  crop.traits[0].value_in(crop.read_plant(plant))
}

const masked = "if C=c/c then white\nif P=P/_ then purple"

expect flower(masked, "C=c/c P={each("P/P", "P/p", "p/p")}") == "white"
expect flower(masked, "C={each("C/C", "C/c", "c/C")} P={each("P/P", "P/p", "q/P")}") == "purple"
expect flower(masked, "C=C/c P={each("p/p", "q/p")}") == "red"

test "the sides of a condition don't matter" {
  rule = "if P={each("P/p", "p/P", "_/p")} then pink"
  expect flower(rule, "C=C/C P={each("P/p", "p/P")}") == "pink"
  expect flower(rule, "C=C/C P={each("P/P", "P/q")}") == "red"
}

expect flower("if C=C/_ P=P/_ then purple", each("C=C/c P=p/p", "C=c/c P=P/P")) == "red"

test "a rule is refused exactly when the one before it leaves it no plants" {
  earlier = "if {each("P=P/_", "P=P/p", "P=p/p", "C=C/_", "C=C/_ P=_/p")} then first"
  later = "if {each("P=P/_", "P=p/P", "P=p/_", "P=p/p", "C=c/C P=P/p", "P=P/_ C=c/_")} then second"

  var is_reached = false
  for color in ["C/C", "C/c", "c/c"] {
    for pigment in ["P/P", "P/q", "P/p", "q/q", "q/p", "p/p"] {
      plant = "C={color} P={pigment}"
      if flower(earlier, plant) == "red" and flower(later, plant) == "second" { is_reached = true }
    }
  }

  if is_reached {
    expect with_rules("{earlier}\n{later}").traits[0].rules.size == 2
  } else {
    expect with_rules("{earlier}\n{later}") fails Problem { line: 5, message: _ }
  }
}

test "a gene with only one version can't tell two rules apart" {
  (earlier, later) = each(("F=+/_", "P=p/p"), ("F=+/+", "F=+/_"), ("F=+/+ P=p/_", "P=p/p"))
  expect Crop.compile(
    "gene F +\ngene P P p\ntrait t\nif {earlier} then x\nif {later} then y\notherwise z"
  ) fails Problem { line: 5, message: _ }
}

test "a rule that earlier ones mask between them is accepted, and its value is impossible" {
  about = each("trait look", "trait look red white dwarf green")
  rules = "if Color=C/_ then red\nif Color=c/c then white\nif Height=t/t then dwarf"
  description = "gene Color C c\ngene Height T t\n{about}\n{rules}\notherwise green"
  parent = "Color=C/c Height=T/t"
  expect advice(selfed(description, parent), "look=dwarf") == "impossible"
}

expect problem_with("trait t\notherwise x\ngene D D d") == "accepted"
expect problem_with("trait") == "4: expected 'trait NAME'"
expect problem_with("trait a b") == "4: a has no 'otherwise' line"
expect problem_with("trait t\nif A=a/a then x") == "4: t has no 'otherwise' line"
expect problem_with("trait t\n{each("trait u", "gene D d")}") == "5: t has no 'otherwise' line"
expect problem_with("trait t\notherwise x\ntrait t") == "6: there's already a trait named 't'"
expect problem_with("trait t\notherwise x\nif A=a/a then y") == "6: 'if' has to be inside a trait"
expect problem_with("otherwise x") == "4: 'otherwise' has to be inside a trait"
expect problem_with("trait t\notherwise dark red") == "5: expected 'otherwise VALUE'"
expect problem_with("trait t\nif A=_/_ then x") == "5: 'A=_/_' has to name a version"
expect problem_with("trait t\nif A=A/b then x") == "5: A has no version named 'b'"
expect problem_with("trait t\nif A=A/_ A=a/_ then x").contains("second condition on that gene")

expect problem_with("trait t\nif {each("then x", "A=a/a x", "A=a/a then")}")
  .starts_with("5: expected 'if")
