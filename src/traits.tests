import ./crop { Crop }
import ./input { Problem }
import /tests/helpers { flowers }

fn with_rules(rules: Str) -> Crop {
  Crop.compile("gene C C c\ngene P P q p\ntrait flower\n{rules}\notherwise red")
}

fn flower(rules: Str, plant: Str) -> Text {
  crop = with_rules(rules)
  crop.traits[0].value_in(crop.read_plant(plant))
}

const masked = "if C=c/c then white\nif P=P/_ then purple"

expect flower(masked, "C=c/c P={each("P/P", "P/p", "p/p")}") == "white"
expect flower(masked, "C={each("C/C", "C/c", "c/C")} P={each("P/P", "P/p", "q/P")}") == "purple"
expect flower(masked, "C=C/c P={each("p/p", "q/p")}") == "red"

test "the sides of a condition don't matter" {
  rule = "if P={each("P/p", "p/P", "_/p")} then pink"
  expect flower(rule, "C=C/C P={each("P/p", "p/P")}") == "pink"
  expect flower(rule, "C=C/C P={each("P/P", "P/q")}") == "red"
}

expect flower("if C=C/_ P=P/_ then purple", each("C=C/c P=p/p", "C=c/c P=P/P")) == "red"

test "a rule is refused exactly when the one before it leaves it no plants" {
  earlier = "if {each("P=P/_", "P=P/p", "P=p/p", "C=C/_", "C=C/_ P=_/p")} then first"
  later = "if {each("P=P/_", "P=p/P", "P=p/_", "P=p/p", "C=c/C P=P/p", "P=P/_ C=c/_")} then second"

  var is_reached = false
  for color in ["C/C", "C/c", "c/c"] {
    for pigment in ["P/P", "P/q", "P/p", "q/q", "q/p", "p/p"] {
      plant = "C={color} P={pigment}"
      if flower(earlier, plant) == "red" and flower(later, plant) == "second" { is_reached = true }
    }
  }

  if is_reached {
    expect with_rules("{earlier}\n{later}").traits[0].rules.size == 2
  } else {
    expect with_rules("{earlier}\n{later}") fails Problem { line: 5, message: _ }
  }
}

test "a gene with only one version can't tell two rules apart" {
  (earlier, later) = each(("F=+/_", "P=p/p"), ("F=+/+", "F=+/_"), ("F=+/+ P=p/_", "P=p/p"))
  expect Crop.compile(
    "gene F +\ngene P P p\ntrait t\nif {earlier} then x\nif {later} then y\notherwise z"
  ) fails Problem { line: 5, message: _ }
}

expect Crop.compile(flowers("white", "whte", listed: "white purple")) fails Problem {
  message: "flower doesn't list a value named 'whte'",
  line: 5,
}

expect Crop.compile(flowers("white", "white", listed: "white purpel")) fails Problem {
  message: "flower doesn't list a value named 'purple'",
  line: 6,
}

expect Crop.compile(flowers("white", "white", listed: "white purple red")) fails Problem {
  message: "flower lists 'red', but none of its lines gives it",
  line: 3,
}

expect Crop.compile(flowers("white", "white", listed: "white purple white")) fails Problem {
  message: "flower lists 'white' twice",
  line: 3,
}

const few_values = ["x", "y", "X"]

fn any_value() -> Text { few_values[each(0..few_values.size)] }

test "a list is accepted exactly when it has each value that the lines give, once" {
  listed = List.filled_by(each(1..=3), _ => any_value())
  given = List.filled_by(3, _ => any_value())
  genes = "gene C C c\ngene P P p"
  lines = "if C=c/c then {given[0]}\nif P=p/p then {given[1]}\notherwise {given[2]}"
  wrong_line = if Set.of(listed).size < listed.size {
    3
  } else if given.find_where(value => not listed.has(value)) is some(at) {
    4 + at
  } else if listed.any(value => not given.has(value)) {
    3
  } else {
    none
  }

  crop = Crop.compile("{genes}\ntrait t {listed.join(" ")}\n{lines}") catch problem {
    expect problem.line == wrong_line
    return
  }

  expect wrong_line is none
  without_list = Crop.compile("{genes}\ntrait t\n{lines}")
  for text in ["C=c/c P=p/p", "C=C/c P=p/p", "C=C/c P=P/p"] {
    shown = crop.traits[0].value_in(crop.read_plant(text))
    expect listed.has(shown)
    expect shown == without_list.traits[0].value_in(crop.read_plant(text))
  }
}

test "a list is only for its own trait, and an unlisted value in any is reported first" {
  (first, second, line) = each(
    ("x", "", none),
    ("", "y", none),
    ("x", "y", none),
    ("x y", "y", 2),
    ("x", "x y", 4),
    ("x y", "x y", 2),
    ("x", "x", 5),
    ("x y", "x", 5),
  )
  description = "gene A A a\ntrait t {first}\notherwise x\ntrait u {second}\notherwise y"
  _ = Crop.compile(description) catch problem {
    expect problem.line == line
    return
  }

  expect line is none
}
