// Tests traits that list their values.

import /src/crop { Crop }
import /src/input { Problem }
import ./helpers { advice, flowers, selfed }

test "listing a trait's values changes no odds, and without a list a typo is a new value" {
  (listed, value, expected) = each(
    ("white purple", "white", "6 seeds at 7/16"),
    ("purple white", "white", "6 seeds at 7/16"),
    ("", "white", "6 seeds at 7/16"),
    ("", "whte", "11 seeds at 1/4"),
  )
  expect advice(selfed(flowers("white", value, listed), "C=C/c P=P/p"), "flower=white") == expected
}

expect Crop.compile(flowers("white", "whte", listed: "white purple")) fails Problem {
  message: "flower doesn't list a value named 'whte'",
  line: 5,
}

expect Crop.compile(flowers("white", "white", listed: "white purpel")) fails Problem {
  message: "flower doesn't list a value named 'purple'",
  line: 6,
}

expect Crop.compile(flowers("white", "white", listed: "white purple red")) fails Problem {
  message: "flower lists 'red', but none of its lines gives it",
  line: 3,
}

expect Crop.compile(flowers("white", "white", listed: "white purple white")) fails Problem {
  message: "flower lists 'white' twice",
  line: 3,
}

const few_values = ["x", "y", "X"]

fn any_value() -> Text { few_values[each(0..few_values.size)] }

test "a list is accepted exactly when it has each value that the lines give, once" {
  listed = List.filled_by(each(1..=3), _ => any_value())
  given = List.filled_by(3, _ => any_value())
  genes = "gene C C c\ngene P P p"
  lines = "if C=c/c then {given[0]}\nif P=p/p then {given[1]}\notherwise {given[2]}"
  wrong_line = if Set.of(listed).size < listed.size {
    3
  } else if given.find_where(value => not listed.has(value)) is some(at) {
    4 + at
  } else if listed.any(value => not given.has(value)) {
    3
  } else {
    none
  }

  crop = Crop.compile("{genes}\ntrait t {listed.join(" ")}\n{lines}") catch problem {
    expect problem.line == wrong_line
    return
  }

  expect wrong_line is none
  without_list = Crop.compile("{genes}\ntrait t\n{lines}")
  for text in ["C=c/c P=p/p", "C=C/c P=p/p", "C=C/c P=P/p"] {
    shown = crop.traits[0].value_in(crop.read_plant(text))
    expect listed.has(shown)
    expect shown == without_list.traits[0].value_in(crop.read_plant(text))
  }
}

test "a list is only for its own trait, and an unlisted value in any is reported first" {
  (first, second, line) = each(
    ("x", "", none),
    ("", "y", none),
    ("x", "y", none),
    ("x y", "y", 2),
    ("x", "x y", 4),
    ("x y", "x y", 2),
    ("x", "x", 5),
    ("x y", "x", 5),
  )
  description = "gene A A a\ntrait t {first}\notherwise x\ntrait u {second}\notherwise y"
  _ = Crop.compile(description) catch problem {
    expect problem.line == line
    return
  }

  expect line is none
}
