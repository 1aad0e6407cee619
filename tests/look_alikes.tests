// Tests what becomes of a value that looks like another, from text to answer.

import /src/chance { Ratio }
import /src/crop { Crop }
import /src/input { Problem }
import /odds { Progeny }

// The two values are on lines 4 and 5.
fn flower_crop(first: Str, second: Str, listed: Str = "") -> Crop {
  rules = "if C=c/c then {first}\nif P=p/p then {second}\notherwise purple"
  Crop.compile("gene C C c\ngene P P p\ntrait flower {listed}\n{rules}")
}

fn advice(crop: Crop, parent: Str, wanted: Str) -> Text {
  progeny = Progeny.of(crop, crop.read_plant(parent), crop.read_plant(parent))
  :sow(trial) = progeny.plan(wanted, Ratio { numerator: 95, denominator: 100 }) else return "none"
  "{trial.seeds} seeds at {trial.chance.text()}"
}

expect advice(flower_crop("white", "white"), "C=C/c P=P/p", "flower=white") == "6 seeds at 7/16"

test "a value with a blank character after it is refused" {
  blank = each("\u{200b}", "\u{2800}", "\u{fff9}", "\u{fffb}", "\u{13430}")
  expect flower_crop("white", "white{blank}") fails Problem { line: 5, message: _ }
}

expect flower_crop("wh\u{2800}ite", "white") fails Problem { line: 5, message: _ }
expect Crop.compile("gene C C c c\u{2800}") fails Problem { line: 1, message: _ }

expect advice(Crop.compile("gene R R1 R¹"), "R=R1/R¹", "R=R¹/R¹") == "11 seeds at 1/4"

test "a joined letter is only caught in a trait that lists its values" {
  crop = flower_crop("\u{fb02}at", "flat")
  expect advice(crop, "C=C/c P=P/p", "flower=flat") == "15 seeds at 3/16"
  expect flower_crop("\u{fb02}at", "flat", "flat purple") fails Problem { line: 4, message: _ }
}
