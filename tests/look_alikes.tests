// Tests what becomes of a value that looks like another, from text to answer.

import /src/crop { Crop }
import /src/input { Problem }
import ./helpers { advice, flowers, selfed }

expect advice(selfed(flowers("white", "white"), "C=C/c P=P/p"), "flower=white") == "6 seeds at 7/16"

test "a value with a blank character after it is refused" {
  blank = each("\u{200b}", "\u{2800}", "\u{fff9}", "\u{fffb}", "\u{13430}")
  expect Crop.compile(flowers("white", "white{blank}")) fails Problem { line: 5, message: _ }
}

expect Crop.compile(flowers("wh\u{2800}ite", "white")) fails Problem { line: 5, message: _ }
expect Crop.compile("gene C C c c\u{2800}") fails Problem { line: 1, message: _ }

expect advice(selfed("gene R R1 R¹", "R=R1/R¹"), "R=R¹/R¹") == "11 seeds at 1/4"

test "a joined letter is only caught in a trait that lists its values" {
  progeny = selfed(flowers("\u{fb02}at", "flat"), "C=C/c P=P/p")
  expect advice(progeny, "flower=flat") == "15 seeds at 3/16"
  expect Crop.compile(flowers("\u{fb02}at", "flat", listed: "flat purple")) fails Problem {
    line: 4,
    message: _,
  }
}
