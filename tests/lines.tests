// Tests where a crop's lines end: line breaks, comments, and lines that run on into another.

import /src/crop { Crop }
import /src/input { Problem }
import ./helpers { advice, problem_with, selfed }

// Every kind of line comes after a comment here, which could swallow it.
const sample_lines = [
  "# Peas",
  "gene A A a",
  "gene B X x # tall",
  "gene C C c",
  "link A B 1%",
  "# close",
  "link B C 2% # measured",
  "trait t # color",
  "if A=a/a then x # masks B",
  "if B=x/x then y",
  "# the rest",
  "otherwise z # green",
  "trait u",
  "otherwise w",
]

// Puts `odd` before the line at that position, and ends the others with LF.
fn sample_with_break(at: Int, odd: Str) -> Text {
  sample_lines[..at].join("\n") + odd + sample_lines[at..].join("\n")
}

test "whatever ends a line, the next one is read or the crop is refused there" {
  // These are all the characters at which Unicode says that a line must break.
  odd = each("\n", "\r", "\u{b}", "\u{c}", "\u{85}", "\u{2028}", "\u{2029}")
  at = each(1..sample_lines.size)
  crop = Crop.compile(sample_with_break(at, odd)) catch problem {
    expect odd != "\n" and problem.line == at
    return
  }

  expect crop == Crop.compile(sample_lines.join("\n"))
}

test "a link after a stray line break is refused, and isn't lost in the line before it" {
  lines = each("# close\rlink A B 1%", "# close\u{2028}link A B 1%", "gene D D d\rlink A B 1%")
  expect problem_with(lines).starts_with("4: a line has to end with LF or CR LF, and not with U+")
}

test "a CR or a page break next to an LF is just white space" {
  odd = each("\r\n", "\r\r\n", "\n\r", "\n\u{c}\n", "\n\u{c}", "\r \n")
  crop = Crop.compile(sample_with_break(each(1..sample_lines.size), odd))
  expect crop == Crop.compile(sample_lines.join("\n"))
}

test "a comment can follow any line, and hold anything" {
  comment = each(" #", "\t#x", " ## a#b", " # gene Z z", " # a=b/c\u{a0}\u{200b}A")
  crop = Crop.compile(sample_lines.map(line => line + comment).join("\n"))
  expect crop == Crop.compile(sample_lines.join("\n"))
}

expect problem_with("link A B 1%# close")
  == "4: '1%#' can't contain #, and a comment needs a space before it"

test "a line that's run on to the end of any other is refused, and isn't lost in it" {
  var lines = sample_lines.map(line => "{line.cut('#').0}").filter(line => not line.is_blank())
  run_on = each("gene D D d", "link A B 3%", "trait v", "trait v x y z", "if C=c/c then x")
  at = each(0..lines.size)
  lines[at] += " {run_on}"
  expect Crop.compile(lines.join("\n")) fails Problem { .. }
}

test "a link at the end of a gene's line is refused, and isn't read as more versions" {
  rest = "trait t\nif Color=c/c Pollen=l/l then x\notherwise y"
  expect Crop.compile(
    "gene Color C c\ngene Pollen L l link Color Pollen 1%\n{rest}"
  ) fails Problem {
    message: "'link' can't be a version's name, so it has to begin a new line",
    line: 2,
  }
}

test "a link on its own line is followed" {
  genes = "gene Color C c\ngene Pollen L l\nlink Color Pollen 1%"
  description = "{genes}\ntrait t\nif Color=c/c Pollen=l/l then x\notherwise y"
  parent = "Color=C/c Pollen=L/l"
  expect advice(selfed(description, parent), "t=x") == "11 seeds at 9801/40000"
}

test "a mistyped link at the end of a gene's line is read as more versions" {
  crop = Crop.compile("gene Color C c\ngene Pollen L l Link Color Pollen 1%")
  expect crop.genes[1].versions.size == 6 and crop.genes[1].link is none
}
