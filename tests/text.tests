// Tests that a crop means what its reader sees, or else is refused.

import random { Rng }
import unicode
import /src/crop { Crop }
import /src/input { Problem }

// Each of these has two names, X and Y, where the same name would mean something else.
const places_for_two_names = [
  "gene X a b\ngene Y a b",
  "gene A X Y",
  "gene A a b\ntrait X\notherwise v\ntrait Y\notherwise v",
  "gene A a b\ntrait t\nif A=a/a then X\nif A=b/b then Y\notherwise v",
  "gene A a b\ntrait t\nif A=a/a then X\notherwise Y",
  "gene A a b\ntrait t X Y\nif A=a/a then X\notherwise Y",
]

fn with_names(description: Str, one: Str, other: Str) -> Text {
  description.split('X').map(piece => piece.replace("Y", other)).join(one)
}

fn chars_with(property: Str) -> List<Char> {
  ranges = unicode.property_ranges(property) else panic("Unicode has this property")
  var found = List<Char>()
  for range in ranges.chunks(2) {
    for code in range[0]..=range[1] {
      found.push(Char.of(u32(code)) else panic("it's a character"))
    }
  }

  found
}

// Each kind of invisible character has its own list, since one kind has thousands.
fn invisible_kinds() -> List<List<Char>> {
  [chars_with("Default_Ignorable_Code_Point"), chars_with("Cf"), ['\u{2800}']]
}

// The separators of words are left out, since they aren't part of the name beside them.
fn unseen_chars() -> List<Char> {
  (chars_with("White_Space") + chars_with("Cc") + invisible_kinds().flat_map(kind => kind)).filter(
    c => c is not ' ' | '\t' | '\n' | '\r' | '\u{c}'
  )
}

test "a character that can't be seen never makes one name into two" {
  description = places_for_two_names[each(0..places_for_two_names.size)]
  for c in unseen_chars() {
    for disguised in ["{c}red", "r{c}ed", "red{c}"] {
      expect Crop.compile(with_names(description, "red", disguised)) fails Problem { .. }
      expect Crop.compile(with_names(description, disguised, "red")) fails Problem { .. }
    }
  }
}

fn with_invisible_chars(name: Str, edit rng: Rng) -> Text {
  kinds = invisible_kinds()
  var chars = name.char_list()
  for _ in 0..rng.below(4) {
    kind = kinds[rng.below(kinds.size)]
    chars.insert(rng.below(chars.size + 1), kind[rng.below(kind.size)])
  }

  chars.map(c => "{c}").join("")
}

test "two names are refused exactly when only invisible characters tell them apart" (seed: u64) {
  var rng = random.new(seed)
  description = places_for_two_names[rng.below(places_for_two_names.size)]

  // The last two end with a Braille dot and the sign that follows U+FFFB, which can both be seen.
  names = ["red", "re", "gru\u{308}n", "red\u{2801}", "red\u{fffc}"]
  for name in names {
    for other_name in names {
      one = with_invisible_chars(name, edit rng)
      other = with_invisible_chars(other_name, edit rng)
      if one == other { continue }

      // No name can have a control character, and those that turn text around count.
      if name == other_name or (one + other).chars.any(c => c.is_unsafe_to_print()) {
        expect Crop.compile(with_names(description, one, other)) fails Problem { .. }
      } else {
        expect Crop.compile(with_names(description, one, other)) succeeds
      }
    }
  }
}

test "the way that an accent is typed never makes one name into two" {
  description = places_for_two_names[each(0..places_for_two_names.size)]
  for letter in chars_with(each("Latin", "Greek", "Cyrillic", "Hiragana")) {
    apart = unicode.nfd("{letter}")
    if apart == "{letter}" { continue }
    expect Crop.compile(with_names(description, "{letter}", apart)) fails Problem { .. }
    expect Crop.compile(with_names(description, apart, "{letter}")) fails Problem { .. }
  }
}

test "names that look different are accepted, in any script" {
  // The Persian word has a zero-width character, as it should.
  (one, other) = each(
    ("red", "Red"),
    ("grun", "gr\u{fc}n"),
    ("gru\u{308}n", "gru\u{301}n"),
    ("a2", "a\u{b2}"),
    ("白", "紫"),
    ("کم\u{200c}رنگ", "سبز"),
  )
  description = places_for_two_names[each(0..places_for_two_names.size)]
  expect Crop.compile(with_names(description, one, other)) succeeds
}

// Every kind of line comes after a comment here, which could swallow it.
const sample_lines = [
  "# Peas",
  "gene A A a",
  "gene B X x # tall",
  "gene C C c",
  "link A B 1%",
  "# close",
  "link B C 2% # measured",
  "trait t # color",
  "if A=a/a then x # masks B",
  "if B=x/x then y",
  "# the rest",
  "otherwise z # green",
  "trait u",
  "otherwise w",
]

// Puts `odd` before the line at that position, and ends the others with LF.
fn sample_with_break(at: Int, odd: Str) -> Text {
  sample_lines[..at].join("\n") + odd + sample_lines[at..].join("\n")
}

test "whatever ends a line, the next one is read or the crop is refused there" {
  // These are all the characters at which Unicode says that a line must break.
  odd = each("\n", "\r", "\u{b}", "\u{c}", "\u{85}", "\u{2028}", "\u{2029}")
  at = each(1..sample_lines.size)
  crop = Crop.compile(sample_with_break(at, odd)) catch problem {
    expect odd != "\n" and problem.line == at
    return
  }

  expect crop == Crop.compile(sample_lines.join("\n"))
}

test "a CR or a page break next to an LF is just white space" {
  odd = each("\r\n", "\r\r\n", "\n\r", "\n\u{c}\n", "\n\u{c}", "\r \n")
  crop = Crop.compile(sample_with_break(each(1..sample_lines.size), odd))
  expect crop == Crop.compile(sample_lines.join("\n"))
}

test "a name is kept whole, or refused for a character that names can't have" {
  description = places_for_two_names[each(0..places_for_two_names.size)]
  c = Char(each(u8('!')..=u8('~')))
  name = each("red{c}2", "red{c}")
  crop = Crop.compile(with_names(description, "white", name)) catch _ {
    expect c is '=' | '/' | '#'
    return
  }

  names = crop.genes.flat_map(gene => gene.versions + [gene.name]) + crop.traits.flat_map(
    about => about.rules.map(rule => rule.value) + [about.name, about.otherwise]
  )
  expect names.has(name) and c is not '=' | '/' | '#'
}

test "a comment can follow any line, and hold anything" {
  comment = each(" #", "\t#x", " ## a#b", " # gene Z z", " # a=b/c\u{a0}\u{200b}A")
  crop = Crop.compile(sample_lines.map(line => line + comment).join("\n"))
  expect crop == Crop.compile(sample_lines.join("\n"))
}

test "a line that's run on to the end of any other is refused, and isn't lost in it" {
  var lines = sample_lines.map(line => "{line.cut('#').0}").filter(line => not line.is_blank())
  run_on = each("gene D D d", "link A B 3%", "trait v", "trait v x y z", "if C=c/c then x")
  at = each(0..lines.size)
  lines[at] += " {run_on}"
  expect Crop.compile(lines.join("\n")) fails Problem { .. }
}

test "only a version is kept from being named gene, link or trait" {
  description = places_for_two_names[each(0..places_for_two_names.size)]
  name = each("gene", "link", "trait", "Link", "linked", "genes", "if", "then", "otherwise")
  text = each(with_names(description, name, "red"), with_names(description, "red", name))
  if description == "gene A X Y" and name is "gene" | "link" | "trait" {
    expect Crop.compile(text) fails Problem { line: 1, message: _ }
  } else {
    expect Crop.compile(text) succeeds
  }
}
