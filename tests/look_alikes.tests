// Tests words that look alike: which are refused, and what becomes of those that aren't.

import random { Rng }
import unicode
import /src/crop { Crop }
import /src/input { Problem }
import ./helpers { advice, flowers, places_for_two_names, problem_with, selfed, with_names }

expect advice(selfed(flowers("white", "white"), "C=C/c P=P/p"), "flower=white") == "6 seeds at 7/16"

test "a value with a blank character after it is refused" {
  blank = each("\u{200b}", "\u{2800}", "\u{fff9}", "\u{fffb}", "\u{13430}")
  expect Crop.compile(flowers("white", "white{blank}")) fails Problem { line: 5, message: _ }
}

expect Crop.compile(flowers("wh\u{2800}ite", "white")) fails Problem { line: 5, message: _ }
expect Crop.compile("gene C C c c\u{2800}") fails Problem { line: 1, message: _ }

expect problem_with("gene D B\u{200b}")
  == "4: 'B\u{200b}' looks like a word on line 2, but has other characters"

test "a value that only looks like another is refused, and doesn't take some of its odds" {
  // These are a pasted no-break space, a C string's last byte, a zero-width space and a loose
  // accent.
  (one, other) = each(
    ("white", "white\u{a0}"),
    ("white", "white\u{0}"),
    ("white", "wh\u{200b}ite"),
    ("gr\u{fc}n", "gru\u{308}n"),
  )
  expect Crop.compile(flowers(one, other)) fails Problem { line: 5, message: _ }
}

fn chars_with(property: Str) -> List<Char> {
  ranges = unicode.property_ranges(property) else panic("Unicode has this property")
  var found = List<Char>()
  for range in ranges.chunks(2) {
    for code in range[0]..=range[1] {
      found.push(Char.of(u32(code)) else panic("it's a character"))
    }
  }

  found
}

// Each kind of invisible character has its own list, since one kind has thousands.
fn invisible_kinds() -> List<List<Char>> {
  [chars_with("Default_Ignorable_Code_Point"), chars_with("Cf"), ['\u{2800}']]
}

// The separators of words are left out, since they aren't part of the name beside them.
fn unseen_chars() -> List<Char> {
  (chars_with("White_Space") + chars_with("Cc") + invisible_kinds().flat_map(kind => kind)).filter(
    c => c is not ' ' | '\t' | '\n' | '\r' | '\u{c}'
  )
}

test "a character that can't be seen never makes one name into two" {
  description = places_for_two_names[each(0..places_for_two_names.size)]
  for c in unseen_chars() {
    for disguised in ["{c}red", "r{c}ed", "red{c}"] {
      expect Crop.compile(with_names(description, "red", disguised)) fails Problem { .. }
      expect Crop.compile(with_names(description, disguised, "red")) fails Problem { .. }
    }
  }
}

fn with_invisible_chars(name: Str, edit rng: Rng) -> Text {
  kinds = invisible_kinds()
  var chars = name.char_list()
  for _ in 0..rng.below(4) {
    kind = kinds[rng.below(kinds.size)]
    chars.insert(rng.below(chars.size + 1), kind[rng.below(kind.size)])
  }

  chars.map(c => "{c}").join("")
}

test "two names are refused exactly when only invisible characters tell them apart" (seed: u64) {
  var rng = random.new(seed)
  description = places_for_two_names[rng.below(places_for_two_names.size)]

  // The last two end with a Braille dot and the sign that follows U+FFFB, which can both be seen.
  names = ["red", "re", "gru\u{308}n", "red\u{2801}", "red\u{fffc}"]
  for name in names {
    for other_name in names {
      one = with_invisible_chars(name, edit rng)
      other = with_invisible_chars(other_name, edit rng)
      if one == other { continue }

      // No name can have a control character, and those that turn text around count.
      if name == other_name or (one + other).chars.any(c => c.is_unsafe_to_print()) {
        expect Crop.compile(with_names(description, one, other)) fails Problem { .. }
      } else {
        expect Crop.compile(with_names(description, one, other)) succeeds
      }
    }
  }
}

test "the way that an accent is typed never makes one name into two" {
  description = places_for_two_names[each(0..places_for_two_names.size)]
  for letter in chars_with(each("Latin", "Greek", "Cyrillic", "Hiragana")) {
    apart = unicode.nfd("{letter}")
    if apart == "{letter}" { continue }
    expect Crop.compile(with_names(description, "{letter}", apart)) fails Problem { .. }
    expect Crop.compile(with_names(description, apart, "{letter}")) fails Problem { .. }
  }
}

test "names that look different are accepted, in any script" {
  // The Persian word has a zero-width character, as it should.
  (one, other) = each(
    ("red", "Red"),
    ("grun", "gr\u{fc}n"),
    ("gru\u{308}n", "gru\u{301}n"),
    ("a2", "a\u{b2}"),
    ("白", "紫"),
    ("کم\u{200c}رنگ", "سبز"),
  )
  description = places_for_two_names[each(0..places_for_two_names.size)]
  expect Crop.compile(with_names(description, one, other)) succeeds
}

expect advice(selfed("gene R R1 R¹", "R=R1/R¹"), "R=R¹/R¹") == "11 seeds at 1/4"

test "a joined letter is only caught in a trait that lists its values" {
  progeny = selfed(flowers("\u{fb02}at", "flat"), "C=C/c P=P/p")
  expect advice(progeny, "flower=flat") == "15 seeds at 3/16"
  expect Crop.compile(flowers("\u{fb02}at", "flat", listed: "flat purple")) fails Problem {
    line: 4,
    message: _,
  }
}

test "a Cyrillic letter is only caught in a trait that lists its values" {
  progeny = selfed(flowers("white", "whit\u{435}"), "C=C/c P=P/p")
  expect advice(progeny, "flower=white") == "11 seeds at 1/4"
  with_list = flowers("white", "whit\u{435}", listed: "white purple")
  expect Crop.compile(with_list) fails Problem { line: 5, message: _ }
}

test "a target or a plant has to spell a name just as the crop does" {
  pods = "gene G G g\ntrait pod\nif G=g/g then gr\u{fc}n\notherwise gelb"
  progeny = selfed(pods, "G=G/g")
  expect advice(progeny, "pod=gr\u{fc}n") == "11 seeds at 1/4"
  expect advice(progeny, "pod=gru\u{308}n") fails Problem {
    message: "pod has no value named 'gru\u{308}n'",
    line: 0,
  }

  expect selfed(pods, "G=G/g\u{200b}") fails Problem {
    message: "G has no version named 'g\u{200b}'",
    line: 0,
  }
}
