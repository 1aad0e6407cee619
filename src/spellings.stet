// Keeps a crop from having two names that look the same. A trait needn't list its values, so a
// second spelling of one would silently take some of its odds.

import unicode
import ./input { refuse }

// The first spelling of each word, by how the word looks.
pub type Spellings { first_by_look: Map<Text, Spelling> = Map() }

data Spelling { word: Text, line: Int }

pub fn Spellings.new() -> Spellings { Spellings {} }

// Refuses a word that looks like an earlier one, but isn't.
pub fn Spellings.add(edit self, word: Str, line: Int) {
  first = @first_by_look.get_or_insert(look_of(word), Spelling { word, line })
  if first.word != word {
    refuse("'{word}' looks like a word on line {first.line}, but has other characters")
  }
}

// Leaves out what can't be seen, and joins each accent to its letter.
fn look_of(word: Str) -> Text {
  var seen = ""
  for c in word.chars {
    if not is_invisible(c) { seen.push_char(c) }
  }

  unicode.nfc(seen)
}

// U+2800 is the Braille blank, which Unicode counts as a symbol.
fn is_invisible(c: Char) -> Bool {
  unicode.is_default_ignorable(c) or unicode.category(c) is :format or c == '\u{2800}'
}
