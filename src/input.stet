// What the readers of maps, plants and targets share.

import unicode

// Why an input was refused.
pub data Problem {
  message: Text,
  // The line of the crop's description, counting from 1, or 0 if the problem isn't on one.
  line: Int = 0,
}

pub fn refuse(take message: Text) -> never { fail Problem { message } }

// The exports take bytes and call this, because C's process would stop if it passed a bad Str.
pub fn as_text(bytes: [u8]) -> Str { bytes.utf8() else refuse("the text isn't UTF-8") }

// Refuses a name that couldn't be told from the punctuation in `Color=C/_`, or from the space
// around it.
pub fn check_name(name: Str) {
  if name == "_" or name.has('=') or name.has('/') {
    refuse("'{name}' can't be a name, which mustn't be _ or contain = or /")
  }

  for c in name.chars {
    if c.is_space() or c.is_unsafe_to_print() {
      refuse("a name can't contain {code_of(c)}, which is a space or a control character")
    }
  }
}

// Refuses a line that some editors show as two, since the second could be lost in a comment. It
// isn't read as two, since other editors show it as one.
pub fn check_is_one_line(line: Str) {
  for c in unicode.trim(line).chars {
    if c is '\r' | '\u{b}' | '\u{c}' | '\u{85}' | '\u{2028}' | '\u{2029}' {
      refuse("a line has to end with LF or CR LF, and not with {code_of(c)}")
    }
  }
}

// Names a character that can't be seen, as in "U+00A0".
fn code_of(c: Char) -> Text { "U+{Int(c).hex(4).upper_ascii()}" }
