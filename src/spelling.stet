// When two ways of typing a name or a statement count as the same, and what a name may contain.
import unicode

// Makes plain the apostrophes and hyphens that a word processor puts in.
pub fn with_plain_marks(text: Str) -> Text {
  if text.is_ascii() { return text }
  var plain = ""
  for c in text.chars { plain.push_char(plain_mark(c)) }
  plain
}

fn plain_mark(c: Char) -> Char {
  match c {
    '\u{2018}' | '\u{2019}' | '\u{2bc}' => '\''
    '\u{2010}' | '\u{2011}' | '\u{2013}' => '-'
    else => c
  }
}

// Two texts have the same key if they differ only in case or in those marks.
pub fn key(text: Str) -> Text { with_plain_marks(unicode.name_key(text)) }

// A # in a name begins a note, unless it's part of a number, as in "Guard #2".
pub fn has_note(name: Str) -> Bool {
  (_, some(rest)) = name.cut('#') else return false
  not rest.split('#').all(after => after.chars.first() is some(c) and unicode.is_digit(c))
}
