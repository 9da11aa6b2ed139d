// When two ways of typing a name or a statement count as the same, and what a name may contain.
import unicode
import ./rules

// Removes differences that an author can't see: characters such as a byte-order mark or a soft
// hyphen, the kind and amount of whitespace, and how an accent was typed.
pub fn tidy(text: Str) -> Text {
  unicode.nfc(unicode.words(without_stray_invisibles(text)).join(" "))
}

// A joiner stays if it's part of the letter before it, since in some scripts it changes its shape.
// At the start of a word there's no such letter.
fn without_stray_invisibles(text: Str) -> Text {
  if text.is_ascii() { return text }
  var kept = "", is_word_start = true
  for grapheme in unicode.graphemes(text) {
    if grapheme.char_list().all(c => unicode.is_default_ignorable(c)) { continue }
    for c in grapheme.chars {
      if is_word_start and unicode.is_default_ignorable(c) { continue }
      kept.push_char(c)
      is_word_start = c.is_space() or c == ','
    }
  }

  kept
}

// Makes plain the apostrophes and hyphens that a word processor puts in.
pub fn with_plain_marks(text: Str) -> Text {
  if text.is_ascii() { return text }
  var plain = ""
  for c in text.chars { plain.push_char(plain_mark(c)) }
  plain
}

fn plain_mark(c: Char) -> Char {
  match c {
    '\u{2018}' | '\u{2019}' | '\u{2bc}' => '\''
    '\u{2010}' | '\u{2011}' | '\u{2013}' => '-'
    else => c
  }
}

// This drops joiners too, so it's for comparing, and not for showing.
pub fn without_invisibles(text: Str) -> Text {
  claim utf8_chars(result) == rules.visible(text)

  if text.is_ascii() {
    proof ascii_is_visible(text.bytes)
    return text
  }

  Text.from_chars(text.char_list().filter(c => not unicode.is_default_ignorable(c)))
}

proof fn ascii_is_visible(bytes: [u8]) {
  require every byte in bytes { byte < 128 }
  claim every code in utf8_chars(bytes) { code < 128 }
  decreases bytes.size

  if bytes.size > 0 { ascii_is_visible(bytes[1..]) }
}

// Whether two texts differ, but only in invisible characters. One of those may have kept an accent
// apart from its letter.
pub fn are_twins(a: Str, b: Str) -> Bool {
  a != b and unicode.nfc(without_invisibles(a)) == unicode.nfc(without_invisibles(b))
}

// Two texts have the same key if they differ only in case, in those marks or in invisible
// characters.
pub fn key(text: Str) -> Text { with_plain_marks(unicode.name_key(without_invisibles(text))) }

// So whatever is kept by its key can have no twin.
pub proof fn keys_rule_out_twins(a: Str, b: Str) {
  require key(a) != key(b)
  claim rules.visible(a) != rules.visible(b)

  unicode.utf8_round_trips_text(without_invisibles(a))
  unicode.utf8_round_trips_text(without_invisibles(b))
}

// A # in a name begins a note, unless it's part of a number, as in "Guard #2".
pub fn has_note(name: Str) -> Bool {
  (_, some(rest)) = name.cut('#') else return false
  not rest.split('#').all(after => after.chars.first() is some(c) and unicode.is_digit(c))
}
