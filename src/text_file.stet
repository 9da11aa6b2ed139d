// Turns a file's bytes into tidy lines of text, whatever program saved it.
import ./spelling

// This comes before decoding, so that a line that isn't UTF-8 gets its own number.
pub fn lines_of(contents: [u8]) -> List<[u8]> {
  var lines = List<[u8]>(), start = 0, at = 0
  while at < contents.size {
    if line_break_size(contents[at..]) is some(size) {
      lines.push(contents[start..at])
      at += size
      start = at
    } else {
      at += 1
    }
  }

  lines.push(contents[start..])
  lines
}

// Word processors end lines in all of these ways. If they passed for spaces, a comment or a title
// would swallow the lines after it.
fn line_break_size(rest: [u8]) -> Size? {
  match rest {
    ['\r', '\n', ..] => 2
    ['\n' | '\r' | 0x0b | 0x0c, ..] => 1
    [0xc2, 0x85, ..] => 2               // U+0085
    [0xe2, 0x80, 0xa8 | 0xa9, ..] => 3  // U+2028 and U+2029
    else => none
  }
}

// None if the line isn't UTF-8.
pub fn decode(bytes: [u8]) -> Text? { spelling.tidy(try bytes.utf8()) }
