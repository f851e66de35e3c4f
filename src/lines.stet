// Splits text into lines.
//
// Every line break in Unicode ends a line. Otherwise a comment could hide what an editor shows as
// the next line.

// The size in bytes of the line break at `at`, or 0 if there is none.
pub spec fn break_size(text: [u8], at: Int) -> Int {
  claim result == 0 or (result > 0 and 0 <= at and at + result <= text.size)

  if appears_at(text, "\r\n", at) { return 2 }
  if appears_at(text, "\n", at) or appears_at(text, "\r", at) { return 1 }
  if appears_at(text, "\u{b}", at) or appears_at(text, "\u{c}", at) { return 1 }
  if appears_at(text, "\u{85}", at) { return 2 }
  if appears_at(text, "\u{2028}", at) or appears_at(text, "\u{2029}", at) { return 3 }
  0
}

// Where the first line break at or after `from` is, or the end of the text if there is none.
pub spec fn next_break(text: [u8], from: Int) -> Int {
  decreases text.size - from
  claim result == text.size or (from <= result and break_size(text, result) > 0)
  claim every at in from..result { break_size(text, at) == 0 }

  if from >= text.size { return text.size }
  if break_size(text, from) > 0 { from } else { next_break(text, from + 1) }
}

// All that comes before, between and after the line breaks.
pub spec fn lines_of(text: [u8]) -> List<List<u8>> {
  decreases text.size

  end = next_break(text, 0)
  if end == text.size { return [text] }
  [text[..end]] + lines_of(text[end + break_size(text, end)..])
}

// Text that ends with a line break has an empty last line.
pub fn split(text: Str) -> List<Str> {
  claim result == lines_of(text)

  // No line hides another.
  claim every line in result {
    every at in 0..line.size { break_size(line, at) == 0 }
  }

  claim never panics
  claim terminates

  var lines = List<Str>(), rest = text
  loop {
    invariant lines + lines_of(rest) == lines_of(text)
    invariant every line in lines {
      every at in 0..line.size { break_size(line, at) == 0 }
    }

    decreases rest.size

    (line, after) = cut_line(rest)
    lines.push(line)
    rest = after else return lines
  }
}

// Returns the first line, and all that follows its line break if it has one.
fn cut_line(text: Str) -> (Str, Str?) {
  claim text.starts_with(result.0) and result.0.size == next_break(text, 0)
  claim if result.1 is some(after) {
    break_size(text, result.0.size) > 0
      and after == text.bytes[result.0.size + break_size(text, result.0.size)..]
  } else {
    result.0 == text
  }

  claim never panics
  claim terminates

  for at in 0..text.size {
    size = match text.bytes[at..] {
      ['\r', '\n', ..] | [0xc2, 0x85, ..] => 2
      ['\n' | '\r' | 0x0b | 0x0c, ..] => 1
      [0xe2, 0x80, 0xa8 | 0xa9, ..] => 3
      else => continue
    }

    prove size == break_size(text, at)
    proof break_is_whole(text, at)
    return (text[..at], text[at + size..])
  }

  (text, none)
}

// A line break never begins or ends in the middle of a character.
proof fn break_is_whole(text: Str, at: Int) {
  require break_size(text, at) > 0
  claim text.bytes.is_boundary(at) and text.bytes.is_boundary(at + break_size(text, at))

  utf8_match(text, "\r\n", at)
  utf8_match(text, "\n", at)
  utf8_match(text, "\r", at)
  utf8_match(text, "\u{b}", at)
  utf8_match(text, "\u{c}", at)
  utf8_match(text, "\u{85}", at)
  utf8_match(text, "\u{2028}", at)
  utf8_match(text, "\u{2029}", at)
}
