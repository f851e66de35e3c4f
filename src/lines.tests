test "each of Unicode's line breaks ends one line" {
  ending = each("\n", "\r\n", "\r", "\u{b}", "\u{c}", "\u{85}", "\u{2028}", "\u{2029}")
  expect split("é{ending}{ending}b{ending}") == ["é", "", "b", ""]
}

test "LF and then CR are two line breaks" { expect split("a\n\rb") == ["a", "", "b"] }

test "a character that shares bytes with a line break isn't one" {
  text = each("", "\u{c5}", "\u{145}", "\u{a0}", "\u{2027}", "\u{202a}", "\u{2068}", "\u{3028}")
  expect split(text) == [text]
}
