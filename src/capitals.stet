// The capital that a handoff's ^ asks for.

import unicode

// Returns the text with its first character in title case, which may take more bytes or fewer.
pub fn capitalized(text: Str) -> Text {
  (capital, rest) = split_off_capital(text)
  capital + rest
}

// Returns the same in two parts, without copying the second.
pub fn split_off_capital(text: Str) -> (Text, Str) {
  (first, size) = text.bytes.decode_char(0) else return ("", text)
  ("{unicode.title_char(first)}", text[size..])
}
