// The capital that a handoff's ^ asks for.

import unicode
import ./meaning

// Returns the text with its first character in title case, which may take more bytes or fewer.
pub fn capitalized(text: Str) -> Text {
  claim result.bytes == meaning.capitalized(text)

  (capital, rest) = split_off_capital(text)
  capital + rest
}

// Returns the same in two parts, without copying the second.
pub fn split_off_capital(text: Str) -> (Text, Str) {
  claim result.0.bytes + result.1.bytes == meaning.capitalized(text)

  (first, size) = text.bytes.decode_char(0) else return ("", text)
  prove Int(first) == utf8_point(text, 0)
  ("{unicode.title_char(first)}", text[size..])
}
