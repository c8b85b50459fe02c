// The record of how a number was spelled.

import ./rule_set { Heading, Number }
import ./template { Operand }

// `heading` and `divisor` are those of the row that governed `number` in `set`, and `line` has the
// wording that was used. If that's an also line, the divisor is the line's. The texts of the parts,
// in order, make up `text`. So the capital that a ^ asks for is in the handoff's derivation, and in
// each part inside it that has that character.
pub data Derivation {
  text: Text,
  number: Number,
  set: Text,
  variant: Text,
  heading: Heading,
  divisor: Int,
  line: Int,
  parts: List<Part>,
}

pub type Part = literal(Text) | handoff(Operand, Derivation)

pub fn Part.text(self) -> Str {
  match self {
    :literal(text) => text
    :handoff(_, derivation) => derivation.text
  }
}

// A hostile table's explanation could be too long for a JavaScript string, which would be a crash.
const max_explanation_size = 500_000_000

// Describes the derivation, with one indented line for each row that was used. If those would pass
// 500 MB, the last line says that the rest is left out.
pub fn Derivation.explain(self) -> Text {
  // This is the longest string that node and Chrome can hold.
  claim result.size <= (1 << 29) - 24

  var text = "", room: Size = max_explanation_size
  if not @add_lines(edit text, edit room, "", 0) { text.add("\n(the rest is too long to show)") }
  text
}

// Returns false if a line didn't fit. `room` is kept because measuring a growing text is slow in
// JavaScript.
fn Derivation.add_lines(self, edit text: Text, edit room: Size, label: Str, depth: Int) -> Bool {
  claim text.size + room == old text.size + old room

  heading = match @heading {
    :starts_at(start) => "row {start}"
    :exactly(number) => "exception {number}"
    :negative => "row negative"
  }

  source = rule_set.label(@set, @variant)
  indent = if depth == 0 { "" } else { "\n" + "  ".repeat(depth) }
  line = "{indent}{label}{@number} by {source}, {heading} (line {@line}): \"{@text}\""
  room = Size.of(room - line.size) else return false
  text.add(line)
  for part in @parts {
    :handoff(operand, inner) = part else continue
    if not inner.add_lines(edit text, edit room, "{operand.name} ", depth + 1) { return false }
  }

  true
}
