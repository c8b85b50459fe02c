// The record of how a number was spelled.

import ./rule_set { Heading, Number }
import ./template { Operand }

// `heading` and `divisor` are those of the row that governed `number` in `set`, and `line` has the
// wording that was used. If that's an also line, the divisor is the line's. The texts of the parts,
// in order, make up `text`. So the capital that a ^ asks for is in the handoff's derivation, and in
// each part inside it that has that character.
pub data Derivation {
  text: Text,
  number: Number,
  set: Text,
  variant: Text,
  heading: Heading,
  divisor: Int,
  line: Int,
  parts: List<Part>,
}

pub type Part = literal(Text) | handoff(Operand, Derivation)

pub fn Part.text(self) -> Str {
  match self {
    :literal(text) => text
    :handoff(_, derivation) => derivation.text
  }
}

// Describes the derivation, with one indented line for each row that was used.
pub fn Derivation.explain(self) -> Text {
  // This is the longest string that node and Chrome can hold.
  claim result.size <= (1 << 29) - 24

  var lines = List<Text>()
  @add_lines(edit lines, "", 0)
  lines.join("\n")
}

fn Derivation.add_lines(self, edit lines: List<Text>, label: Str, depth: Int) {
  heading = match @heading {
    :starts_at(start) => "row {start}"
    :exactly(number) => "exception {number}"
    :negative => "row negative"
  }

  source = rule_set.label(@set, @variant)
  indent = "  ".repeat(depth)
  lines.push("{indent}{label}{@number} by {source}, {heading} (line {@line}): \"{@text}\"")
  for part in @parts {
    if part is :handoff(operand, inner) {
      inner.add_lines(edit lines, "{operand.name} ", depth + 1)
    }
  }
}
