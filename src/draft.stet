// Puts a derivation together from its parts, for spelling and for an accepted text.

import ./capitals
import ./derivation { Derivation, Part }
import ./meaning
import ./problem { Budget, Problem }
import ./request { Request }
import ./rule_set { Row }
import ./template { Handoff }

// The parts of a row's wording so far. `wants_capital` says that its text begins that of a handoff
// with a ^.
pub type Draft {
  pub readonly wants_capital: Bool,
  pub readonly parts: List<Part> = [],
  text: Text = "",
}
  claim @text.bytes == meaning.joined(@parts)

pub fn Draft.new(wants_capital: Bool, part_count: Size) -> Draft {
  var draft = Draft { wants_capital }
  draft.parts.reserve(part_count)
  draft
}

// A capital goes to the first part that has any text.
fn Draft.is_capital_due(self) -> Bool { @wants_capital and @text.is_empty() }

// Returns the part that these words give if they come next.
pub fn Draft.literal(self, words: Str) -> Part {
  :literal(if @is_capital_due() { capitals.capitalized(words) } else { words })
}

// Returns whether this handoff's text has to begin with a capital, if it comes next.
pub fn Draft.wants_capital_from(self, to: Handoff) -> Bool { @is_capital_due() or to.is_marked }

pub fn Draft.add(edit self, take part: Part, edit budget: Budget) fails Problem {
  budget.spend(part.text().size / problem.bytes_per_step)
  @text.add(part.text())
  @parts.push(part)
}

// `line` has the row's wording that was used.
pub fn Draft.finish(take self, request: Request, row: Row, line: Int) -> Derivation {
  Draft { text, parts, .. } = take self
  Request { set, variant, number } = request
  Derivation { text, number, set, variant, heading: row.heading, divisor: row.divisor, line, parts }
}
