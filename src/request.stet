// What a caller or a handoff asks to have spelled.

import ./rule_set { Number, Row }
import ./template { Handoff }

// It borrows its names, since copying them at each handoff would make spelling a fifth slower.
pub data Request { set: Str, variant: Str, number: Number }

// Returns what a handoff asks for, when this request is spelled by its row.
pub fn Request.handed_on(self, row: Row, to: Handoff) -> Request {
  Request {
    set: to.set,
    variant: to.variant_from(@variant),
    number: row.operand(to.operand, @number),
  }
}
