// The rows of one rule set, and the choice of the row that governs a number.

import ./template { Template }

// A number that's being spelled. It's wider than an Int because the smallest Int has no Int for
// its magnitude.
pub type Number = i128 where -(1 << 63) <= it <= 1 << 63

// A divisor of 1 would hand on the same number as its quotient, and never leave a remainder.
pub type Divisor = Int where it >= 2

// An exception governs only `start`. Any other row takes over from there.
pub data Row { start: Int, is_exception: Bool, divisor: Divisor, template: Template, line: Int }

pub type RuleSet { pub readonly rows: List<Row> = [], pub readonly exceptions: List<Row> = [] }
  claim is_rising(@rows) and every row in @rows { not row.is_exception }
  claim is_rising(@exceptions) and every row in @exceptions { row.is_exception }

// All of a table's rule sets, by name.
pub data Table { sets: Map<Text, RuleSet> }

// Another row of the same kind, on this line, already has that starting value.
pub data Taken { line: Int }

pub fn RuleSet.new() -> RuleSet { RuleSet {} }

// Adds a row. The order in which rows are added makes no difference.
pub fn RuleSet.add(edit self, take row: Row) fails Taken {
  if row.is_exception { insert(edit @exceptions, row) } else { insert(edit @rows, row) }
}

fn insert(edit rows: List<Row>, take row: Row) fails Taken {
  proved require is_rising(rows)
  claim is_rising(rows)

  at = count_up_to(rows, row.start)
  if at > 0 and rows[at - 1].start == row.start { fail Taken { line: rows[at - 1].line } }
  rows.insert(at, row)
}

// Returns the row that governs a number, or none if the number is below all of them.
pub fn RuleSet.row_for(self, number: Number) -> read Row? {
  claim if result is some(row) { @governs(row, number) }
  claim (result is none) == not @covers(number)

  exceptions_up_to = count_up_to(@exceptions, number)
  if exceptions_up_to > 0 and @exceptions[exceptions_up_to - 1].start == number {
    return @exceptions[exceptions_up_to - 1]
  }

  rows_up_to = count_up_to(@rows, number)
  if rows_up_to > 0 { @rows[rows_up_to - 1] } else { none }
}

// Counts the rows that start at or below a number.
fn count_up_to(rows: [Row], number: Number) -> Size {
  proved require is_rising(rows)
  claim result <= rows.size
  claim every at, row in rows { (row.start <= number) == (at < result) }

  rows.partition_point(row => row.start <= number)
}

// The claims are written in these terms, which follow the words of SPEC.md.

pub spec fn RuleSet.governs(self, row: Row, number: Number) -> Bool {
  if any exception in @exceptions { exception.start == number } {
    @exceptions.has(row) and row.start == number
  } else {
    @rows.has(row) and row.start <= number and every other in @rows {
      if other.start <= number { other.start <= row.start }
    }
  }
}

pub spec fn RuleSet.covers(self, number: Number) -> Bool {
  (any exception in @exceptions { exception.start == number })
    or any row in @rows { row.start <= number }
}

spec fn is_rising(rows: [Row]) -> Bool {
  every later in 0..rows.size {
    every earlier in 0..later { rows[earlier].start < rows[later].start }
  }
}
