// The rows of one rule set, and the choice of the row that governs a number.

import ./template { Operand, Template }

// A number that's being spelled. It's wider than an Int because the smallest Int has no Int for
// its magnitude.
pub type Number = i128 where -(1 << 63) <= it <= 1 << 63

// A divisor of 1 would hand on the same number as its quotient, and never leave a remainder.
pub type Divisor = Int where it >= 2

// Which numbers a row is for. The row for negative numbers isn't just one with a very low start,
// since that would also govern zero in a set that begins at one.
pub type Heading = starts_at(Int) | exactly(Int) | negative

// A variant changes only the wording, so it never affects which row governs a number.
pub data Row { heading: Heading, divisor: Divisor, plain: Form, variants: Map<Text, Form> = Map() }

// The variants that one line names share its template, which may be long. `divides` says that it
// hands on a quotient or a remainder.
pub data Form { template: Frozen<Template>, line: Int, depends_on_remainder: Bool, divides: Bool }

pub fn Form.new(take template: Template, line: Int) -> Form {
  depends_on_remainder = template.pieces(true) != template.pieces(false)
  divides = [true, false].any(has_remainder => {
    template.pieces(has_remainder) is some(pieces)
      and pieces.any(piece => piece is :handoff(to) and to.operand != :whole)
  })

  Form { template: Frozen.of(template), line, depends_on_remainder, divides }
}

// The variant that always uses a row's own wording.
pub const plain = "plain"

pub type RuleSet {
  pub readonly rows: List<Row>,
  pub readonly exceptions: List<Row>,
  pub readonly negative: Row?,
}
  claim is_rising(@rows) and every row in @rows { row.heading is :starts_at(start) and start >= 0 }
  claim is_rising(@exceptions) and every row in @exceptions { row.heading is :exactly(_) }
  claim if @negative is some(row) { row.heading is :negative }

// All of a table's rule sets by name, and the variants that any of their rows have.
//
// `also` has the also lines, under the line of the wording that they belong to. Each is a row with
// that wording's heading and no variants. They're kept out of the sets, so that spelling and
// reading never come across one.
pub data Table { sets: Map<Text, RuleSet>, variants: Set<Text>, also: Map<Int, List<Row>> }

// Returns the other wordings that are accepted wherever this one would be used.
pub fn Table.also_for(self, form: Form) -> [Row] {
  if @also.get(form.line) is some(rows) { rows[..] } else { [] }
}

// Choice 0 is the row itself, and the rest are the also lines of its wording in this variant.
pub fn Table.choice(self, row: Row, variant: Str, choice: Size) -> read Row {
  if choice == 0 { row } else { @also_for(row.form(variant))[choice - 1] }
}

// Two rows have the same heading.
pub data Duplicate { heading: Heading, first_line: Int, second_line: Int }

// Names a set and a variant as a handoff would.
pub fn label(set: Str, variant: Str) -> Text {
  if variant == plain { set } else { "{set} @{variant}" }
}

// Returns the lowest number that the row is for.
pub fn Row.start(self) -> Int {
  // The claims about which row governs are written in terms of this.
  claim if @heading is :starts_at(number) | :exactly(number) { result == number }

  match @heading {
    :starts_at(start) => start
    :exactly(number) => number
    :negative => Int.min_value()
  }
}

// Returns the row's wording for a variant, or its plain one if it has none.
pub fn Row.form(self, variant: Str) -> read Form { @variants.get(variant) else @plain }

// Returns one form for each of the row's lines.
pub fn Row.forms(self) -> List<Form> {
  var forms = [@plain] + @variants.values()
  forms.dedup_by(form => form.line)
  forms
}

pub fn Row.has_remainder(self, number: Number) -> Bool { @operand(:remainder, number) != 0 }

// Returns what the row hands on for a number. The sign is left for the row's own words to express.
pub fn Row.operand(self, operand: Operand, number: Number) -> Number {
  operand_of(number.abs(), operand, @divisor)
}

pub fn operand_of(magnitude: i128, operand: Operand, divisor: Divisor) -> i128 {
  match operand {
    :quotient => magnitude / divisor
    :remainder => magnitude % divisor
    :whole => magnitude
  }
}

// Makes a set from rows in any order.
pub fn RuleSet.of(given: [Row]) -> RuleSet fails Duplicate {
  require every row in given {
    if row.heading is :starts_at(start) { start >= 0 }
  }

  // No row is lost or made up.
  claim if succeeds {
    every row in given { result.has(row) }
  }

  claim if succeeds {
    every row: Row {
      if result.has(row) { given.has(row) }
    }
  }

  rows = in_order(given.filter(row => row.heading is :starts_at(_)))
  exceptions = in_order(given.filter(row => row.heading is :exactly(_)))
  negatives = in_order(given.filter(row => row.heading is :negative))
  RuleSet { rows, exceptions, negative: negatives.first() }
}

fn in_order(take rows: List<Row>) -> List<Row> fails Duplicate {
  claim if succeeds { is_rising(result) and is_permutation(result, old rows) }

  rows.sort_by(row => row.start())
  for at in 1..rows.size {
    first = rows[at - 1]
    second = rows[at]
    if first.start() == second.start() {
      fail Duplicate {
        heading: first.heading,
        first_line: first.plain.line,
        second_line: second.plain.line,
      }
    }
  }

  rows
}

pub fn RuleSet.all_rows(self) -> List<Row> {
  var all = @rows + @exceptions
  if @negative is some(row) { all.push(row) }
  all
}

// Returns the row that governs a number, or none if the set has no row for it.
pub fn RuleSet.row_for(self, number: Number) -> read Row? {
  claim if result is some(row) { @governs(row, number) }
  claim (result is none) == not @covers(number)

  exceptions_up_to = count_up_to(@exceptions, number)
  if exceptions_up_to > 0 and @exceptions[exceptions_up_to - 1].start() == number {
    return @exceptions[exceptions_up_to - 1]
  }

  if number < 0 { return try @negative }
  rows_up_to = count_up_to(@rows, number)
  if rows_up_to > 0 { @rows[rows_up_to - 1] } else { none }
}

// Returns how far up from a number the set keeps using the same row, or keeps having none.
pub fn RuleSet.last_with_same_row(self, number: Number) -> Number {
  // Reading tries one row for this whole stretch, and would miss a number that had another.
  claim result >= number
  claim every other: Number {
    if number <= other <= result { identical(@row_for(other), @row_for(number)) }
  }

  if @row_for(number)?.heading is some(:exactly(_)) { return number }

  var last: Number = if number < 0 { -1 } else { 1 << 63 }
  for rows in [@rows[..], @exceptions[..]] {
    if rows.get(count_up_to(rows, number)) is some(next) {
      last = min(last, i128(next.start()) - 1)
    }
  }

  last
}

// Counts the rows that start at or below a number.
fn count_up_to(rows: [Row], number: Number) -> Size {
  proved require is_rising(rows)
  claim result <= rows.size
  claim every at, row in rows { (row.start() <= number) == (at < result) }

  rows.partition_point(row => row.start() <= number)
}

// The claims are written in these terms, which follow the words of SPEC.md.

spec fn RuleSet.has(self, row: Row) -> Bool {
  @rows.has(row) or @exceptions.has(row) or @negative == some(row)
}

pub spec fn RuleSet.governs(self, row: Row, number: Number) -> Bool {
  if any exception in @exceptions { exception.start() == number } {
    @exceptions.has(row) and row.start() == number
  } else if number < 0 {
    @negative == some(row)
  } else {
    @rows.has(row) and row.start() <= number and every other in @rows {
      if other.start() <= number { other.start() <= row.start() }
    }
  }
}

pub spec fn RuleSet.covers(self, number: Number) -> Bool {
  (any exception in @exceptions { exception.start() == number })
    or (number < 0 and @negative is not none)
    or any row in @rows { row.start() <= number }
}

spec fn is_rising(rows: [Row]) -> Bool {
  every later in 0..rows.size {
    every earlier in 0..later { rows[earlier].start() < rows[later].start() }
  }
}
