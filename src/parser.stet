// Parses the text of a table. README.md describes the format.

import ./rule_set { Divisor, Duplicate, Form, Heading, Row, RuleSet, Table }
import ./template { Malformed }

// Lines are counted from 1.
pub data SyntaxError { line: Int, message: Text }

SyntaxError is Shown {
  fn text(self) -> Text { "line {@line}: {@message}" }
}

data Line { number: Int, text: Str }

// A line that starts a set or a row, and the variant lines and also lines that follow it.
data Entry { line: Line, lines_below: List<Line> }

fn Line.error(self, message: Str) -> SyntaxError { SyntaxError { line: @number, message } }

fn Line.is_also(self) -> Bool {
  @text.starts_with("also") and @text.cut(':').0.cut('/').0.trim() == "also"
}

fn Line.misplaced(self) -> SyntaxError {
  @error("{if @is_also() { "an also line" } else { "a variant" }} has to follow a row")
}

pub fn parse(source: Str) -> Table fails SyntaxError {
  var rows_of = Map<Text, List<Row>>(), variants = Set.of([Text(rule_set.plain)])
  var also = Map<Int, List<Row>>(), open_set: Text? = none
  for entry in entries(source) {
    line = entry.line
    if line.text.words().list() is ["set", word] {
      name = template.parse_name(word) catch error { fail line.error(error.message) }
      if rows_of.has(name) { fail line.error("there's already a set named {name}") }
      if entry.lines_below is [first, ..] { fail first.misplaced() }
      rows_of[name] = []
      open_set = name
    } else {
      name = open_set else fail line.error("expected \"set NAME\"")
      row = parse_entry(entry, name, edit also)
      variants.extend(row.variants.keys())
      rows_of[name].push(row)
    }
  }

  var sets = Map<Text, RuleSet>()
  for name, rows in take rows_of {
    sets[name] = RuleSet.of(rows) catch duplicate { fail duplicate_error(duplicate) }
  }

  Table { sets, variants, also }
}

fn entries(source: Str) -> List<Entry> fails SyntaxError {
  var found = List<Entry>()

  // Some editors begin a file with a byte order mark.
  for index, untrimmed in source.trim_prefix("\u{feff}").lines() {
    line = Line { number: index + 1, text: untrimmed.trim() }
    if line.text.starts_with("@") or line.is_also() {
      edit above = found.last() else fail line.misplaced()
      above.lines_below.push(line)
    } else if not line.text.is_empty() and not line.text.starts_with("#") {
      found.push(Entry { line, lines_below: [] })
    }
  }

  found
}

fn parse_entry(entry: Entry, own_set: Str, edit also: Map<Int, List<Row>>) -> Row
    fails SyntaxError {
  var row = parse_row(entry.line.text, own_set, entry.line.number) catch error {
    fail entry.line.error(error.message)
  }

  var above = row.plain
  for line in entry.lines_below {
    if line.is_also() {
      other = parse_also(row, above, line.text, own_set, line.number) catch error {
        fail line.error(error.message)
      }

      also.get_or_insert(above.line, []).push(other)
    } else {
      above = add_variants(edit row, line.text, own_set, line.number) catch error {
        fail line.error(error.message)
      }
    }
  }

  row
}

fn duplicate_error(duplicate: Duplicate) -> SyntaxError {
  kind = match duplicate.heading {
    :starts_at(_) => "a row with this start"
    :exactly(_) => "an exception for this number"
    :negative => "a row for negative numbers"
  }

  message = "line {duplicate.first_line} already has {kind}"
  SyntaxError { line: duplicate.second_line, message }
}

// Parses a line such as "80/20: quatre-vingt[-<r>|s]" or "=100: cien".
fn parse_row(text: Str, own_set: Str, line: Int) -> Row fails Malformed {
  (before_colon, after_colon) = text.cut(':')
  wording = after_colon
    else fail Malformed { message: "expected \"set NAME\" or \"START: WORDING\"" }
  (heading_text, divisor_text) = before_colon.cut('/')
  heading = parse_heading(heading_text.trim())
  divisor = if divisor_text is some(written) {
    parse_divisor(written)
  } else {
    default_divisor(heading)
  }

  Row { heading, divisor, plain: Form.new(template.parse(wording, own_set), line) }
}

// Parses a line such as "@feminine @neuter: una" into the row above it, and returns its wording.
fn add_variants(edit row: Row, text: Str, own_set: Str, line: Int) -> Form fails Malformed {
  (names, after_colon) = text.cut(':')
  wording = after_colon else fail Malformed { message: "expected \"@VARIANT: WORDING\"" }
  form = Form.new(template.parse(wording, own_set), line)
  for word in names.words() {
    name = template.parse_variant(word)
    if name == rule_set.plain or row.variants.has(name) {
      fail Malformed { message: "line {row.form(name).line} already has the {name} wording" }
    }

    row.variants[name] = form
  }

  form
}

// Parses a line such as "also/100: <q> hundred", which is under one of a row's wordings.
fn parse_also(row: Row, above: Form, text: Str, own_set: Str, line: Int) -> Row fails Malformed {
  (before_colon, after_colon) = text.cut(':')
  wording = after_colon else fail Malformed { message: "expected \"also: WORDING\"" }
  if above.template is :refusal {
    fail Malformed { message: "an also line can't be under a <none>" }
  }

  divisor = if before_colon.cut('/').1 is some(written) {
    parse_divisor(written)
  } else {
    row.divisor
  }

  form = Form.new(template.parse(wording, own_set), line)
  if form.template is :refusal { fail Malformed { message: "an also line can't be <none>" } }
  Row { heading: row.heading, divisor, plain: form }
}

fn parse_divisor(text: Str) -> Divisor fails Malformed {
  Divisor.of(parse_number(text.trim()))
    else fail Malformed { message: "a divisor has to be at least 2" }
}

fn parse_heading(text: Str) -> Heading fails Malformed {
  if text == "negative" { return :negative }
  if text.strip_prefix("=") is some(number) { return :exactly(parse_number(number.trim())) }
  start = parse_number(text)
  if start < 0 {
    fail Malformed { message: "a row can't start below 0: use \"negative\"" }
  }

  :starts_at(start)
}

fn parse_number(text: Str) -> Int fails Malformed {
  text.replace("_", "").to_int()
    else fail Malformed { message: "\"{text}\" isn't a whole number that fits in 64 bits" }
}

// Returns the greatest power of ten that doesn't exceed the row's number, but at least 10.
fn default_divisor(heading: Heading) -> Divisor {
  :starts_at(start) | :exactly(start) = heading else return 10
  var divisor: Divisor = 10
  while divisor <= start / 10 {
    decreases Int.max_value() - divisor

    divisor *= 10
  }

  divisor
}
