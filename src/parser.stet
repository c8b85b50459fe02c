// Parses the text of a table. README.md describes the format.

import ./rule_set { Divisor, Duplicate, Form, Heading, Row, RuleSet, Table }
import ./template { Malformed }

// Lines are counted from 1.
pub data SyntaxError { line: Int, message: Text }

SyntaxError is Shown {
  fn text(self) -> Text { "line {@line}: {@message}" }
}

// `commented_owner` is the commented-out line that this one would belong to, were that restored.
data Line { number: Int, text: Str, commented_owner: Int? = none }

// A line that starts a set or a row, and the variant lines and also lines that follow it.
data Entry { line: Line, lines_below: List<Line> }

fn Line.error(self, message: Str) -> SyntaxError { SyntaxError { line: @number, message } }

fn Line.is_also(self) -> Bool {
  @text.starts_with("also") and @text.cut(':').0.cut('/').0.trim() == "also"
}

fn Line.misplaced(self) -> SyntaxError {
  @error("{if @is_also() { "an also line" } else { "a variant" }} has to follow a row")
}

pub fn parse(source: Str) -> Table fails SyntaxError {
  var rows_of = Map<Text, List<Row>>(), variants = Set.of([Text(rule_set.plain)])
  var also = Map<Int, List<Row>>(), open_set: Text? = none
  for entry in entries(source) {
    line = entry.line
    if line.text.words().list() is ["set", word] {
      name = template.parse_name(word) catch error { fail line.error(error.message) }
      if rows_of.has(name) { fail line.error("there's already a set named {name}") }
      if entry.lines_below is [first, ..] { fail first.misplaced() }
      rows_of[name] = []
      open_set = name
    } else {
      name = open_set else fail line.error("expected \"set NAME\"")
      row = parse_entry(entry, name, edit also)
      variants.extend(row.variants.keys())
      rows_of[name].push(row)
    }
  }

  var sets = Map<Text, RuleSet>()
  for name, rows in take rows_of {
    sets[name] = RuleSet.of(rows) catch duplicate { fail duplicate_error(duplicate) }
  }

  Table { sets, variants, also }
}

fn entries(source: Str) -> List<Entry> fails SyntaxError {
  var found = List<Entry>()

  // The commented-out lines that a variant line and an also line would now belong to.
  var commented_row: Int? = none, commented_wording: Int? = none

  // Some editors begin a file with a byte order mark.
  for index, untrimmed in source.trim_prefix("\u{feff}").lines() {
    line = Line { number: index + 1, text: untrimmed.trim() }
    if line.text.starts_with("#") {
      kind = commented_out(line.text) else continue
      commented_wording = line.number
      if kind is :row { commented_row = line.number }
    } else if line.text.starts_with("@") or line.is_also() {
      edit above = found.last() else fail line.misplaced()
      commented_owner = if line.is_also() { commented_wording } else { commented_row }
      above.lines_below.push(Line { ..line, commented_owner })
      commented_wording = none
    } else if not line.text.is_empty() {
      found.push(Entry { line, lines_below: [] })
      commented_row = none
      commented_wording = none
    }
  }

  found
}

type CommentedOut = row | variant

const comment_marks = ascii_set("# \t")

// Returns the kind of line that a comment would be without its marks, if that's valid up to its
// first colon.
fn commented_out(comment: Str) -> CommentedOut? {
  start = comment.bytes.skip(0, comment_marks)
  head = comment[start..=try comment.find(':')].trim()
  {
    if head.starts_with("@") {
      var any_row = parse_row("0:", "", 0)
      _ = add_variants(edit any_row, head, "", 0)
      CommentedOut.variant
    } else {
      _ = parse_row(head, "", 0)
      CommentedOut.row
    }
  } catch Malformed(_) {
    return none
  }
}

fn parse_entry(entry: Entry, own_set: Str, edit also: Map<Int, List<Row>>) -> Row
    fails SyntaxError {
  var row = parse_row(entry.line.text, own_set, entry.line.number) catch error {
    fail entry.line.error(error.message)
  }

  var above = row.plain
  for line in entry.lines_below {
    if line.commented_owner is some(owner) {
      fail line.error("this would belong to line {owner}, which is commented out")
    }

    if line.is_also() {
      other = parse_also(row, above, line.text, own_set, line.number) catch error {
        fail line.error(error.message)
      }

      also.get_or_insert(above.line, []).push(other)
    } else {
      above = add_variants(edit row, line.text, own_set, line.number) catch error {
        fail line.error(error.message)
      }
    }
  }

  row
}

fn duplicate_error(duplicate: Duplicate) -> SyntaxError {
  kind = match duplicate.heading {
    :starts_at(_) => "a row with this start"
    :exactly(_) => "an exception for this number"
    :negative => "a row for negative numbers"
  }

  message = "line {duplicate.first_line} already has {kind}"
  SyntaxError { line: duplicate.second_line, message }
}

// Parses a line such as "80/20: quatre-vingt[-<r>|s]" or "=100: cien".
fn parse_row(text: Str, own_set: Str, line: Int) -> Row fails Malformed {
  (before_colon, after_colon) = text.cut(':')
  wording = after_colon
    else fail Malformed { message: "expected \"set NAME\" or \"START: WORDING\"" }
  (heading_text, divisor_text) = before_colon.cut('/')
  heading = parse_heading(heading_text.trim())
  divisor = if divisor_text is some(written) {
    parse_divisor(written)
  } else {
    default_divisor(heading)
  }

  Row { heading, divisor, plain: Form.new(template.parse(wording, own_set), line) }
}

// Parses a line such as "@feminine @neuter: una" into the row above it, and returns its wording.
fn add_variants(edit row: Row, text: Str, own_set: Str, line: Int) -> Form fails Malformed {
  (names, after_colon) = text.cut(':')
  wording = after_colon else fail Malformed { message: "expected \"@VARIANT: WORDING\"" }
  form = Form.new(template.parse(wording, own_set), line)
  for word in names.words() {
    name = template.parse_variant(word)
    if name == rule_set.plain or row.variants.has(name) {
      fail Malformed { message: "line {row.form(name).line} already has the {name} wording" }
    }

    row.variants[name] = form
  }

  form
}

// Parses a line such as "also/100: <q> hundred", which is under one of a row's wordings.
fn parse_also(row: Row, above: Form, text: Str, own_set: Str, line: Int) -> Row fails Malformed {
  (before_colon, after_colon) = text.cut(':')
  wording = after_colon else fail Malformed { message: "expected \"also: WORDING\"" }
  if above.template is :refusal {
    fail Malformed { message: "an also line can't be under a <none>" }
  }

  divisor = if before_colon.cut('/').1 is some(written) {
    parse_divisor(written)
  } else {
    row.divisor
  }

  form = Form.new(template.parse(wording, own_set), line)
  if form.template is :refusal { fail Malformed { message: "an also line can't be <none>" } }
  Row { heading: row.heading, divisor, plain: form }
}

fn parse_divisor(text: Str) -> Divisor fails Malformed {
  Divisor.of(parse_number(text.trim()))
    else fail Malformed { message: "a divisor has to be at least 2" }
}

fn parse_heading(text: Str) -> Heading fails Malformed {
  if text == "negative" { return :negative }
  if text.strip_prefix("=") is some(number) { return :exactly(parse_number(number.trim())) }
  start = parse_number(text)
  if start < 0 {
    fail Malformed { message: "a row can't start below 0: use \"negative\"" }
  }

  :starts_at(start)
}

fn parse_number(text: Str) -> Int fails Malformed {
  number = text.replace("_", "").to_int()
    else fail Malformed { message: "\"{text}\" isn't a whole number that fits in 64 bits" }

  // Only the first group can have a sign, so a group has digits if it ends in one.
  if not text.split('_').all(group => group.bytes.last() is some('0'..='9')) {
    fail Malformed { message: "\"{text}\" can have _ only between digits" }
  }

  number
}

// Returns the greatest power of ten that doesn't exceed the row's number, but at least 10.
fn default_divisor(heading: Heading) -> Divisor {
  :starts_at(start) | :exactly(start) = heading else return 10
  var divisor: Divisor = 10
  while divisor <= start / 10 {
    decreases Int.max_value() - divisor

    divisor *= 10
  }

  divisor
}
