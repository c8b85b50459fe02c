// Parses the text of a table. README.md describes the format.

import ./rule_set { Divisor, Heading, Row, RuleSet, Table }
import ./template { Malformed }

// Lines are counted from 1.
pub data SyntaxError { line: Int, message: Text }

SyntaxError is Shown {
  fn text(self) -> Text { "line {@line}: {@message}" }
}

pub fn parse(source: Str) -> Table fails SyntaxError {
  var table = Table { sets: Map() }, open_set: Text? = none

  // Some editors begin a file with a byte order mark.
  for index, untrimmed in source.trim_prefix("\u{feff}").lines() {
    text = untrimmed.trim()
    line = index + 1
    if text.is_empty() or text.starts_with("#") { continue }

    {
      if text.words().list() is ["set", name] {
        open_set = add_set(edit table, name)
      } else {
        name = open_set else fail Malformed { message: "expected \"set NAME\"" }
        edit set = table.sets.get(name) else panic("the open set was added to the table")
        add_row(edit set, parse_row(text, name, line))
      }
    } catch error {
      fail SyntaxError { line, message: error.message }
    }
  }

  table
}

fn add_set(edit table: Table, word: Str) -> Text fails Malformed {
  name = template.parse_name(word)
  if table.sets.has(name) {
    fail Malformed { message: "there's already a set named {name}" }
  }

  table.sets[name] = RuleSet.new()
  name
}

fn add_row(edit set: RuleSet, take row: Row) fails Malformed {
  kind = match row.heading {
    :starts_at(_) => "a row with this start"
    :exactly(_) => "an exception for this number"
    :negative => "a row for negative numbers"
  }

  set.add(row) catch taken {
    fail Malformed { message: "line {taken.line} already has {kind}" }
  }
}

// Parses a line such as "80/20: quatre-vingt[-<r>|s]" or "=100: cien".
fn parse_row(text: Str, own_set: Str, line: Int) -> Row fails Malformed {
  (before_colon, after_colon) = text.cut(':')
  wording = after_colon
    else fail Malformed { message: "expected \"set NAME\" or \"START: WORDING\"" }
  (heading_text, divisor_text) = before_colon.cut('/')
  heading = parse_heading(heading_text.trim())
  divisor = if divisor_text is some(written) {
    Divisor.of(parse_number(written.trim()))
      else fail Malformed { message: "a divisor has to be at least 2" }
  } else {
    default_divisor(heading)
  }

  Row { heading, divisor, template: template.parse(wording, own_set), line }
}

fn parse_heading(text: Str) -> Heading fails Malformed {
  if text == "negative" { return :negative }
  if text.strip_prefix("=") is some(number) { return :exactly(parse_number(number.trim())) }
  start = parse_number(text)
  if start < 0 {
    fail Malformed { message: "a row can't start below 0: use \"negative\"" }
  }

  :starts_at(start)
}

fn parse_number(text: Str) -> Int fails Malformed {
  text.replace("_", "").to_int()
    else fail Malformed { message: "\"{text}\" isn't a whole number that fits in 64 bits" }
}

// Returns the greatest power of ten that doesn't exceed the row's number, but at least 10.
fn default_divisor(heading: Heading) -> Divisor {
  :starts_at(start) | :exactly(start) = heading else return 10
  var divisor: Divisor = 10
  while divisor <= start / 10 {
    decreases Int.max_value() - divisor

    divisor *= 10
  }

  divisor
}
