// Parses the text of a table. README.md describes the format.

import ./rule_set { Divisor, Duplicate, Form, Heading, Row, RuleSet, Table }
import ./template { Malformed }

// Lines are counted from 1.
pub data SyntaxError { line: Int, message: Text }

SyntaxError is Shown {
  fn text(self) -> Text { "line {@line}: {@message}" }
}

// `set` holds the set's name, which hasn't been checked.
type Kind = blank | comment | set(Str) | row | variant | also

// A line cut at its first colon. In "80/20: quatre-vingt", the `head` is "80/20", and a slash
// divides that into the `label` and the `divisor`.
data Line { number: Int, kind: Kind, head: Str, label: Str, divisor: Str?, wording: Str? }

// This is the one place that decides what kind of line a text is.
fn Line.new(number: Int, untrimmed: Str) -> Line {
  text = untrimmed.trim()
  (head, wording) = text.cut(':')
  (before_slash, divisor) = head.cut('/')
  label = before_slash.trim()
  kind: Kind = match text.bytes {
    [] => :blank
    ['#', ..] => :comment
    ['@', ..] => :variant
    _ if label == "also" => :also
    else => if text.words().list() is ["set", name] { :set(name) } else { :row }
  }

  Line { number, kind, head, label, divisor, wording }
}

// `expected` describes the line, for the message if it has no colon.
fn Line.after_colon(self, expected: Str) -> Str fails Malformed {
  from self

  @wording else fail Malformed { message: "expected {expected}" }
}

fn Line.divisor_or(self, usual: Divisor) -> Divisor fails Malformed {
  written = @divisor else return usual
  Divisor.of(parse_number(written.trim()))
    else fail Malformed { message: "a divisor has to be at least 2" }
}

pub fn parse(source: Str) -> Table fails SyntaxError {
  var parser = Parser {}

  // Some editors begin a file with a byte order mark.
  for index, text in source.trim_prefix("\u{feff}").lines() {
    line = Line.new(index + 1, text)
    parser.add(line) catch error {
      fail SyntaxError { line: line.number, message: error.message }
    }
  }

  var sets = Map<Text, RuleSet>()
  for WrittenSet { name, rows } in take parser.sets {
    sets[name] = RuleSet.of(rows) catch duplicate { fail duplicate_error(duplicate) }
  }

  Table { sets, variants: take parser.variants, also: take parser.also }
}

// The rows are in the order of their lines, and may have duplicates.
data WrittenSet { name: Text, rows: List<Row> = [] }

// What the lines so far have given. The next line can only add to the last set, or its last row.
type Parser {
  sets: List<WrittenSet> = [],
  set_names: Set<Text> = Set(),
  variants: Set<Text> = Set.of([Text(rule_set.plain)]),
  also: Map<Int, List<Row>> = Map(),

  // The wording that an also line would belong to. It's none until the set has a row.
  last_wording: Form? = none,
  commented: CommentedOwners = CommentedOwners {},
}

fn Parser.add(edit self, line: Line) fails Malformed {
  match line.kind {
    :blank => {}
    :comment => @commented.note(line)
    :set(name) => @add_set(name)
    :row => @add_row(line)
    :variant => @add_variants(line)
    :also => @add_also(line)
  }
}

fn Parser.add_set(edit self, word: Str) fails Malformed {
  name = template.parse_name(word)
  if not @set_names.add(name) {
    fail Malformed { message: "there's already a set named {name}" }
  }

  @sets.push(WrittenSet { name })
  @last_wording = none
  @commented = CommentedOwners {}
}

// Adds a line such as "80/20: quatre-vingt[-<r>|s]" or "=100: cien".
fn Parser.add_row(edit self, line: Line) fails Malformed {
  edit set = @sets.last() else fail Malformed { message: `expected "set NAME"` }
  wording = line.after_colon(`"set NAME" or "START: WORDING"`)
  (heading, divisor) = line.heading_and_divisor()
  form = Form.new(template.parse(wording, set.name), line.number)
  set.rows.push(Row { heading, divisor, plain: form })
  @last_wording = form
  @commented = CommentedOwners {}
}

fn Line.heading_and_divisor(self) -> (Heading, Divisor) fails Malformed {
  heading = parse_heading(@label)
  (heading, @divisor_or(default_divisor(heading)))
}

// Adds a line such as "@feminine @neuter: una" to the row above it.
fn Parser.add_variants(edit self, line: Line) fails Malformed {
  if @last_wording is none { fail Malformed { message: "a variant has to follow a row" } }
  refuse_commented_owner(@commented.of_variant)
  edit set = @sets[@sets.size - 1]
  edit row = set.rows[set.rows.size - 1]
  form = Form.new(template.parse(line.after_colon(`"@VARIANT: WORDING"`), set.name), line.number)
  for word in line.head.words() {
    name = template.parse_variant(word)
    if name == rule_set.plain or row.variants.has(name) {
      fail Malformed { message: "line {row.form(name).line} already has the {name} wording" }
    }

    @variants.add(name)
    row.variants[name] = form
  }

  @last_wording = form
  @commented = CommentedOwners {}
}

// Adds a line such as "also/100: <q> hundred" to the wording above it.
fn Parser.add_also(edit self, line: Line) fails Malformed {
  above = @last_wording else fail Malformed { message: "an also line has to follow a row" }
  refuse_commented_owner(@commented.of_also)
  wording = line.after_colon(`"also: WORDING"`)
  if above.template is :refusal {
    fail Malformed { message: "an also line can't be under a <none>" }
  }

  set = @sets[@sets.size - 1]
  row = set.rows[set.rows.size - 1]
  divisor = line.divisor_or(row.divisor)
  form = Form.new(template.parse(wording, set.name), line.number)
  if form.template is :refusal { fail Malformed { message: "an also line can't be <none>" } }
  @also.get_or_insert(above.line, []).push(Row { heading: row.heading, divisor, plain: form })
}

// The commented-out lines that a variant line and an also line would now belong to, were those
// restored.
data CommentedOwners { of_variant: Int? = none, of_also: Int? = none }

const comment_marks = ascii_set("# \t")

// A comment counts as a commented-out line if, without its marks, it's valid up to its first colon.
fn CommentedOwners.note(edit self, comment: Line) {
  if comment.wording is none { return }
  line = Line.new(comment.number, comment.head[comment.head.bytes.skip(0, comment_marks)..])
  match line.kind {
    :row => {
      _ = line.heading_and_divisor() catch _ { return }
      self = CommentedOwners { of_variant: line.number, of_also: line.number }
    }
    :variant => if line.names_variants() { @of_also = line.number }
    else => {}
  }
}

// Returns whether a row that had no variants yet could take all those that this line names.
fn Line.names_variants(self) -> Bool {
  var names = Set.of([Text(rule_set.plain)])
  @head.words().all(word => names.add(template.parse_variant(word))) catch _ { false }
}

// Otherwise the line would silently go to the row or the wording above its own.
fn refuse_commented_owner(owner: Int?) fails Malformed {
  if owner is some(line) {
    fail Malformed { message: "this would belong to line {line}, which is commented out" }
  }
}

fn duplicate_error(duplicate: Duplicate) -> SyntaxError {
  kind = match duplicate.heading {
    :starts_at(_) => "a row with this start"
    :exactly(_) => "an exception for this number"
    :negative => "a row for negative numbers"
  }

  message = "line {duplicate.first_line} already has {kind}"
  SyntaxError { line: duplicate.second_line, message }
}

fn parse_heading(text: Str) -> Heading fails Malformed {
  if text == "negative" { return :negative }
  if text.strip_prefix("=") is some(number) { return :exactly(parse_number(number.trim())) }
  start = parse_number(text)
  if start < 0 {
    fail Malformed { message: "a row can't start below 0: use \"negative\"" }
  }

  :starts_at(start)
}

fn parse_number(text: Str) -> Int fails Malformed {
  number = text.replace("_", "").to_int()
    else fail Malformed { message: "\"{text}\" isn't a whole number that fits in 64 bits" }

  // Only the first group can have a sign, so a group has digits if it ends in one.
  if not text.split('_').all(group => group.bytes.last() is some('0'..='9')) {
    fail Malformed { message: "\"{text}\" can have _ only between digits" }
  }

  number
}

// Returns the greatest power of ten that doesn't exceed the row's number, but at least 10.
fn default_divisor(heading: Heading) -> Divisor {
  :starts_at(start) | :exactly(start) = heading else return 10
  var divisor: Divisor = 10
  while divisor <= start / 10 {
    decreases Int.max_value() - divisor

    divisor *= 10
  }

  divisor
}
