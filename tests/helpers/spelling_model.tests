// A slow, plain speller that shares no code with the package, only the types of its answers.

import spellout {
  Derivation, Heading, Link, Loop, Missing, Number, Operand, Part, Problem, Unspelled,
}

pub type Word = text(Text) | handoff(Target)
pub data Target { operand: Operand, set: Text, variant: Text? = none, is_marked: Bool = false }

// This is written as "before[if_remainder|otherwise]after".
pub data Wording {
  before: List<Word> = [],
  if_remainder: List<Word> = [],
  otherwise: List<Word> = [],
  after: List<Word> = [],
}

// One line of a row. A wording of none refuses its numbers, and `line` is set when it's written.
pub data Form { variants: List<Text> = [], wording: Wording?, line: Int = 0, also: List<Also> = [] }

// An also line. Without a divisor, it uses its row's.
pub data Also { wording: Wording, divisor: Int? = none, line: Int = 0 }

// The first form is the row's own.
pub data Row { set: Text, heading: Heading, divisor: Int = 10, forms: List<Form> }
pub data Table { sets: List<Text>, variants: List<Text>, rows: List<Row>, source: Text }

pub data Request { set: Text, variant: Text, number: Number }
pub type Outcome = spelled(Derivation) | failed(Problem)

// Some random tables double their text at each level, and the model is too slow to follow them far.
pub const max_steps = 2000

// Returns the divisor of a row that doesn't write one: a 1, and a 0 for each further digit.
pub fn usual_divisor(heading: Heading) -> Int {
  if heading is :starts_at(number) | :exactly(number) and number >= 100 {
    Int(10).pow("{number}".size - 1)
  } else {
    10
  }
}

pub fn Table.spell(self, set: Str, variant: Str, number: Number) -> Outcome {
  var steps = 0
  Outcome.spelled(@derive(Request { set, variant, number }, [], edit steps)) catch problem {
    :failed(problem)
  }
}

fn Table.derive(self, request: Request, above: [Request], edit steps: Int) -> Derivation
    fails Problem {
  Request { set, variant, number } = request
  if not @sets.has(set) { fail :missing_set(@missing(set, above)) }
  if not @variants.has(variant) { fail :missing_variant(@missing(variant, above)) }
  if above.find(request) is some(first) { fail :circular(@loop_of(above[first..])) }
  spend(edit steps, 1)

  row = @row_for(request) else fail :no_spelling(Unspelled { set, variant, number })
  words = row.words(request) else fail :no_spelling(Unspelled { set, variant, number })
  var text = "", parts = List<Part>()
  for word in words {
    match word {
      :text(letters) => {
        text.add(letters)
        if edit parts.last() is some(:literal(earlier)) {
          earlier.add(letters)
        } else {
          parts.push(:literal(letters))
        }
      }
      :handoff(to) => {
        var inner = @derive(row.handed(request, to), above + [request], edit steps)
        if to.is_marked { capitalize(edit inner) }
        spend(edit steps, inner.text.size / 100)
        text.add(inner.text)
        parts.push(:handoff(to.operand, inner))
      }
    }
  }

  line = row.form(variant).line
  Derivation { text, number, set, variant, heading: row.heading, divisor: row.divisor, line, parts }
}

// Drawn texts have no other letters than these and ASCII's.
pub fn capitalized(text: Str) -> Text {
  for (small, capital) in [("é", "É"), ("ı", "I"), ("ɐ", "Ɐ")] {
    if text.starts_with(small) { return text.replace_first(small, capital) }
  }

  first = text.first_bytes(1)
  first.upper_ascii() + text[first.size..]
}

// Changes the first character, wherever the derivation shows it.
fn capitalize(edit found: Derivation) {
  found.text = capitalized(found.text)
  match edit found.parts.first_where(part => not part.text().is_empty()) {
    some(:literal(letters)) => letters = capitalized(letters)
    some(:handoff(_, inner)) => capitalize(edit inner)
    none => {}
  }
}

fn spend(edit steps: Int, more: Int) fails Problem {
  steps += more
  if steps > max_steps { fail :too_many_steps(max_steps) }
}

fn Table.row_for(self, request: Request) -> read Row? {
  Request { set, number, .. } = request
  var best: (i128, Int)? = none
  for at, row in @rows {
    if row.set != set { continue }
    rank: i128 = match row.heading {
      :exactly(own) if own == number => 1 << 64
      :starts_at(start) if start <= number => start
      :negative if number < 0 => 0
      else => continue
    }

    if best is none or (best is some((top, _)) and rank > top) { best = (rank, at) }
  }

  @rows[(try best).1]
}

fn Row.form(self, variant: Str) -> read Form {
  @forms.first_where(form => form.variants.has(variant)) else @forms[0]
}

pub fn Row.words(self, request: Request) -> List<Word>? {
  wording = try @form(request.variant).wording
  middle = if request.number % @divisor != 0 { wording.if_remainder } else { wording.otherwise }
  wording.before + middle + wording.after
}

pub fn Row.handed(self, request: Request, to: Target) -> Request {
  size = request.number.abs()
  number = match to.operand {
    :quotient => size / @divisor
    :remainder => size % @divisor
    :whole => size
  }

  Request { set: to.set, variant: to.variant else request.variant, number }
}

// Returns the request's row once for each wording that's accepted, with that as its only form.
pub fn Table.choices(self, request: Request) -> List<Row> {
  if not @variants.has(request.variant) { return [] }
  row = @row_for(request) else return []
  form = row.form(request.variant)
  [Row { ..row, forms: [form] }] + form.also.map(also => Row {
    ..row,
    divisor: also.divisor else row.divisor,
    forms: [Form { wording: also.wording, line: also.line }],
  })
}

// Returns all that a row hands on, even after a handoff at which spelling would fail.
pub fn Row.handed_on(self, request: Request) -> List<Request> {
  targets(@words(request) else []).map(to => @handed(request, to))
}

pub fn targets(words: [Word]) -> List<Target> {
  words.filter_map(word => if word is :handoff(to) { some(to) } else { none })
}

fn Table.link(self, request: Request) -> Link {
  row = @row_for(request) else panic("only a row can hand a number on")
  Link { set: request.set, variant: request.variant, line: row.form(request.variant).line }
}

fn Table.missing(self, name: Str, above: [Request]) -> Missing {
  Missing { name, line: above.last().map(request => @link(request).line) }
}

fn Table.loop_of(self, requests: [Request]) -> Loop {
  named_loop(requests[0].number, requests.map(request => @link(request)))
}

pub fn named_loop(number: Number, take links: List<Link>) -> Loop {
  while links.any(link => (link.line, link.variant) < (links[0].line, links[0].variant)) {
    links = links[1..] + links[..1]
  }

  Loop { number, links }
}
