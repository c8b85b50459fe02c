// A slow, plain model of interpreting, which follows the words of README.md and tries every number.

import spellout { Derivation, Part }
import ./spelling_model { Request, Table }

fn is_gap(letter: Char) -> Bool { letter is ' ' | '\u{a0}' | '-' | ',' }

// Drawn texts have no other capitals or white space than these.
pub fn without_ends(text: Str) -> Text {
  var letters = text.char_list()
  while letters.last() is some(' ' | '\u{a0}') { _ = letters.pop() }
  while letters.first() is some(' ' | '\u{a0}') { _ = letters.remove(0) }
  letters.map(letter => "{letter}").join("")
}

// One character stands for each kind of gap: a pause, a dash and a join.
fn kind_of(gap: Str) -> Str {
  if gap.has(',') { "," } else if gap.char_list()[1..].has('-') { "-" } else { " " }
}

// Texts are alike if they have the same key.
pub fn key(text: Str) -> Text {
  letters = without_ends(text).lower_ascii().replace("É", "é").replace("Ɐ", "ɐ").char_list()
  var plain = ""
  for run in letters.chunks_by(letter => is_gap(letter)) {
    written = run.map(letter => "{letter}").join("")
    plain.add(if is_gap(run[0]) { kind_of(written) } else { written })
  }

  plain
}

// A mark may yet turn an ı into an I, and a last gap may yet grow into another kind. So those can't
// be told apart until the text is complete.
fn could_begin(wanted: Str, text: Str) -> Bool {
  var settled = key(text).replace("ı", "i")
  if settled.char_list().last() is some(last) and is_gap(last) { _ = settled.pop() }
  wanted.replace("ı", "i").starts_with(settled)
}

// The model gives up on some tables, which have too many accepted texts to list.
pub data GaveUp {}

const max_work = 20_000

// Returns each text that's `before` and then an accepted text of the request, unless it has already
// stopped being like the beginning of what's wanted.
fn continued(
  table: Table,
  before: Str,
  request: Request,
  above: [Request],
  wanted: Str,
  edit work: Int,
) -> Set<Text> fails GaveUp {
  work += 1
  if work > max_work { fail GaveUp {} }
  var all = Set<Text>()
  if above.has(request) { return all }
  for row in table.choices(request) {
    var texts = Set.of([Text(before)])
    for word in row.words(request) else continue {
      var longer = Set<Text>()
      for text in texts {
        match word {
          :text(letters) => if could_begin(wanted, text + letters) { longer.add(text + letters) }
          :handoff(to) => {
            handed = row.handed(request, to)
            for whole in continued(table, text, handed, above + [request], wanted, edit work) {
              own = whole[text.size..]
              longer.add(if to.is_marked { text + spelling_model.capitalized(own) } else { whole })
            }
          }
        }
      }

      texts = longer
    }

    all.add_all(texts)
  }

  all
}

// Returns the keys of the request's accepted texts that are like a beginning of this one.
pub fn accepted_keys(table: Table, request: Request, text: Str) -> Set<Text> fails GaveUp {
  var work = 0
  Set.of(continued(table, "", request, [], key(text), edit work).keys().map(each => key(each)))
}

// Returns each beginning that ends just before a gap, longest first, with the part after it.
pub fn divisions(text: Str) -> List<(Text, Text)> {
  letters = without_ends(text).char_list().map(letter => (Text("{letter}"), is_gap(letter)))
  var all = List<(Text, Text)>()
  for at in reverse 0..letters.size {
    if not letters[at].1 or (at > 0 and letters[at - 1].1) { continue }
    gap_size = letters[at..].find_where(letter => not letter.1) else 0
    all.push(
      (
        letters[..at].map(letter => letter.0).join(""),
        letters[at + gap_size..].map(letter => letter.0).join(""),
      )
    )
  }

  all
}

// Expects a derivation to be one way of making an accepted text for the request.
pub fn expect_accepted(
  table: Table,
  found: Derivation,
  request: Request,
  above: [Request],
  has_capital: Bool = false,
) {
  expect Request { set: found.set, variant: found.variant, number: found.number } == request
  expect not above.has(request)
  row = table.choices(request).first_where(each => each.forms[0].line == found.line)
    else panic("line {found.line} isn't a wording of this request")
  expect found.heading == row.heading and found.divisor == row.divisor
  expect found.text == found.parts.map(part => Text(part.text())).join("")

  inner = found.parts.filter(part => part is :handoff(_, _))
  var text = "", next = 0
  for word in row.words(request) else panic("line {found.line} is <none>") {
    match word {
      :text(letters) => text.add(letters)
      :handoff(to) => {
        :handoff(operand, handed) = inner[next] else panic("only handoffs were kept")
        expect operand == to.operand
        begins_mark = to.is_marked or (has_capital and text.is_empty())
        expect_accepted(table, handed, row.handed(request, to), above + [request], begins_mark)
        text.add(handed.text)
        next += 1
      }
    }
  }

  expect next == inner.size
  expect found.text == if has_capital { spelling_model.capitalized(text) } else { text }
}
