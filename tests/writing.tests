// Writes the model's rows as the text of a table.

import ./drawing
import ./model { Row, Table, Word, Wording }

// Each of the sets that are drawn is written, even if it has no rows.
pub fn write(take rows: List<Row>) -> Table {
  sets = Set.of(rows.map(row => row.set) + drawing.sets).keys()
  var lines = List<Text>(), variants = Set.of([Text("plain")])
  for set in sets {
    lines.push("set {set}")
    for edit row in rows {
      if row.set != set { continue }
      heading = heading_source(row)
      for edit form in row.forms {
        names = form.variants.map(name => "@{name}").join(" ")
        lines.push(
          "{if names.is_empty() { heading } else { names }}: {wording_source(form.wording)}"
        )
        form.line = lines.size
        variants.extend(form.variants)
      }
    }
  }

  Table { sets, variants: variants.keys(), rows, source: lines.join("\n") }
}

fn heading_source(row: Row) -> Text {
  heading = match row.heading {
    :starts_at(start) => "{start}"
    :exactly(number) => "={number}"
    :negative => "negative"
  }

  "{heading}/{row.divisor}"
}

fn wording_source(wording: Wording?) -> Text {
  Wording { before, if_remainder, otherwise, after } = wording else return "<none>"
  "{words_source(before)}[{words_source(if_remainder)}|{words_source(otherwise)}]{words_source(after)}"
}

fn words_source(words: [Word]) -> Text { words.map(word_source).join("") }

fn word_source(word: Word) -> Text {
  to = match word {
    :text(letters) => return letters
    :handoff(target) => target
  }

  letter = match to.operand {
    :quotient => "q"
    :remainder => "r"
    :whole => "n"
  }

  "<{letter} {to.set} {to.variant.map(name => "@{name}") else ""}>"
}
