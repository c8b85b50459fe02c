// Writes the model's rows as the text of a table, in any of the ways that README.md allows.

import random { Rng }
import ./drawing
import ./spelling_model { Also, Row, Table, Target, Word, Wording }

// Each of the sets that are drawn is written, even if it has no rows.
pub fn write(take rows: List<Row>, edit rng: Rng) -> Table {
  sets = Set.of(rows.map(row => row.set) + drawing.sets).keys()
  var lines = List<Text>(), variants = Set.of([Text("plain")])
  for set in sets {
    add_line(edit lines, "set {padding(edit rng)}{set}", edit rng)
    for edit row in rows {
      if row.set != set { continue }
      heading = heading_source(row, edit rng)
      for edit form in row.forms {
        names = form.variants.map(name => "@{name}").join(" ")
        label = if names.is_empty() { heading } else { names }
        wording = wording_source(form.wording, set, edit rng)
        add_line(edit lines, "{label}{padding(edit rng)}:{padding(edit rng)}{wording}", edit rng)
        form.line = lines.size
        variants.extend(form.variants)
        for edit also in form.also {
          add_line(edit lines, also_source(also, set, edit rng), edit rng)
          also.line = lines.size
        }
      }
    }
  }

  source = lines.join(if rng.below(4) == 0 { "\r\n" } else { "\n" })
  Table { sets, variants: variants.keys(), rows, source }
}

fn add_line(edit lines: List<Text>, line: Str, edit rng: Rng) {
  if rng.below(8) == 0 {
    // A comment that looks like a row can't come between a real row and its lines.
    is_below_a_row = line.starts_with("@") or line.starts_with("also")
    lines.push(
      ["", " \t", "# set a", if is_below_a_row { "# 1st: <q" } else { "  #1: <q" }][rng.below(4)]
    )
  }

  lines.push("{padding(edit rng)}{line}{padding(edit rng)}")
}

// Returns some white space that a table ignores, or none.
fn padding(edit rng: Rng) -> Text { ["", "", " ", " \t"][rng.below(4)] }

fn heading_source(row: Row, edit rng: Rng) -> Text {
  heading = match row.heading {
    :starts_at(start) => number_source(start, edit rng)
    :exactly(number) => "={padding(edit rng)}{number_source(number, edit rng)}"
    :negative => "negative"
  }

  if row.divisor == spelling_model.usual_divisor(row.heading) and rng.below(4) > 0 {
    return heading
  }

  "{heading}{padding(edit rng)}/{padding(edit rng)}{number_source(row.divisor, edit rng)}"
}

fn also_source(also: Also, own_set: Str, edit rng: Rng) -> Text {
  var label = "also{padding(edit rng)}"
  if also.divisor is some(own) {
    label.add("/{padding(edit rng)}{number_source(own, edit rng)}")
  }

  "{label}:{padding(edit rng)}{wording_source(also.wording, own_set, edit rng)}"
}

fn number_source(number: Int, edit rng: Rng) -> Text {
  number.with_commas().replace(",", if rng.below(2) == 0 { "_" } else { "" })
}

fn wording_source(wording: Wording?, own_set: Str, edit rng: Rng) -> Text {
  Wording { before, if_remainder, otherwise, after } = wording else return "<none>"
  var text = words_source(before, own_set, edit rng)
  has_bar = not otherwise.is_empty() or rng.below(8) == 0
  if has_bar or not if_remainder.is_empty() or rng.below(8) == 0 {
    text.add("[{words_source(if_remainder, own_set, edit rng)}")
    if has_bar { text.add("|{words_source(otherwise, own_set, edit rng)}") }
    text.add("]")
  }

  text.add(words_source(after, own_set, edit rng))
  needs_quotes = text.starts_with(" ") or text.ends_with(" ") or text.words().has("#")
  if needs_quotes or rng.below(4) == 0 { "\"{text}\"" } else { text }
}

fn words_source(words: [Word], own_set: Str, edit rng: Rng) -> Text {
  var text = ""
  for word in words {
    match word {
      :text(letters) => for letter in letters.chars {
        if `<>[]|"\`.contains("{letter}") { text.add(`\`) }
        text.push_char(letter)
      }
      :handoff(to) => text.add(handoff_source(to, own_set, edit rng))
    }
  }

  text
}

fn handoff_source(to: Target, own_set: Str, edit rng: Rng) -> Text {
  letter = match to.operand {
    :quotient => "q"
    :remainder => "r"
    :whole => "n"
  }

  set = if to.set == own_set and rng.below(4) > 0 { "" } else { " {to.set}" }
  variant = to.variant.map(name => " @{name}") else ""
  mark = if to.is_marked { " {padding(edit rng)}^" } else { "" }
  "<{padding(edit rng)}{letter}{set}{variant}{mark}{padding(edit rng)}>"
}
