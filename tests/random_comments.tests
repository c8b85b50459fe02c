// Comments out lines of random tables, and adds comments to them, as someone who edits one would.

import random
import spellout { SyntaxError }
import ./helpers/drawing { Recipe }
import ./helpers/spelling_model { Row, Table }

const with_also_lines = Recipe { base: :small, has_also_lines: true }

fn Table.with_changed(self, numbers: [Int], change: fn(Str) -> Text) -> Text {
  var lines = @source.lines().map(line => Text(line))
  for number in numbers { lines[number - 1] = change(lines[number - 1]) }
  lines.join("\n")
}

// Returns each of a row's lines in order, with the line that it belongs to. The first is its own.
fn owners(row: Row) -> List<(Int, Int)> {
  row.forms
    .flat_map(form => {
      form.also.map(also => (also.line, form.line)) + [(form.line, row.forms[0].line)]
    })
    .sorted()
}

test "commenting lines out removes just those, or is refused at the first that's left behind" (
  seed: u64,
) {
  var rng = random.new(seed)
  table = with_also_lines.table(edit rng)
  for row in rng.sample(table.rows, 5) {
    lines = owners(row)
    removed = rng.sample(lines, rng.between(1, lines.size)).map(((line, _)) => line)
    marks = ["#", "# ", "  ##\t", "# # "][rng.below(4)]
    source = table.with_changed(removed, line => marks + line)
    left_behind = lines.first_where(((line, owner)) => removed.has(owner) and not removed.has(line))
    if left_behind is some((line, _)) {
      expect spellout.parse(source) fails SyntaxError { line, .. }
    } else {
      expect spellout.parse(source) == spellout.parse(table.with_changed(removed, _ => ""))
    }
  }
}

test "a comment at the end of any row's line is refused there" (seed: u64) {
  var rng = random.new(seed)
  table = with_also_lines.table(edit rng)
  for (line, _) in rng.sample(table.rows.flat_map(row => owners(row)), 5) {
    comment = [" #", " # a note", "\t#\t<q>", "  # "][rng.below(4)]
    expect spellout.parse(table.with_changed([line], text => text + comment)) fails error
      and error.line == line
      and error.message.starts_with("a comment needs its own line")
  }
}
