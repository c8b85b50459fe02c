// Compares the package with the plain speller in helpers/spelling_model.tests.

import random
import spellout { Rules }
import ./helpers/drawing { Recipe }
import ./helpers/spelling_model { Form, Outcome, Row, Table, Wording }
import ./helpers/writing

fn small_table(seed: u64, has_marks: Bool = false) -> Table {
  var rng = random.new(seed)
  Recipe { base: :small, has_marks }.table(edit rng)
}

fn by_package(rules: Rules, set: Str, variant: Str, number: Int) -> Outcome {
  Outcome.spelled(rules.spell(set, number, variant, spelling_model.max_steps)) catch problem {
    :failed(problem)
  }
}

test "spelling gives the model's derivation, or its problem" (seed: u64) {
  table = small_table(seed)
  rules = spellout.parse(table.source)
  for set in drawing.sets {
    for variant in drawing.variants {
      for number in -8..=drawing.highest_start + 5 {
        expect by_package(rules, set, variant, number) == table.spell(set, variant, number)
      }
    }
  }
}

test "spelling agrees with the model on large numbers" (seed: u64) {
  var rng = random.new(seed)
  table = Recipe { base: :large }.table(edit rng)
  rules = spellout.parse(table.source)
  expect rules.sets() == table.sets and rules.variants() == table.variants
  edges = drawing.edges(table.rows.filter(row => row.set == "a"))
  for number in edges + List.filled_by(20, _ => drawing.any_number(edit rng)) {
    variant = drawing.any_variant(edit rng)
    expect by_package(rules, "a", variant, number) == table.spell("a", variant, number)
  }
}

// The model spells a handoff as if it had no mark, and only then changes its first character.
test "a mark changes what it does in the model, and nothing else" (seed: u64, is_large: Bool) {
  var rng = random.new(seed)
  table = Recipe { base: if is_large { :large } else { :small }, has_marks: true }.table(edit rng)
  rules = spellout.parse(table.source)
  for number in drawing.edges(table.rows) {
    variant = drawing.any_variant(edit rng)

    // The model counts a capital's bytes later than the package, so their limits can't be compared.
    expected = table.spell("a", variant, number)
    if expected is :failed(:too_many_steps(_)) { continue }
    found = Outcome.spelled(rules.spell("a", number, variant)) catch problem { :failed(problem) }
    expect found == expected
  }
}

// Spelling stops at its first failure, which could hide a loop. This gives each set a row at 0,
// replaces each <none> and adds the missing names, so that a loop is the only way to fail.
fn failing_only_by_loops(take rows: List<Row>) -> List<Row> {
  filler = Wording { before: [:text("z")] }
  for edit row in rows {
    for edit form in row.forms {
      if form.wording is none { form.wording = filler }
    }
  }

  for set in drawing.sets + ["absent"] {
    if not rows.any(row => row.set == set and row.heading == :starts_at(0)) {
      rows.push(Row {
        set,
        heading: :starts_at(0),
        forms: [Form { wording: filler }, Form { variants: ["unknown"], wording: filler }],
      })
    }
  }

  rows
}

test "the check reports a loop exactly when some number runs into one" (seed: u64) {
  var rng = random.new(seed)
  rows = failing_only_by_loops(Recipe { base: :small }.rows(edit rng))
  rules = spellout.parse(writing.write(rows, edit rng).source)
  problems = rules.check()
  var has_loop = false
  for set in drawing.sets {
    for variant in drawing.variants {
      for number in 0..=drawing.highest_start + 5 {
        if by_package(rules, set, variant, number) is :failed(:circular(_)) { has_loop = true }
      }
    }
  }

  expect problems.is_empty() == not has_loop
  for problem in problems {
    :circular(found) = problem else panic("unexpected: {problem}")
    for link in found.links {
      expect rules.spell(link.set, Int(found.number), link.variant) fails :circular(_)
    }
  }
}

test "the check reports a missing set exactly when one is named" (seed: u64) {
  source = small_table(seed).source
  lines = spellout.parse(source).check().filter_map(problem => {
    if problem is :missing_set(missing) { missing.line } else { none }
  })

  for at, line in source.lines() { expect lines.has(at + 1) == line.contains("absent") }
}

// Returns the numbers up to `highest` that the model spells each text for, in read_all's order.
fn spellings(table: Table, set: Str, variant: Str, highest: Int) -> Map<Text, List<Int>> {
  var numbers_of = Map<Text, List<Int>>()
  for number in List.filled_by(highest + 1, n => n) + List.filled_by(highest, n => -n - 1) {
    if table.spell(set, variant, number) is :spelled(found) {
      numbers_of.get_or_insert(found.text, []).push(number)
    }
  }

  numbers_of
}

// This set passes the numbers from 0 to 60 to set a and refuses the rest, so that the model can try
// them all.
const bounded_set = "\nset bounded\n0: <n a>\n61: <none>"

test "reading finds exactly the numbers that the model spells so" (seed: u64) {
  set_time_limit(120s)
  table = small_table(seed, has_marks: each(false, true))
  rules = spellout.parse(table.source + bounded_set)
  for variant in drawing.variants {
    numbers_of = spellings(table, "a", variant, 60)
    for spelled, _ in numbers_of {
      near: List<Text> = [spelled + "x", "y" + spelled, spelled.replace_first("x", "")]
      for text in Set.of(
        [spelled, spelled.lower_ascii(), spelling_model.capitalized(spelled)] + near
      ) {
        expected = numbers_of.get(text).map(all => all.filter(number => number >= 0)) else []
        found = rules.read_all("bounded", text, 100, variant) catch problem {
          expect problem is :circular(_) | :missing_set(_) | :missing_variant(_)
            and not rules.check().is_empty()
          []
        }

        expect found == expected
      }
    }
  }
}

test "reading finds exactly the negative numbers that the model spells so" (seed: u64) {
  table = small_table(seed, has_marks: each(false, true))

  // Here it's the negative numbers that are bounded, by giving each an exception.
  var source = table.source + "\nset mirror"
  for magnitude in 1..=20 { source.add("\n=-{magnitude}: <n a>") }
  rules = spellout.parse(source)
  for text, numbers in spellings(table, "a", "plain", 20) {
    expected = numbers.filter(number => number > 0).map(number => -number)
    if not expected.is_empty() { expect rules.read_all("mirror", text, 100) == expected }
  }
}

fn reading_outcome(rules: Rules, set: Str, variant: Str, text: Str, max_steps: Int) -> Text {
  "{rules.read_all(set, text, 3, variant, max_steps)}" catch problem { "{problem}" }
}

test "no also line changes what spelling or reading answers, even at a low limit" (seed: u64) {
  var rng = random.new(seed)
  table = Recipe { base: :small, has_also_lines: true }.table(edit rng)
  rules = spellout.parse(table.source)

  // Comments keep the other lines' numbers.
  without = spellout.parse(table.source.replace("also", "#"))
  expect rules.sets() == without.sets() and rules.variants() == without.variants()
  for variant in drawing.variants {
    for number in -3..=drawing.highest_start {
      outcome = by_package(rules, "a", variant, number)
      expect outcome == table.spell("a", variant, number)
      text = if outcome is :spelled(found) { found.text } else { "x" }
      max_steps = rng.below(1000)
      expect reading_outcome(rules, "a", variant, text, max_steps)
        == reading_outcome(without, "a", variant, text, max_steps)
    }
  }
}
