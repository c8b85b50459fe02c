// Compares reading with the model, on random tables and on numbers of any size and either sign.

import random { Rng }
import spellout { Derivation, Rules }
import ./helpers/drawing { Recipe }
import ./helpers/spelling_model { Form, Row, Table, Target, Wording }
import ./helpers/writing

// From 0 upward, and then from -1 downward.
fn place(number: Int) -> (Bool, i128) { (number < 0, i128(number).abs()) }

// Groups the numbers' derivations by their text, in read_all's order.
fn spellings(table: Table, set: Str, variant: Str, numbers: [Int]) -> Map<Text, List<Derivation>> {
  var by_text = Map<Text, List<Derivation>>()
  for number in Set.of(numbers).keys().sorted_by(place) {
    if table.spell(set, variant, number) is :spelled(found) {
      by_text.get_or_insert(found.text, []).push(found)
    }
  }

  by_text
}

fn numbers_of(all: [Derivation]) -> List<Int> { all.map(found => Int(found.number)) }

fn around_zero(highest: Int) -> List<Int> { List.filled_by(2 * highest + 1, at => at - highest) }

// This set passes the numbers from 0 to 60 to set a and refuses the rest, so that the model can try
// them all.
const bounded_set = "\nset bounded\n0: <n a>\n61: <none>"

test "reading finds exactly the numbers that the model spells so" (seed: u64) {
  set_time_limit(120s)
  var rng = random.new(seed)
  table = Recipe { base: :small, has_marks: each(false, true) }.table(edit rng)
  rules = spellout.parse(table.source + bounded_set)
  for variant in drawing.variants {
    by_text = spellings(table, "a", variant, around_zero(60))
    for spelled, _ in by_text {
      near: List<Text> = [spelled + "x", "y" + spelled, spelled.replace_first("x", "")]
      for text in Set.of(
        [spelled, spelled.lower_ascii(), spelling_model.capitalized(spelled)] + near
      ) {
        expected = numbers_of(by_text.get(text) else []).filter(number => number >= 0)
        found = rules.read_all("bounded", text, 100, variant) catch problem {
          expect problem is :circular(_) | :missing_set(_) | :missing_variant(_)
            and not rules.check().is_empty()
          []
        }

        expect found == expected
      }
    }
  }
}

test "reading finds exactly the negative numbers that the model spells so" (seed: u64) {
  var rng = random.new(seed)
  table = Recipe { base: :small, has_marks: each(false, true) }.table(edit rng)

  // Here it's the negative numbers that are bounded, by giving each an exception.
  var source = table.source + "\nset mirror"
  for magnitude in 1..=20 { source.add("\n=-{magnitude}: <n a>") }
  rules = spellout.parse(source)
  for text, all in spellings(table, "a", "plain", around_zero(20)) {
    expected = numbers_of(all).filter(number => number > 0).map(number => -number)
    if not expected.is_empty() { expect rules.read_all("mirror", text, 100) == expected }
  }
}

const window_size = 12

// This set passes a few numbers to set a and refuses the rest, so that the model can try them all.
fn window(low: Int) -> List<Row> {
  pass_on = Wording { before: [:handoff(Target { operand: :whole, set: "a" })] }
  var rows: List<Row> = [
    Row { set: "window", heading: :starts_at(low), forms: [Form { wording: pass_on }] },
  ]
  if low.checked_add(window_size) is some(end) {
    rows.push(Row { set: "window", heading: :starts_at(end), forms: [Form { wording: none }] })
  }

  rows
}

fn read_through_window(seed: u64, has_marks: Bool = false) {
  var rng = random.new(seed)
  rows = Recipe { base: :large, has_marks }.rows(edit rng)
  centers = drawing.edges(rows) + List.filled_by(20, _ => drawing.any_number(edit rng))
  center = rng.choice(centers.filter(number => number > window_size)) else panic("no large edge")
  low = min(center - window_size / 2, Int.max_value() - window_size + 1)
  table = writing.write(rows + window(low), edit rng)
  rules = spellout.parse(table.source)
  variant = drawing.any_variant(edit rng)

  for text, all in spellings(
    table,
    "window",
    variant,
    List.filled_by(window_size, at => low + at),
  ) {
    expect rules.read_all("window", text, 100, variant) == numbers_of(all)
  }
}

test "reading finds exactly the large numbers that the model spells so" (seed: u64) {
  read_through_window(seed, has_marks: each(false, true))
}

test "reading finds a row's few numbers on both sides of a multiple of its divisor" {
  read_through_window(14617707910210151834)
}

// The model's derivations of the numbers that were read back, and how many searches gave up.
data Tally { read_back: List<Derivation> = [], texts: Int = 0, out_of_steps: Int = 0 }

const max_count = 5

// A text needn't narrow down a number's size, so some searches would use up any limit.
const max_steps = 20_000

// Reads from a set that has no bounds. The model can't try every number, but none that it does try
// may be missed, unless the list was full before that one's turn.
fn read_unbounded(table: Table, rules: Rules, set: Str, edit rng: Rng, edit tally: Tally) {
  variant = drawing.any_variant(edit rng)
  numbers = drawing.edges(table.rows.filter(row => row.set == set))
    + List.filled_by(10, _ => drawing.any_number(edit rng))
    + List.filled_by(12, at => -at)
  for text, known in spellings(table, set, variant, numbers) {
    tally.texts += 1
    found = rules.read_all(set, text, max_count, variant, max_steps) catch :too_many_steps(_) {
      tally.out_of_steps += 1
      continue
    }

    expect found.size <= max_count and found == Set.of(found).keys().sorted_by(place)
    for number in found {
      expect table.spell(set, variant, number) is :spelled(again) and again.text == text
    }

    for each in known {
      number = Int(each.number)
      if found.has(number) {
        tally.read_back.push(each)
      } else {
        expect found.size == max_count and place(found[max_count - 1]) < place(number)
      }
    }
  }
}

fn read_drawn_table(seed: u64, has_marks: Bool, edit tally: Tally) {
  var rng = random.new(seed)
  rows = Recipe { base: :large, has_marks }.rows(edit rng)

  // In set a, positive numbers with the same text may fill the list before any negative one.
  below_zero = rows
    .filter(
      row => row.set == "a"
        and (row.heading is :negative or (row.heading is :exactly(number) and number < 0))
    )
    .map(row => Row { ..row, set: "below-zero" })
  table = writing.write(rows + below_zero, edit rng)
  rules = spellout.parse(table.source)
  for set in ["a", "below-zero"] { read_unbounded(table, rules, set, edit rng, edit tally) }
}

test "reading from a set with no bounds misses no number, of either sign" (seed: u64) {
  var tally = Tally {}
  read_drawn_table(seed, has_marks: each(false, true), edit tally)
}

// The test above would pass if every search gave up, or if drawn tables spelled nothing.
test "reading from a set with no bounds nearly always finishes, and reaches each kind of row" {
  set_time_limit(120s)
  var tally = Tally {}
  has_marks = each(false, true)
  for seed in 0..100 { read_drawn_table(u64(seed), has_marks, edit tally) }
  found = tally.read_back
  expect tally.out_of_steps * 50 < tally.texts
  expect found.count(each => each.heading is :negative) >= 500
  expect found.count(each => each.heading is :exactly(_) and each.number < 0) >= 150
  expect found.count(each => each.number > 1 << 40) >= 150
  expect found.count(each => each.number < -(1 << 40)) >= 50
  for end in [Int.min_value(), Int.max_value()] {
    expect found.count(each => each.number == end) >= 10
  }
}

type LinkIndex = Int where 0 <= it < 1000

test "reading names any loop that spelling does" (
  narrow: LinkIndex,
  start: u8,
  by_remainder: Bool,
) {
  links = each(1, 2, 500, 501, 999, 1000)
  sets = List.filled_by(links, n => {
    handoff = "<{if by_remainder and n % 2 == 0 { "r" } else { "n" }} s{(n + 1) % links}>"
    heading = if n == links - 1 - narrow % links { Int(start) + 1 } else { 0 }
    "set s{n}\n{heading}/1000: {handoff}\n{1000 - n % 7}: <none>\n"
  })

  rules = spellout.parse(sets.join(""))
  expect rules.spell("s0", Int(start) + 1) fails :circular(found)
    and rules.read("s0", "x") fails :circular(found)
}
