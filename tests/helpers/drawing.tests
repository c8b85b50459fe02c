// Draws random tables for the models.

import random { Rng }
import spellout { Heading, Operand }
import ./spelling_model { Also, Form, Row, Table, Target, Word, Wording }
import ./writing

pub const sets: List<Text> = ["a", "b", "c"]
pub const variants: List<Text> = ["plain", "f", "g-é_2"]

// No row starts above this, and no divisor is much larger.
pub const highest_start = 30

// The rows that a table starts from. Each has a function below that describes it.
pub type Base = small | bounded | large | tangled | knotted

// What kind of table to draw. Some tests keep a seed that once found a bug, and it only gives the
// same table while the draws stay in the same order.
pub data Recipe {
  base: Base,
  has_also_lines: Bool = false,
  has_gaps: Bool = false,
  has_marks: Bool = false,
}

pub fn Recipe.table(self, edit rng: Rng) -> Table { writing.write(@rows(edit rng), edit rng) }

// This is for a test that changes the rows before it writes them.
pub fn Recipe.rows(self, edit rng: Rng) -> List<Row> {
  var rows = match @base {
    :small => small_rows(edit rng)
    :bounded => bounded_rows(edit rng)
    :large => large_rows(edit rng)
    :tangled => tangled_rows(edit rng)
    :knotted => knotted_rows(edit rng)
  }

  if @has_also_lines { rows = with_also_lines(rows, edit rng) }
  if @has_gaps { rows = with_gaps(rows, edit rng) }
  if @has_marks { rows = with_marks(rows, edit rng) }
  rows
}

// Most tables that were uniformly random would loop on every number, so each set usually begins
// with a few rows of plain text. There are few letters, so that texts are often ambiguous.
fn small_rows(edit rng: Rng) -> List<Row> {
  var rows = List<Row>()
  for set in sets {
    var headings = Set<Heading>()
    for start in 0..3 {
      if rng.below(8) > 0 { headings.add(:starts_at(start)) }
    }

    for _ in 0..rng.below(5) { headings.add(:starts_at(rng.between(3, highest_start))) }
    for _ in 0..rng.below(3) { headings.add(:exactly(rng.below(20) - 5)) }
    if rng.below(2) == 0 { headings.add(:negative) }

    for heading in headings {
      is_leaf = heading is :starts_at(0..=2) and rng.below(12) > 0
      start = number_in(heading)
      divisor = if rng.below(4) == 0 {
        spelling_model.usual_divisor(heading)
      } else {
        2 + rng.below(max(start, 3))
      }

      rows.push(Row { set, heading, divisor, forms: forms(edit rng, is_leaf) })
    }
  }

  rows.push(unused_row())
  rng.shuffle(edit rows)
  rows
}

// This is only there so that the variants always exist.
fn unused_row() -> Row {
  Row {
    set: "unused",
    heading: :starts_at(0),
    forms: [Form { wording: none }, Form { variants: variants[1..], wording: none }],
  }
}

// Only the numbers from -5 to this have rows in set a, so that the model can try them all.
pub const highest_bounded = 20

fn bounded_rows(edit rng: Rng) -> List<Row> {
  end = Row { set: "a", heading: :starts_at(highest_bounded + 1), forms: [Form { wording: none }] }
  [end] + small_rows(edit rng).filter(
    row => row.set != "a" or match row.heading {
      :starts_at(number) | :exactly(number) => number <= highest_bounded
      :negative => false
    }
  )
}

// Returns small rows, and more that go on up to the largest Int. Each divisor is near its row's
// start, or a large number would take too many steps.
fn large_rows(edit rng: Rng) -> List<Row> {
  var rows = small_rows(edit rng)
  for set in sets {
    var headings = Set<Heading>()
    for bits in [7, 12, 20, 34, 52, 62] {
      headings.add(:starts_at(number_near(bits, edit rng)))
      if rng.below(4) == 0 { headings.add(:exactly(number_near(bits, edit rng))) }
      if rng.below(4) == 0 { headings.add(:exactly(-number_near(bits, edit rng))) }
    }

    if rng.below(3) == 0 { headings.add(:starts_at(Int.max_value())) }
    if rng.below(3) == 0 { headings.add(:exactly(Int.max_value())) }
    if rng.below(3) == 0 { headings.add(:exactly(Int.min_value())) }

    for heading in headings {
      half = (number_in(heading) / 2).abs()
      divisor = if rng.below(2) == 0 {
        spelling_model.usual_divisor(heading)
      } else {
        half + rng.below(half)
      }

      rows.push(Row { set, heading, divisor, forms: forms(edit rng, false) })
    }
  }

  rng.shuffle(edit rows)
  rows
}

// Returns a few rows that all hand numbers on, so that loops cross and come apart again.
fn tangled_rows(edit rng: Rng) -> List<Row> {
  var rows: List<Row> = [unused_row()]
  for set in sets {
    for start in [0, rng.between(1, highest_start)] {
      rows.push(Row {
        set,
        heading: :starts_at(start),
        divisor: rng.between(2, highest_start),
        forms: forms(edit rng, false),
      })
    }
  }

  rows
}

// Every number has a spelling of its own, and loops of also lines that it may enter anywhere.
fn knotted_rows(edit rng: Rng) -> List<Row> {
  var rows = List<Row>()
  for set in sets {
    for number in 0..3 {
      also = List.filled_by(3, _ => {
        operand = [Operand.whole, Operand.whole, Operand.remainder, Operand.quotient][rng.below(4)]
        before: List<Word> = [
          :text(one_of(["", "", "x"], edit rng)),
          :handoff(Target { operand, set: one_of(sets, edit rng) }),
        ]
        Also {
          wording: Wording { before, after: [:text(one_of(["", "y", "é"], edit rng))] },
          divisor: 2,
        }
      })

      own = Form { wording: Wording { before: [:text("{set}{number}")] }, also }
      rows.push(Row { set, heading: :exactly(number), forms: [own] })
    }
  }

  rows
}

// Adds also lines under about half of the wordings. A small row's divisors stay small.
fn with_also_lines(take rows: List<Row>, edit rng: Rng) -> List<Row> {
  for edit row in rows {
    for edit form in row.forms {
      while form.wording is not none and form.also.size < 3 and rng.below(2) == 0 {
        other = wording(edit rng, rng.below(2) == 0) else continue
        own = max(row.divisor / 2, 2) + rng.below(min(row.divisor / 2, highest_start / 2) + 1)
        form.also.push(Also { wording: other, divisor: if rng.below(2) == 0 { own } else { none } })
      }
    }
  }

  rows
}

pub const gaps: List<Text> = [" ", " ", "\u{a0}", "-", "-", "- ", " -", "--", ",", ", "]

// The letters that are usually drawn are seldom gaps, and never capitals. This puts in both.
fn with_gaps(take rows: List<Row>, edit rng: Rng) -> List<Row> {
  for edit row in rows {
    for edit form in row.forms {
      if edit form.wording is some(own) { reword(edit own, edit rng) }
      for edit also in form.also { reword(edit also.wording, edit rng) }
    }
  }

  rows
}

fn reworded(words: [Word], edit rng: Rng) -> List<Word> {
  words.map(word => {
    if word is :handoff(_) or rng.below(2) == 0 { return word }
    Word.text(one_of(gaps + ["X", "É", "Y", "x y", " x", "y-"], edit rng))
  })
}

fn reword(edit wording: Wording, edit rng: Rng) {
  wording.before = reworded(wording.before, edit rng)
  wording.if_remainder = reworded(wording.if_remainder, edit rng)
  wording.after = reworded(wording.after, edit rng)
}

// Ends about half of the handoffs with ^, and changes some letters to those that make capitals
// hard.
fn with_marks(take rows: List<Row>, edit rng: Rng) -> List<Row> {
  for edit row in rows {
    for edit form in row.forms {
      if edit form.wording is some(own) { mark_wording(edit own, edit rng) }
      for edit also in form.also { mark_wording(edit also.wording, edit rng) }
    }
  }

  rows
}

fn mark_wording(edit wording: Wording, edit rng: Rng) {
  mark_words(edit wording.before, edit rng)
  mark_words(edit wording.if_remainder, edit rng)
  mark_words(edit wording.otherwise, edit rng)
  mark_words(edit wording.after, edit rng)
}

fn mark_words(edit words: List<Word>, edit rng: Rng) {
  for edit word in words {
    match edit word {
      :handoff(to) => to.is_marked = rng.below(2) == 0
      :text(letters) => if rng.below(3) == 0 {
        letters = ["ı", "ı", "i", "ɐ", "X", "^", " "][rng.below(7)]
      }
    }
  }
}

// Half of these are a power of ten or next to one, where a row's usual divisor changes.
fn number_near(bits: Int, edit rng: Rng) -> Int {
  number = (1 << bits) + rng.below(1 << bits)
  if rng.below(2) == 0 { return number }
  spelling_model.usual_divisor(:starts_at(number)) + rng.between(-1, 1)
}

fn number_in(heading: Heading) -> Int {
  if heading is :starts_at(number) | :exactly(number) { number } else { 0 }
}

// Returns the numbers at and next to the ends of Int, and each row's start and divisor.
pub fn edges(rows: [Row]) -> List<Int> {
  marks = rows.flat_map(row => [number_in(row.heading), row.divisor, -row.divisor])
    + rows.flat_map(row => row.forms).flat_map(form => form.also.filter_map(also => also.divisor))
  var found = Set<Int>()
  for mark in marks + [Int.min_value(), 0, Int.max_value()] {
    found.extend([-1, 0, 1].filter_map(step => mark.checked_add(step)))
  }

  found.keys()
}

pub fn one_of(texts: [Text], edit rng: Rng) -> Text { texts[rng.below(texts.size)] }

pub fn any_variant(edit rng: Rng) -> Text { one_of(variants, edit rng) }

// Returns a number of any size and either sign.
pub fn any_number(edit rng: Rng) -> Int { Int.wrap(rng.next()) >> rng.below(64) }

fn forms(edit rng: Rng, is_leaf: Bool) -> List<Form> {
  var all: List<Form> = [Form { wording: wording(edit rng, is_leaf) }]
  var left = rng.sample(variants[1..], variants.size - 1)
  while not left.is_empty() and rng.below(3) == 0 {
    named = left.split_off(rng.below(left.size))
    all.push(Form { variants: named, wording: wording(edit rng, is_leaf) })
  }

  all
}

fn wording(edit rng: Rng, is_leaf: Bool) -> Wording? {
  if rng.below(30) == 0 { return none }
  Wording {
    before: words(edit rng, 2, if is_leaf { 0 } else { 3 }),
    if_remainder: words(edit rng, 1, if is_leaf { 0 } else { 2 }),
    otherwise: words(edit rng, 1, if is_leaf { 0 } else { 2 }),
    after: words(edit rng, 1, if is_leaf { 0 } else { 3 }),
  }
}

// `operands` is how many of the quotient, the remainder and the whole number may be handed on.
fn words(edit rng: Rng, max_count: Int, operands: Int) -> List<Word> {
  var all = List<Word>()
  for _ in 0..rng.below(max_count + 1) {
    set = if rng.below(150) == 0 { "absent" } else { sets[rng.below(sets.size)] }
    variant: Text? = match rng.below(150) {
      0 => "unknown"
      1..=37 => variants[rng.below(variants.size)]
      else => none
    }

    all.push(match rng.below(8) {
      0..=2 if operands > 0 => :handoff(Target { operand: :quotient, set, variant })
      3..=4 if operands > 1 => :handoff(Target { operand: :remainder, set, variant })
      5 if operands > 2 => :handoff(Target { operand: :whole, set, variant })
      else => :text(letters(edit rng))
    })
  }

  all
}

fn letters(edit rng: Rng) -> Text {
  marks = `<>[]|"\  :#@/`.char_list()
  if rng.below(5) == 0 { return "{marks[rng.below(marks.size)]}" }
  ["x", "y", "é", "xy"][rng.below(4)]
}
