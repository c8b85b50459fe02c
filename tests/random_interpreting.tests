// Compares interpreting with the model, on random tables that have also lines, gaps and loops.

import random { Rng }
import spellout { Interpretation, Problem, Rules }
import ./helpers/drawing { Recipe, gaps, highest_bounded, one_of }
import ./helpers/interpreting_model { GaveUp }
import ./helpers/spelling_model { Request, Table }

// Chooses a wording at each use of a row. It may go round a loop, which makes a near miss.
fn any_text(table: Table, request: Request, edit rng: Rng, edit rows_left: Int) -> Text? {
  rows_left -= 1
  if rows_left < 0 { return none }
  row = try rng.choice(table.choices(request))
  var text = ""
  for word in try row.words(request) {
    text.add(match word {
      :text(letters) => letters
      :handoff(to) => {
        inner = try any_text(table, row.handed(request, to), edit rng, edit rows_left)
        if to.is_marked { spelling_model.capitalized(inner) } else { inner }
      }
    })
  }

  text
}

fn retyped(text: Str, edit rng: Rng) -> Text {
  match rng.below(8) {
    0 | 1 => text
    2 => text + one_of(gaps, edit rng) + one_of(["", "x", "Y z"], edit rng)
    3 => one_of(gaps, edit rng) + text
    4 => text.replace_first(" ", "")
    5 => text.replace("x", "X").replace("É", "é").replace("I", "ı")
    6 => text.replace("y", "Y").replace(" ", "\u{a0} ").replace("-", "- ").replace(",", " -,")
    else => text.replace("y", "Y").replace("-", " - ").replace(" ", one_of(gaps, edit rng))
  }
}

// Any drawn text may be one that narrows nothing down, and would use up any limit.
const max_steps = 100_000

type Answer = gave(Interpretation) | failed(Problem)

fn interpret(rules: Rules, variant: Str, text: Str) -> Answer {
  Answer.gave(rules.interpret("a", text, variant, max_steps)) catch problem { :failed(problem) }
}

// Expects the number to fit the text, and to come with the right spelling and derivation.
fn expect_fits(table: Table, variant: Str, text: Str, found: Interpretation) {
  outcome = table.spell("a", variant, found.number)
  if outcome is :failed(:too_many_steps(_)) { return }
  :spelled(spelling) = outcome else panic("{found.number} has no spelling")
  expect found.spelling == spelling.text
  expect interpreting_model.key(found.derivation.text) == interpreting_model.key(text)
  if interpreting_model.key(spelling.text) == interpreting_model.key(text) {
    expect found.derivation == spelling
  }

  interpreting_model.expect_accepted(
    table,
    found.derivation,
    Request { set: "a", variant, number: found.number },
    [],
  )
}

// The message has to name the numbers, and can only speak of spelling if the text is theirs.
fn expect_true_message(problem: Problem, numbers: [Int], spelled_so: [Int]) {
  message = "{problem}"
  expect message.words().filter_map(word => word.to_int()) == numbers
  if message.contains("spell") { expect numbers.all(number => spelled_so.has(number)) }
}

type Kind = exact | by_spelling | by_also | ambiguous | whole | part | blamed | not_compared

// `spellings` has each number that has one, in reading's order.
fn compare(table: Table, rules: Rules, variant: Str, spellings: Map<Int, Text>, text: Str) -> Kind {
  keys = Map.of_pairs(spellings.keys().map(number => {
    (number, interpreting_model.accepted_keys(table, Request { set: "a", variant, number }, text))
  })) catch GaveUp(_) {
    return :not_compared
  }

  exact = spellings.keys().filter(number => spellings[number] == text)
  fitting = keys.keys().filter(number => keys[number].has(interpreting_model.key(text)))
  answer = interpret(rules, variant, text)
  if answer is :failed(:too_many_steps(_)) { return :not_compared }
  match if exact.is_empty() { fitting } else { exact } {
    [first, second, ..] => {
      expect answer == :failed(:ambiguous(first, second))
      expect_true_message(:ambiguous(first, second), [first, second], exact)
      :ambiguous
    }
    [number] => {
      :gave(found) = answer else panic("{number} was missed")
      expect found.number == number
      expect_fits(table, variant, text, found)
      if not exact.is_empty() { return :exact }
      if found.derivation.text == found.spelling { :by_spelling } else { :by_also }
    }
    [] => {
      if answer is :failed(:circular(_) | :missing_set(_) | :missing_variant(_)) {
        problems = rules.check()
        expect answer is :failed(problem)
          and problems.any(
            listed => listed == problem or (listed is :circular(_) and problem is :circular(_))
          )
        return :blamed
      }

      longest = interpreting_model.divisions(text).first_where(((beginning, _)) => {
        keys.any((_, accepted) => accepted.has(interpreting_model.key(beginning)))
      })

      part = longest.map(((_, rest)) => rest) else interpreting_model.without_ends(text)
      expect answer == :failed(:not_understood(part))
      if longest is none { :whole } else { :part }
    }
  }
}

fn compare_drawn_table(seed: u64, has_marks: Bool) -> List<Kind> {
  var rng = random.new(seed)
  table = Recipe { base: :bounded, has_also_lines: true, has_gaps: true, has_marks }.table(edit rng)
  rules = spellout.parse(table.source)
  variant = drawing.any_variant(edit rng)
  numbers = List.filled_by(highest_bounded + 1, n => n) + [-1, -2, -3, -4, -5]
  var spellings = Map<Int, Text>()
  for number in numbers {
    match table.spell("a", variant, number) {
      :spelled(found) => spellings[number] = found.text
      :failed(:too_many_steps(_)) => return [:not_compared]
      :failed(_) => {}
    }
  }

  var kinds = List<Kind>()
  for number in rng.sample(numbers, 12) {
    var rows_left = 12
    text =
      any_text(table, Request { set: "a", variant, number }, edit rng, edit rows_left) else continue
    kinds.push(compare(table, rules, variant, spellings, retyped(text, edit rng)))
  }

  kinds
}

test "interpreting gives the model's number, or its problem" (seed: u64) {
  set_time_limit(120s)
  _ = compare_drawn_table(seed, has_marks: each(false, true))
}

// The test above would pass if every search gave up, or if every table got the blame.
test "interpreting drawn texts gives every kind of answer, and nearly all are compared" {
  set_time_limit(120s)
  has_marks = each(false, true)
  kinds =
    List.filled_by(150, seed => u64(seed)).flat_map(seed => compare_drawn_table(seed, has_marks))
  for kind in Kind.all {
    count = kinds.count(each => each == kind)
    expect if kind is :not_compared { count * 50 < kinds.size } else { count >= 10 }
  }
}

test "interpreting agrees with the model where loops of also lines cross" (seed: u64) {
  var rng = random.new(seed)
  table = Recipe { base: :knotted, has_marks: each(false, true) }.table(edit rng)
  rules = spellout.parse(table.source)
  spellings = Map.of([0, 1, 2], number => {
    :spelled(found) = table.spell("a", "plain", number) else panic("{number} has an exception")
    (number, found.text)
  })

  for _ in 0..20 {
    var rows_left = 6
    request = Request { set: "a", variant: "plain", number: rng.below(3) }
    text = any_text(table, request, edit rng, edit rows_left) else continue
    expect compare(table, rules, "plain", spellings, text) != :not_compared
  }
}

// The model can't try every number here, but the one that a text was made from mustn't be missed.
// Returns how many texts were made, and how many of their searches finished.
fn interpret_large_numbers(seed: u64, has_marks: Bool) -> (Int, Int) {
  var rng = random.new(seed), made = 0, finished = 0
  table = Recipe { base: :large, has_also_lines: true, has_gaps: true, has_marks }.table(edit rng)
  rules = spellout.parse(table.source)
  edges = drawing.edges(table.rows.filter(row => row.set == "a"))
  for number in rng.sample(edges, 8) + List.filled_by(4, _ => drawing.any_number(edit rng)) {
    request = Request { set: "a", variant: drawing.any_variant(edit rng), number }
    if table.spell("a", request.variant, number) is :failed(_) { continue }
    var rows_left = 8
    text = (any_text(table, request, edit rng, edit rows_left) else continue).replace("x", "X")
    keys = interpreting_model.accepted_keys(table, request, text) catch GaveUp(_) { continue }
    if not keys.has(interpreting_model.key(text)) { continue }

    made += 1
    match interpret(rules, request.variant, text) {
      :gave(found) => {
        expect found.number == number or found.spelling == text
        expect_fits(table, request.variant, text, found)
      }
      :failed(:too_many_steps(_)) => continue
      :failed(problem) => expect problem is :ambiguous(_, _)
    }

    finished += 1
  }

  (made, finished)
}

test "interpreting doesn't miss a number of any size, or pass it over for another" (seed: u64) {
  set_time_limit(120s)
  _ = interpret_large_numbers(seed, has_marks: each(false, true))
}

// The test above would pass if every search gave up.
test "interpreting finishes on at least nine in ten texts from large tables" {
  set_time_limit(120s)
  has_marks = each(false, true)
  counts = List.filled_by(60, seed => interpret_large_numbers(u64(seed), has_marks))
  made = counts.sum(((made, _)) => made)
  expect made >= 200 and counts.sum(((_, finished)) => finished) * 10 >= made * 9
}
