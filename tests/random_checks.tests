// Compares the problems that the check lists with the model, on random tables that have missing
// rows, refusals and missing names. Those that reading blames are held to the same test.

import graph
import random
import spellout { Loop, Missing, Problem }
import ./helpers/drawing { Recipe }
import ./helpers/outcomes { by_package }
import ./helpers/spelling_model { Form, Request, Row, Table, Wording }
import ./helpers/writing

table Scale       | recipe: Recipe {
  small           | Recipe { base: :small }
  large           | Recipe { base: :large }
  tangled         | Recipe { base: :tangled }
  small_with_also | Recipe { base: :small, has_also_lines: true }
  large_with_also | Recipe { base: :large, has_also_lines: true }
}

fn draw(seed: u64, scale: Scale) -> Table {
  var rng = random.new(seed)
  scale.recipe.table(edit rng)
}

fn missing_names(table: Table) -> Set<Problem> {
  var found = Set<Problem>()
  forms = table.rows.flat_map(row => row.forms)
  own = forms.filter_map(form => form.wording.map(wording => (wording, form.line)))
  others = forms.flat_map(form => form.also.map(also => (also.wording, also.line)))
  for (wording, line) in own + others {
    words = wording.before + wording.if_remainder + wording.otherwise + wording.after
    for to in spelling_model.targets(words) {
      if to.set == "absent" { found.add(:missing_set(Missing { name: "absent", line })) }
      if to.variant == "unknown" {
        found.add(:missing_variant(Missing { name: "unknown", line }))
      }
    }
  }

  found
}

fn place_in_report(problem: Problem) -> (Bool, Int) {
  match problem {
    :missing_set(missing) | :missing_variant(missing) => (false, missing.line else panic("no line"))
    :circular(found) => (true, found.links[0].line)
    else => panic("unexpected: {problem}")
  }
}

test "the check lists each missing name once, by line, and then the loops" (
  seed: u64,
  scale: Scale,
) {
  table = draw(seed, scale)
  problems = spellout.parse(table.source).check()
  expect Set.of(problems.filter(problem => problem is not :circular(_))) == missing_names(table)
  expect Set.of(problems).size == problems.size
  expect problems.map(place_in_report).is_sorted()
}

test "a check with few steps is complete, or says that it isn't" (
  seed: u64,
  scale: Scale,
  max_steps: u8,
) {
  rules = spellout.parse(draw(seed, scale).source)
  all = rules.check()
  var found = rules.check(max_steps)
  if found != all {
    expect found.pop() == :too_many_steps(max_steps) and Set.of(all).has_all(Set.of(found))
  }
}

// What each request hands on. Unlike the check, this doesn't assume that a loop keeps its number.
type Handoffs = Map<Request, List<Request>>

// Follows these numbers from every set and variant, through all of their handoffs.
fn follow(table: Table, numbers: [Int]) -> Handoffs {
  var handoffs = Handoffs(), left = List<Request>()
  for set in drawing.sets {
    for variant in drawing.variants {
      left.extend(numbers.map(number => Request { set, variant, number }))
    }
  }

  while left.pop() is some(request) {
    if handoffs.has(request) { continue }
    handoffs[request] = table.choices(request).flat_map(row => row.handed_on(request))
    left.extend(handoffs[request])
  }

  handoffs
}

// Returns each group of requests that all lead to each other, and so are on loops. Also lines can
// make a request lead to thousands, which is too many to follow from each.
fn knots(handoffs: Handoffs) -> List<List<Request>> {
  edges = handoffs.keys().flat_map(from => handoffs[from].map(to => (from, to)))
  graph.strongly_connected_components(handoffs.keys(), edges)
    .filter(knot => knot.size > 1 or handoffs[knot[0]].has(knot[0]))
}

fn expect_real(table: Table, handoffs: Handoffs, found: Loop) {
  requests =
    found.links.map(link => Request { set: link.set, variant: link.variant, number: found.number })
  for at, request in requests {
    expect handoffs.has(request)
    expect table.choices(request).any(row => {
      row.forms[0].line == found.links[at].line
        and row.handed_on(request).has(requests[(at + 1) % requests.size])
    })
  }

  expect Set.of(requests).size == requests.size
  expect found == spelling_model.named_loop(found.number, found.links)
}

fn expect_loops_listed(table: Table) {
  loops = spellout.parse(table.source).check().filter_map(problem => {
    if problem is :circular(found) { some(found) } else { none }
  })

  small_numbers = List.filled_by(drawing.highest_start + 14, at => at - 8)
  handoffs = follow(table, small_numbers + drawing.edges(table.rows))
  for found in loops { expect_real(table, handoffs, found) }
  expect Set.of(loops.map(found => found.links.map(link => link.line).sorted())).size == loops.size

  for knot in knots(handoffs) {
    lines = knot.flat_map(other => table.choices(other).map(row => row.forms[0].line))
    expect loops.any(found => {
      knot.all(request => found.number <= request.number)
        and found.links.all(link => lines.has(link.line))
    })
  }
}

test "each loop that the check lists is real, and each knot of loops has one" (
  seed: u64,
  scale: Scale,
) {
  set_time_limit(120s)
  expect_loops_listed(draw(seed, scale))
}

test "the check lists a loop for each part of a knot that comes apart at a divisor" {
  expect_loops_listed(draw(562943717201907883, :small))
}

test "the check lists a loop for each knot, where also lines lead to a hundred thousand requests" {
  set_time_limit(120s)
  expect_loops_listed(draw(1123875841236506589, :small_with_also))
}

test "the check lists a loop for each knot in a hundred tangled tables" {
  set_time_limit(120s)
  for seed in 0..100 { expect_loops_listed(draw(u64(seed), :tangled)) }
}

// Spelling stops at its first failure, which could hide a loop. This gives each set a row at 0,
// replaces each <none> and adds the missing names, so that a loop is the only way to fail.
fn failing_only_by_loops(take rows: List<Row>) -> List<Row> {
  filler = Wording { before: [:text("z")] }
  for edit row in rows {
    for edit form in row.forms {
      if form.wording is none { form.wording = filler }
    }
  }

  for set in drawing.sets + ["absent"] {
    if not rows.any(row => row.set == set and row.heading == :starts_at(0)) {
      rows.push(Row {
        set,
        heading: :starts_at(0),
        forms: [Form { wording: filler }, Form { variants: ["unknown"], wording: filler }],
      })
    }
  }

  rows
}

test "the check reports a loop exactly when some number runs into one" (seed: u64) {
  var rng = random.new(seed)
  rows = failing_only_by_loops(Recipe { base: :small }.rows(edit rng))
  rules = spellout.parse(writing.write(rows, edit rng).source)
  problems = rules.check()
  var has_loop = false
  for set in drawing.sets {
    for variant in drawing.variants {
      for number in 0..=drawing.highest_start + 5 {
        if by_package(rules, set, variant, number) is :failed(:circular(_)) { has_loop = true }
      }
    }
  }

  expect problems.is_empty() == not has_loop
  for problem in problems {
    :circular(found) = problem else panic("unexpected: {problem}")
    for link in found.links {
      expect rules.spell(link.set, Int(found.number), link.variant) fails :circular(_)
    }
  }
}

test "the check reports a missing set exactly when one is named" (seed: u64) {
  source = draw(seed, :small).source
  lines = spellout.parse(source).check().filter_map(problem => {
    if problem is :missing_set(missing) { missing.line } else { none }
  })

  for at, line in source.lines() { expect lines.has(at + 1) == line.contains("absent") }
}

test "a loop or a missing name that reading blames is real" (seed: u64, scale: Scale) {
  table = draw(seed, scale)
  rules = spellout.parse(table.source)
  for set in drawing.sets {
    for variant in drawing.variants {
      // No drawn wording has a question mark.
      number = rules.read(set, "x?", variant) catch problem {
        match problem {
          :circular(found) => {
            asked = if found.number == 1 << 63 { Int.min_value() } else { Int(found.number) }
            expect_real(table, follow(table, [asked]), found)
          }
          :missing_set(_) | :missing_variant(_) => expect missing_names(table).has(problem)
          else => expect problem == :unreadable
        }

        continue
      }

      panic("read {number}")
    }
  }
}
