// Tables that are small, but would be costly if their sizes were multiplied together.

import spellout
import tasks
import ./helpers/modest_limits { interpret_modestly, modest }
import ./helpers/tables { chain, lines }

fn report(source: Str) -> List<Text> {
  tasks.isolated(limits: modest, () => spellout.parse(source).check().map(found => Text("{found}")))
}

test "sets that can't loop aren't tried in every variant" {
  expect report(lines(3000, n => "set s{n}\n0: x\n@v{n}: y")).is_empty()
}

type Stretch = Int where 1 <= it <= 2000
data Shape { sets: Stretch, rows: Stretch, variants: Stretch, handoffs: Stretch }

fn each_shape() -> Shape {
  Shape {
    sets: each(1, 2000),
    rows: each(1, 2000),
    variants: each(1, 2000),
    handoffs: each(1, 2000),
  }
}

// A chain of sets, whose last has this wording. The table's size is the sum of the shape's numbers.
fn shaped(shape: Shape, last_wording: Str) -> Text {
  names = List.filled_by(shape.variants, n => "@v{n}").join(" ")
  "set first\nnegative: x\n{names}: {"<n s0>".repeat(shape.handoffs)}\n"
    + lines(shape.rows, n => "{n}: <n s0>")
    + chain(shape.sets + 1, "0: {last_wording}", link: "negative: -<n>\n0: <n NEXT>")
    + lines(shape.variants, n => "@v{n}: {last_wording}")
}

test "a table whose sets never hand back is cheap to check, whatever its shape" {
  expect report(shaped(each_shape(), "x")).is_empty()
}

test "a small table with a huge number of long loops doesn't fill the memory" {
  problems = report(shaped(Shape { sets: 300, rows: 300, variants: 300, handoffs: 1 }, "<n first>"))
  expect problems[0].starts_with("circular rules for 0: first")
}

test "checking a ring ends soon and finds fault with it, whatever its shape" {
  expect not report(shaped(each_shape(), "<n first>")).is_empty()
}

test "a large table that hands on to itself is checked in full by default" {
  names = List.filled_by(20, n => "@v{n}").join(" ")
  exceptions = lines(100_000, n => "={2 * n}: w{n}")
  expect report("set a\n0: <n @v0>s\n{names}: x\n{exceptions}").is_empty()
}

fn read_modestly(source: Str, text: Str) -> Text {
  tasks.isolated(limits: modest, () => {
    rules = spellout.parse(source)
    Text("{rules.read("first", text, max_steps: 3_000_000)}") catch problem { "{problem}" }
  })
}

// Each of this table's 3,000 rows tries the set named last at each of 100 places in a run of x.
fn tried_often(last_rows: Str) -> Text {
  "set first\n"
    + lines(3000, n => "{100 * n + 100}/100: <r run><n last>")
    + "set run\n"
    + lines(100, n => "{n}: {"x".repeat(n)}")
    + "set y\n0: y\nset last\n{last_rows}"
}

test "reading gives up on a long wording at its first piece that doesn't match" {
  expect read_modestly(tried_often("0: {"<n y>".repeat(20_000)}"), "x".repeat(100))
    == "no number is spelled that way"
}

// What a step of reading may have to go through.
type Bulk = many_pieces | long_literal | long_capitalized | long_loop

test "no part of a table makes reading's steps slow by being large" {
  set_time_limit(120s)
  (source, text, answer) = match each(Bulk.all) {
    :many_pieces => (
      tried_often("0/2: y{"<n y>".repeat(20_000)}"),
      "x".repeat(100),
      "no number is spelled that way",
    )
    :long_literal => {
      (tried_often("0: {"x".repeat(4_000_000)}y"), "x".repeat(5_000_000), "this takes more than")
    }
    :long_capitalized => (
      tried_often("0: <n long ^>\nset long\n0: y{"x".repeat(4_000_000)}"),
      "x".repeat(100),
      "no number is spelled that way",
    )
    :long_loop => {
      ring = chain(901, "0: <q run><q run><n s0>")
        + "set run\n"
        + lines(700, n => "{n}: {"x".repeat(n)}")
      ("set first\n0: <n s0>\n{ring}", "x".repeat(700), "circular rules for 0: s0")
    }
  }

  expect read_modestly(source, text).starts_with(answer)
}

test "marks don't multiply the ways to search for the numbers that have a spelling" {
  source = "set s0\n0: {"<n t ^>".repeat(40)}\nalso: x\nset t\n=5:\n=6: y"
  expect interpret_modestly(source, "x") == "that could be 5 or 6"
}

test "ways that part and meet again aren't each followed, even if they lead into a loop" {
  next = List.filled_by(100, n => "0: <n s{n + 1}>\nalso: <n t{n + 1}>")
  ladder = lines(100, n => "set s{n}\n{next[n]}\nset t{n}\n{next[n]}")
  back = each("", "also: <n s0>")
  expect interpret_modestly("{ladder}set s100\n=5: x\nset t100\n=5: y\n{back}", "Y") == "5"
}

// Each set has an also line for each other set.
fn knot(sets: Size) -> Text {
  lines(sets, n => "set s{n}\n=5: x{n}\n" + lines(sets, other => "also: <n s{other}>"))
}

test "a small knot of also lines is searched in full" {
  expect interpret_modestly(knot(10), "X9") == "5"
}

test "interpreting gives up in good time on what would be too costly" {
  set_time_limit(120s)
  (source, text) = each(
    (knot(30), "X9"),
    ("set s0\n0: x\n2/2: <q>{"-".repeat(4_000_000)}<q>", "X--".repeat(100)),
    ("set s0\n=4611686018427387904: z\nalso: <n a>\nset a\n0:\n2/2: <q><q>", ""),
  )

  expect interpret_modestly(source, text).starts_with("this takes more than")
}

test "also lines aren't copied for each variant that their line names" {
  names = List.filled_by(5000, n => "@v{n}").join(" ")
  source = "set s0\n=1: x\nalso: z\n{names}: y\n" + lines(5000, n => "also: w{n}")
  expect report(source).is_empty() and interpret_modestly(source, "z") == "1"
}
