// Spells a number by following handoffs from one row to the next.

import ./capitals
import ./derivation { Derivation, Part }
import ./failing { Request }
import ./meaning
import ./problem { Budget, Link, Loop, Problem, Unspelled }
import ./rule_set { Number, Table }

// A row that's waiting for one of its handoffs to be spelled.
pub data Waiting { number: Number, link: Link }

pub fn spell(table: Table, set: Str, variant: Str, number: Number, max_steps: Int) -> Derivation
    fails Problem {
  claim if succeeds { meaning.spells(result, table, set, variant, number) }
  claim if fails failure {
    failure == :too_many_steps(max_steps)
      or failing.runs_into(table, Request { set, variant, number }, failure)
  }

  claim if succeeds { meaning.steps(result) <= max_steps }
  claim if fails :too_many_steps(_) {
    every found: Derivation {
      if meaning.spells(found, table, set, variant, number) { meaning.steps(found) > max_steps }
    }
  }

  var waiting = List<Waiting>(), budget = Budget.new(max_steps)
  asked: ProofOnly<Request> = proof_only(Request { set, variant, number })
  derive(table, set, variant, number, false, edit waiting, edit budget, asked)
}

// Spells a number as one part of a larger job, whose steps it adds to.
pub fn spell_within(
  table: Table,
  set: Str,
  variant: Str,
  number: Number,
  edit budget: Budget,
) -> Derivation fails Problem {
  claim if succeeds { meaning.spells(result, table, set, variant, number) }

  var waiting = List<Waiting>()
  asked: ProofOnly<Request> = proof_only(Request { set, variant, number })
  derive(table, set, variant, number, false, edit waiting, edit budget, asked)
}

// `wants_capital` says that the text begins that of a handoff with a ^.
fn derive(
  table: Table,
  set: Str,
  variant: Str,
  number: Number,
  wants_capital: Bool,
  edit waiting: List<Waiting>,
  edit budget: Budget,
  asked: ProofOnly<Request>,
) -> Derivation fails Problem {
  spec here = Request { set, variant, number }
  proved require failing.leads(table, asked, waiting, here) and failing.has_no_repeats(waiting)
  decreases problem.max_nesting - waiting.size
  claim if succeeds { waiting == old waiting }
  claim if succeeds {
    meaning.derives(result, table, set, variant, number, wants_capital)
  }

  claim budget.limit == old budget.limit
  claim if fails failure {
    failure == :too_many_steps(budget.limit) or failing.runs_into(table, asked, failure)
  }

  claim if succeeds {
    budget.used == old budget.used + meaning.steps(result) and budget.used <= budget.limit
  }

  claim if fails :too_many_steps(_) {
    every found: Derivation {
      if meaning.derives(found, table, set, variant, number, wants_capital) {
        old budget.used + meaning.steps(found) > budget.limit
      }
    }
  }

  if problem.missing_name(table, set, variant, waiting.last()?.link.line) is some(missing) {
    prove failing.stops(table, waiting, here, missing)
    fail missing
  }

  if find_loop(table, waiting, set, variant, number, asked) is some(found) { fail :circular(found) }
  if waiting.size >= problem.max_nesting {
    prove failing.stops(table, waiting, here, :too_deep)
    fail :too_deep
  }

  budget.spend()

  row = table.sets[set].row_for(number) else {
    prove failing.stops(table, waiting, here, :no_spelling(Unspelled { set, variant, number }))
    fail Problem.no_spelling(Unspelled { set, variant, number })
  }

  form = row.form(variant)
  pieces = form.template.pieces(row.has_remainder(number)) else {
    prove failing.stops(table, waiting, here, :no_spelling(Unspelled { set, variant, number }))
    fail Problem.no_spelling(Unspelled { set, variant, number })
  }

  waiting.push(Waiting { number, link: Link { set, variant, line: form.line } })
  spec path = waiting
  var text = "", parts = List<Part>()
  for done, piece in pieces {
    invariant waiting == path and budget.limit == old budget.limit
    invariant parts.size == done and text.bytes == meaning.joined(parts)
    invariant every at, part in parts {
      meaning.fills(
        part,
        table,
        pieces[at],
        row,
        variant,
        number,
        meaning.is_due(wants_capital, parts, at),
      )
    }

    invariant budget.used == old budget.used + 1 + meaning.steps_of_all(parts)
      and budget.used <= budget.limit

    proof meaning.take_at_least(table, set, variant, number, wants_capital, row, pieces, parts)
    is_capital_due = wants_capital and text.is_empty()
    part: Part = match piece {
      :literal(words) => :literal(if is_capital_due { capitals.capitalized(words) } else { words })
      :handoff(to) => {
        handed = row.operand(to.operand, number)
        inner = derive(
          table,
          to.set,
          to.variant_from(variant),
          handed,
          is_capital_due or to.is_marked,
          edit waiting,
          edit budget,
          asked,
        )
        :handoff(to.operand, inner)
      }
    }

    proof meaning.take_at_least(
      table,
      set,
      variant,
      number,
      wants_capital,
      row,
      pieces,
      parts + [part],
    )
    budget.spend(part.text().size / problem.bytes_per_step)
    text.add(part.text())
    parts.push(part)
  }

  _ = waiting.pop()
  Derivation {
    text,
    number,
    set,
    variant,
    heading: row.heading,
    divisor: row.divisor,
    line: form.line,
    parts,
  }
}

// A set may hand back to itself a smaller number, or the same one in another variant.
fn find_loop(
  table: Table,
  waiting: [Waiting],
  set: Str,
  variant: Str,
  number: Number,
  asked: ProofOnly<Request>,
) -> Loop? {
  spec here = Request { set, variant, number }
  proved require failing.leads(table, asked, waiting, here) and failing.has_no_repeats(waiting)
  claim if result is some(found) {
    failing.stops(table, waiting, here, :circular(found))
  } else {
    failing.is_new(waiting, here)
  }

  first = try waiting.find_where(row => {
    row.number == number and row.link.set == set and row.link.variant == variant
  })

  links = waiting[first..].map(row => row.link)
  proof failing.closes_a_loop(table, asked, waiting, here, first, links)
  Loop.new(number, links)
}
