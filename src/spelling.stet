// Spells a number by following handoffs from one row to the next.

import ./derivation { Derivation, Part }
import ./draft { Draft }
import ./failing
import ./meaning
import ./problem { Budget, Link, Loop, Problem, Unspelled }
import ./request { Request }
import ./rule_set { Table }

// A request that's waiting for one of its handoffs to be spelled. Its wording is on `line`.
pub data Asker { request: Request, line: Int }

pub fn Asker.link(self) -> Link {
  Link { set: @request.set, variant: @request.variant, line: @line }
}

pub fn spell(table: Table, asked: Request, max_steps: Int) -> Derivation fails Problem {
  claim if succeeds { meaning.spells(result, table, asked) }
  claim if fails failure {
    failure == :too_many_steps(max_steps) or failing.runs_into(table, asked, failure)
  }

  claim if succeeds { meaning.steps(result) <= max_steps }
  claim if fails :too_many_steps(_) {
    every found: Derivation {
      if meaning.spells(found, table, asked) { meaning.steps(found) > max_steps }
    }
  }

  var budget = Budget.new(max_steps)
  spell_within(table, asked, edit budget)
}

// Spells a number as one part of a larger job, whose steps it adds to.
pub fn spell_within(table: Table, asked: Request, edit budget: Budget) -> Derivation fails Problem {
  claim if succeeds { meaning.spells(result, table, asked) }

  var above = List<Asker>()
  derive(table, asked, false, edit above, edit budget, proof_only(asked))
}

// `wants_capital` says that the text begins that of a handoff with a ^. `above` has the requests
// that are waiting for this one.
fn derive(
  table: Table,
  here: Request,
  wants_capital: Bool,
  edit above: List<Asker>,
  edit budget: Budget,
  asked: ProofOnly<Request>,
) -> Derivation fails Problem {
  from table, here
  proved require failing.leads(table, asked, above, here) and failing.has_no_repeats(above)
  decreases problem.max_nesting - above.size
  claim if succeeds { above == old above }
  claim if succeeds { meaning.derives(result, table, here, wants_capital) }

  claim budget.limit == old budget.limit
  claim if fails failure {
    failure == :too_many_steps(budget.limit) or failing.runs_into(table, asked, failure)
  }

  claim if succeeds {
    budget.used == old budget.used + meaning.steps(result) and budget.used <= budget.limit
  }

  claim if fails :too_many_steps(_) {
    every found: Derivation {
      if meaning.derives(found, table, here, wants_capital) {
        old budget.used + meaning.steps(found) > budget.limit
      }
    }
  }

  if problem.missing_name(table, here.set, here.variant, above.last()?.line) is some(missing) {
    prove failing.stops(table, above, here, missing)
    fail missing
  }

  if find_loop(table, above, here, asked) is some(found) { fail :circular(found) }
  if above.size >= problem.max_nesting {
    prove failing.stops(table, above, here, :too_deep)
    fail :too_deep
  }

  budget.spend()

  row = table.sets[here.set].row_for(here.number) else {
    prove failing.stops(table, above, here, no_spelling(here))
    fail no_spelling(here)
  }

  form = row.form(here.variant)
  pieces = form.template.pieces(row.has_remainder(here.number)) else {
    prove failing.stops(table, above, here, no_spelling(here))
    fail no_spelling(here)
  }

  above.push(Asker { request: here, line: form.line })
  spec path = above
  var draft = Draft.new(wants_capital, pieces.size)
  for done, piece in pieces {
    invariant above == path and budget.limit == old budget.limit
    invariant draft.parts.size == done and draft.wants_capital == wants_capital
    invariant every at, part in draft.parts {
      meaning.fills(
        part,
        table,
        pieces[at],
        row,
        here,
        meaning.is_due(wants_capital, draft.parts, at),
      )
    }

    invariant budget.used == old budget.used + 1 + meaning.steps_of_all(draft.parts)
      and budget.used <= budget.limit

    proof meaning.take_at_least(table, here, wants_capital, row, pieces, draft.parts)
    part: Part = match piece {
      :literal(words) => draft.literal(words)
      :handoff(to) => {
        handed = here.handed_on(row, to)
        inner = derive(table, handed, draft.wants_capital_from(to), edit above, edit budget, asked)
        :handoff(to.operand, inner)
      }
    }

    proof meaning.take_at_least(table, here, wants_capital, row, pieces, draft.parts + [part])
    draft.add(part, edit budget)
  }

  _ = above.pop()
  draft.finish(here, row, form.line)
}

fn no_spelling(here: Request) -> Problem {
  :no_spelling(Unspelled { set: here.set, variant: here.variant, number: here.number })
}

// A set may hand back to itself a smaller number, or the same one in another variant.
fn find_loop(table: Table, above: [Asker], here: Request, asked: ProofOnly<Request>) -> Loop? {
  proved require failing.leads(table, asked, above, here) and failing.has_no_repeats(above)
  claim if result is some(found) {
    failing.stops(table, above, here, :circular(found))
  } else {
    failing.is_new(above, here)
  }

  // A handoff never makes a number grow, so only the last few askers can have this one.
  proof failing.keeps_its_last_number(table, asked, above, here)
  start = above.partition_point(asker => asker.request.number != here.number)
  first = start + try above[start..].find_where(asker => asker.request == here)
  links = above[first..].map(asker => asker.link())
  proof failing.closes_a_loop(table, asked, above, here, first, links)
  Loop.new(here.number, links)
}
