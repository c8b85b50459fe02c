// Spells a number by following handoffs from one row to the next.

import ./derivation { Derivation, Part }
import ./meaning
import ./problem { Budget, Link, Loop, Problem, Unspelled }
import ./rule_set { Number, Table }

// Text counts as work too, so that max_steps limits memory even if a row's wording is long.
const bytes_per_step = 100

// A row that's waiting for one of its handoffs to be spelled.
data Waiting { number: Number, link: Link }

pub fn spell(table: Table, set: Str, variant: Str, number: Number, max_steps: Int) -> Derivation
    fails Problem {
  claim if succeeds { meaning.spells(result, table, set, variant, number) }

  var waiting = List<Waiting>(), budget = Budget.new(max_steps)
  derive(table, set, variant, number, edit waiting, edit budget)
}

fn derive(
  table: Table,
  set: Str,
  variant: Str,
  number: Number,
  edit waiting: List<Waiting>,
  edit budget: Budget,
) -> Derivation {
  decreases problem.max_nesting - waiting.size
  claim if succeeds { waiting == old waiting }
  claim if succeeds { meaning.spells(result, table, set, variant, number) }

  if problem.missing_name(table, set, variant, waiting.last()?.link.line) is some(missing) {
    fail missing
  }

  if find_loop(waiting, set, variant, number) is some(found) { fail Problem.circular(found) }
  if waiting.size >= problem.max_nesting { fail Problem.too_deep }
  budget.spend()

  row = table.sets[set].row_for(number)
    else fail Problem.no_spelling(Unspelled { set, variant, number })
  form = row.form(variant)
  pieces = form.template.pieces(row.has_remainder(number))
    else fail Problem.no_spelling(Unspelled { set, variant, number })

  waiting.push(Waiting { number, link: Link { set, variant, line: form.line } })
  spec path = waiting
  var text = "", parts = List<Part>()
  for done, piece in pieces {
    invariant waiting == path
    invariant parts.size == done and text.bytes == meaning.joined(parts)
    invariant every at, part in parts {
      meaning.fills(part, table, pieces[at], row, variant, number)
    }

    part: Part = match piece {
      :literal(words) => :literal(words)
      :handoff(to) => {
        handed = row.operand(to.operand, number)
        inner = derive(table, to.set, to.variant_from(variant), handed, edit waiting, edit budget)
        :handoff(to.operand, inner)
      }
    }

    budget.spend(part.text().size / bytes_per_step)
    text.add(part.text())
    parts.push(part)
  }

  _ = waiting.pop()
  Derivation {
    text,
    number,
    set,
    variant,
    heading: row.heading,
    divisor: row.divisor,
    line: form.line,
    parts,
  }
}

// A set may hand back to itself a smaller number, or the same one in another variant.
fn find_loop(waiting: [Waiting], set: Str, variant: Str, number: Number) -> Loop? {
  first = try waiting.find_where(row => {
    row.number == number and row.link.set == set and row.link.variant == variant
  })

  Loop.new(number, waiting[first..].map(row => row.link))
}
