// Spells a number by following handoffs from one row to the next.

import ./derivation { Derivation, Part }
import ./problem { Budget, Link, Loop, Missing, Problem, Unspelled }
import ./rule_set { Number, Table }

// A row that's waiting for one of its handoffs to be spelled.
data Waiting { number: Number, link: Link }

pub fn spell(table: Table, set: Str, number: Number, max_steps: Int) -> Derivation fails Problem {
  var waiting = List<Waiting>(), budget = Budget.new(max_steps)
  derive(table, set, number, edit waiting, edit budget) catch TooDeep(_) { fail Problem.too_deep }
}

fn derive(
  table: Table,
  set: Str,
  number: Number,
  edit waiting: List<Waiting>,
  edit budget: Budget,
) -> Derivation {
  max_depth problem.max_nesting

  if find_loop(waiting, set, number) is some(found) { fail Problem.circular(found) }
  budget.spend()

  rule_set = table.sets.get(set)
    else fail Problem.missing_set(Missing { name: set, line: waiting.last()?.link.line })
  row = rule_set.row_for(number) else fail Problem.no_spelling(Unspelled { set, number })
  pieces = row.pieces_for(number) else fail Problem.no_spelling(Unspelled { set, number })

  waiting.push(Waiting { number, link: Link { set, line: row.line } })
  var text = "", parts = List<Part>()
  for piece in pieces {
    part: Part = match piece {
      :literal(words) => :literal(words)
      :handoff(to) => {
        handed = row.operand(to.operand, number)
        :handoff(to.operand, derive(table, to.set, handed, edit waiting, edit budget))
      }
    }

    text.add(part.text())
    parts.push(part)
  }

  _ = waiting.pop()
  Derivation {
    text,
    number,
    set,
    heading: row.heading,
    divisor: row.divisor,
    line: row.line,
    parts,
  }
}

// A set may hand a smaller number back to itself. It's only a loop if the same number comes back.
fn find_loop(waiting: [Waiting], set: Str, number: Number) -> Loop? {
  first = try waiting.find_where(row => row.number == number and row.link.set == set)
  Loop { number, links: waiting[first..].map(row => row.link) }
}
