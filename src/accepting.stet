// Derives the accepted text that matching found for a number.

import ./capitals
import ./derivation { Derivation, Part }
import ./failing { Request }
import ./meaning
import ./number_sets { Id, NumberSets }
import ./problem { Budget, Problem }
import ./rule_set { Number, Table }

// `among` is the set that the number matched in. Its patterns say which wording was chosen, and
// what each handoff matched in. `above` has the requests that are waiting for this one.
pub fn derive(
  table: Table,
  set: Str,
  variant: Str,
  number: Number,
  wants_capital: Bool,
  among: Id,
  edit sets: NumberSets,
  edit above: List<Request>,
  edit budget: Budget,
) -> Derivation fails Problem | TooDeep {
  max_depth problem.max_nesting
  claim if succeeds { above == old above }
  claim if succeeds {
    meaning.accepts(result, table, Request { set, variant, number }, old above, wants_capital)
  }

  here = Request { set, variant, number }
  if above.has(here) { panic("a match doesn't go round a loop") }
  budget.spend()
  pattern = sets.pattern_with(among, number.abs(), edit budget) else panic("the number matched")
  governing = table.sets[set].row_for(number) else panic("a number that matched has a row")
  row = table.choice(governing, variant, pattern.choice)
  form = row.form(variant)
  pieces = form.template.pieces(row.has_remainder(number)) else panic("a refusal matches nothing")

  above.push(here)
  spec path = above
  var text = "", parts = List<Part>(), handoffs = 0
  for done, piece in pieces {
    invariant above == path and parts.size == done and text.bytes == meaning.joined(parts)
    invariant every at, part in parts {
      meaning.is_accepted_part(
        part,
        table,
        pieces[at],
        row,
        variant,
        number,
        path,
        meaning.is_due(wants_capital, parts, at),
      )
    }

    is_capital_due = wants_capital and text.is_empty()
    part: Part = match piece {
      :literal(words) => :literal(if is_capital_due { capitals.capitalized(words) } else { words })
      :handoff(to) => {
        handed = row.operand(to.operand, number)
        matched = pattern.conditions[handoffs].set
        handoffs += 1
        inner = derive(
          table,
          to.set,
          to.variant_from(variant),
          handed,
          is_capital_due or to.is_marked,
          matched,
          edit sets,
          edit above,
          edit budget,
        )
        :handoff(to.operand, inner)
      }
    }

    budget.spend(part.text().size / problem.bytes_per_step)
    text.add(part.text())
    parts.push(part)
  }

  _ = above.pop()
  Derivation {
    text,
    number,
    set,
    variant,
    heading: row.heading,
    divisor: row.divisor,
    line: form.line,
    parts,
  }
}
