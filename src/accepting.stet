// Derives the accepted text that matching found for a number.

import ./derivation { Derivation, Part }
import ./draft { Draft }
import ./meaning
import ./number_sets { Id, NumberSets }
import ./problem { Budget, Problem }
import ./request { Request }
import ./rule_set { Table }

// `among` is the set that the number matched in. Its patterns say which wording was chosen, and
// what each handoff matched in. `above` has the requests that are waiting for this one.
//
// A thousand of these calls take most of Wasm's stack, and each further argument takes more.
pub fn derive(
  table: Table,
  here: Request,
  wants_capital: Bool,
  among: Id,
  edit sets: NumberSets,
  edit above: List<Request>,
  edit budget: Budget,
) -> Derivation fails Problem | TooDeep {
  from table, here
  max_depth problem.max_nesting
  claim if succeeds { above == old above }
  claim if succeeds {
    meaning.accepts(result, table, here, old above, wants_capital)
  }

  if above.has(here) { panic("a match doesn't go round a loop") }
  budget.spend()
  pattern =
    sets.pattern_with(among, here.number.abs(), edit budget) else panic("the number matched")
  governing =
    table.sets[here.set].row_for(here.number) else panic("a number that matched has a row")
  row = table.choice(governing, here.variant, pattern.choice)
  form = row.form(here.variant)
  pieces =
    form.template.pieces(row.has_remainder(here.number)) else panic("a refusal matches nothing")

  above.push(here)
  spec path = above
  var draft = Draft.new(wants_capital, pieces.size), handoffs = 0
  for done, piece in pieces {
    invariant above == path and draft.parts.size == done and draft.wants_capital == wants_capital
    invariant every at, part in draft.parts {
      meaning.is_accepted_part(
        part,
        table,
        pieces[at],
        row,
        here,
        path,
        meaning.is_due(wants_capital, draft.parts, at),
      )
    }

    part: Part = match piece {
      :literal(words) => draft.literal(words)
      :handoff(to) => {
        handed = here.handed_on(row, to)
        matched = pattern.conditions[handoffs].set
        handoffs += 1
        inner = derive(
          table,
          handed,
          draft.wants_capital_from(to),
          matched,
          edit sets,
          edit above,
          edit budget,
        )
        :handoff(to.operand, inner)
      }
    }

    draft.add(part, edit budget)
  }

  _ = above.pop()
  draft.finish(here, row, form.line)
}
