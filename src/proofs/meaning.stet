part of meaning

// A number has only one spelling, and it takes only one number of steps. Whether that's empty
// doesn't depend on a capital.
proof fn is_unique(
  one: Derivation,
  other: Derivation,
  table: Table,
  has_capital: Bool,
  other_has_capital: Bool,
) {
  require derives(one, table, request_for(one), has_capital)
  require derives(other, table, request_for(one), other_has_capital)
  claim one.text.is_empty() == other.text.is_empty()
  claim if has_capital == other_has_capital {
    one.text == other.text and steps(one) == steps(other)
  }

  spec pieces = pieces_of(one, table)
  prove every at in 0..one.parts.size {
    agree(
      one.parts[at],
      other.parts[at],
      is_due(has_capital, one.parts, at) == is_due(other_has_capital, other.parts, at),
    )
  } by {
    if one.parts[at] is :handoff(_, inner)
        and other.parts[at] is :handoff(_, other_inner)
        and pieces[at] is :handoff(to) {
      is_unique(
        inner,
        other_inner,
        table,
        is_due(has_capital, one.parts, at) or to.is_marked,
        is_due(other_has_capital, other.parts, at) or to.is_marked,
      )
    }
  }

  if has_capital == other_has_capital {
    prove every at in 0..one.parts.size {
      is_due(has_capital, one.parts, at) == is_due(has_capital, other.parts, at)
    }

    add_up_alike(one.parts, other.parts)
  }
}

spec fn pieces_of(found: Derivation, table: Table) -> [Piece] {
  rule_set = table.sets.get(found.set) else return []
  row = rule_set.row_for(found.number) else return []
  :wording(with_remainder, without) =
    (row.variants.get(found.variant) else row.plain).template else return []
  if handed(row, :remainder, found.number) != 0 { with_remainder } else { without }
}

// What two parts for the same piece have in common.
spec fn agree(one: Part, other: Part, has_same_capital: Bool) -> Bool {
  one.text().is_empty() == other.text().is_empty()
    and if has_same_capital {
      one.text() == other.text() and steps_of(one) == steps_of(other)
    }
}

proof fn add_up_alike(one: [Part], other: [Part]) {
  require one.size == other.size
  require every at in 0..one.size {
    one[at].text() == other[at].text() and steps_of(one[at]) == steps_of(other[at])
  }

  decreases one.size
  claim joined(one) == joined(other) and steps_of_all(one) == steps_of_all(other)

  if one.size > 0 { add_up_alike(one[..one.size - 1], other[..other.size - 1]) }
}

// Any spelling takes the steps of the parts that are done, and of its own next part.
pub proof fn take_at_least(
  table: Table,
  request: Request,
  has_capital: Bool,
  row: Row,
  pieces: [Piece],
  done: [Part],
) {
  require done.size <= pieces.size
  require every at, part in done {
    fills(part, table, pieces[at], row, request, is_due(has_capital, done, at))
  }

  require every found: Derivation {
    if derives(found, table, request, has_capital) {
      found.parts.size == pieces.size and every at, part in found.parts {
        fills(part, table, pieces[at], row, request, is_due(has_capital, found.parts, at))
      }
    }
  }

  claim every found: Derivation {
    if derives(found, table, request, has_capital) {
      steps(found) >= 1 + steps_of_all(done)
        and if done.size < pieces.size {
          fills(
            found.parts[done.size],
            table,
            pieces[done.size],
            row,
            request,
            is_due(has_capital, done, done.size),
          ) and steps(found) >= 1 + steps_of_all(done) + steps_of(found.parts[done.size])
        }
    }
  } by {
    prove every at, part in done {
      agree(
        part,
        found.parts[at],
        is_due(has_capital, done, at) == is_due(has_capital, found.parts, at),
      )
    } by {
      if part is :handoff(_, inner)
          and found.parts[at] is :handoff(_, other)
          and pieces[at] is :handoff(to) {
        is_unique(
          inner,
          other,
          table,
          is_due(has_capital, done, at) or to.is_marked,
          is_due(has_capital, found.parts, at) or to.is_marked,
        )
      }
    }

    prove every at in 0..=done.size {
      is_due(has_capital, done, at) == is_due(has_capital, found.parts, at)
    }

    prove steps_of_all(done) == steps_of_all(found.parts[..done.size])
  }
}

pub spec fn steps_of_all(parts: [Part]) -> Int { parts.sum(part => steps_of(part)) }
