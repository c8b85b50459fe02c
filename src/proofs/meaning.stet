part of meaning

// A number has only one spelling, and it takes only one number of steps.
proof fn is_unique(
  one: Derivation,
  other: Derivation,
  table: Table,
  set: Str,
  variant: Str,
  number: Int,
) {
  require spells(one, table, set, variant, number), spells(other, table, set, variant, number)
  claim one.text == other.text and steps(one) == steps(other)

  prove every at in 0..one.parts.size {
    one.parts[at].text() == other.parts[at].text()
      and steps_of(one.parts[at]) == steps_of(other.parts[at])
  } by {
    if one.parts[at] is :handoff(_, inner) and other.parts[at] is :handoff(_, other_inner) {
      is_unique(inner, other_inner, table, inner.set, inner.variant, inner.number)
    }
  }

  add_up_alike(one.parts, other.parts)
}

proof fn add_up_alike(one: [Part], other: [Part]) {
  require one.size == other.size
  require every at in 0..one.size {
    one[at].text() == other[at].text() and steps_of(one[at]) == steps_of(other[at])
  }

  decreases one.size
  claim joined(one) == joined(other) and steps_of_all(one) == steps_of_all(other)

  if one.size > 0 { add_up_alike(one[..one.size - 1], other[..other.size - 1]) }
}

// Any spelling takes the steps of the parts that are done, and of its own next part.
pub proof fn take_at_least(
  table: Table,
  set: Str,
  variant: Str,
  number: Int,
  row: Row,
  pieces: [Piece],
  done: [Part],
) {
  require done.size <= pieces.size
  require every at, part in done { fills(part, table, pieces[at], row, variant, number) }
  require every found: Derivation {
    if spells(found, table, set, variant, number) {
      found.parts.size == pieces.size
        and every at, part in found.parts { fills(part, table, pieces[at], row, variant, number) }
    }
  }

  claim every found: Derivation {
    if spells(found, table, set, variant, number) {
      steps(found) >= 1 + steps_of_all(done)
        and if done.size < pieces.size {
          fills(found.parts[done.size], table, pieces[done.size], row, variant, number)
            and steps(found) >= 1 + steps_of_all(done) + steps_of(found.parts[done.size])
        }
    }
  } by {
    prove every at, part in done { steps_of(part) == steps_of(found.parts[at]) } by {
      if part is :handoff(_, inner) and found.parts[at] is :handoff(_, other) {
        is_unique(inner, other, table, inner.set, inner.variant, inner.number)
      }
    }

    prove steps_of_all(done) == steps_of_all(found.parts[..done.size])
  }
}

pub spec fn steps_of_all(parts: [Part]) -> Int { parts.sum(part => steps_of(part)) }
