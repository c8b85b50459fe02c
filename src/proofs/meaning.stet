part of meaning

// A number has only one spelling, and it takes only one number of steps.
pub proof fn is_unique(
  one: Derivation,
  other: Derivation,
  table: Table,
  set: Str,
  variant: Str,
  number: Int,
) {
  require spells(one, table, set, variant, number), spells(other, table, set, variant, number)
  claim one.text == other.text and steps(one) == steps(other)

  prove every at in 0..one.parts.size {
    one.parts[at].text() == other.parts[at].text()
      and steps_of(one.parts[at]) == steps_of(other.parts[at])
  } by {
    if one.parts[at] is :handoff(_, inner) and other.parts[at] is :handoff(_, other_inner) {
      is_unique(inner, other_inner, table, inner.set, inner.variant, inner.number)
    }
  }

  add_up_alike(one.parts, other.parts)
}

proof fn add_up_alike(one: [Part], other: [Part]) {
  require one.size == other.size
  require every at in 0..one.size {
    one[at].text() == other[at].text() and steps_of(one[at]) == steps_of(other[at])
  }

  decreases one.size
  claim joined(one) == joined(other) and steps_of_all(one) == steps_of_all(other)

  if one.size > 0 { add_up_alike(one[..one.size - 1], other[..other.size - 1]) }
}

pub proof fn fill_alike(
  one: Part,
  other: Part,
  table: Table,
  piece: Piece,
  row: Row,
  variant: Str,
  number: Int,
) {
  require fills(one, table, piece, row, variant, number),
    fills(other, table, piece, row, variant, number)
  claim steps_of(one) == steps_of(other)

  if one is :handoff(_, inner) and other is :handoff(_, other_inner) {
    is_unique(inner, other_inner, table, inner.set, inner.variant, inner.number)
  }
}

pub proof fn one_more_part(found: Derivation, done: Int) {
  require 0 <= done < found.parts.size
  claim steps_of_all(found.parts[..done + 1])
    == steps_of_all(found.parts[..done]) + steps_of(found.parts[done])
  claim 1 + steps_of_all(found.parts[..done + 1]) <= steps(found)
}

pub spec fn steps_of_all(parts: [Part]) -> Int { parts.sum(part => steps_of(part)) }
