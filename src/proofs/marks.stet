part of meaning

// Compares a handoff's derivation with the one that it would have without its ^. The texts are also
// the same if a mark further in has already made the capital.
pub proof fn a_mark_changes_only_the_first_character(
  marked: Derivation,
  plain: Derivation,
  table: Table,
) {
  require spells(plain, table, request_for(plain))
  require derives(marked, table, request_for(plain), has_capital: true)
  claim use_same_rows(marked, plain)
  claim marked.text.bytes == capitalized(plain.text) or marked.text == plain.text

  keeps_rows(marked, plain, table, true, false)
  spec pieces = pieces_of(marked, table)
  prove every at in 0..marked.parts.size {
    agree(marked.parts[at], plain.parts[at], not is_due(true, marked.parts, at))
      and differs_by_capital(marked.parts[at].text(), plain.parts[at].text())
  } by {
    if marked.parts[at] is :handoff(_, inner)
        and plain.parts[at] is :handoff(_, other)
        and pieces[at] is :handoff(to) {
      is_unique(inner, other, table, is_due(true, marked.parts, at) or to.is_marked, to.is_marked)
      if is_due(true, marked.parts, at) and not to.is_marked {
        a_mark_changes_only_the_first_character(inner, other, table)
      }
    }
  }

  add_up_but_for_capital(marked.parts, plain.parts)
}

spec fn differs_by_capital(marked: [u8], plain: [u8]) -> Bool {
  marked == capitalized(plain) or marked == plain
}

proof fn keeps_rows(
  one: Derivation,
  other: Derivation,
  table: Table,
  has_capital: Bool,
  other_has_capital: Bool,
) {
  require derives(one, table, request_for(one), has_capital)
  require derives(other, table, request_for(one), other_has_capital)
  claim use_same_rows(one, other)

  spec pieces = pieces_of(one, table)
  prove every at, part in one.parts {
    if part is :handoff(_, inner) {
      other.parts[at] is :handoff(_, other_inner) and use_same_rows(inner, other_inner)
    }
  } by {
    if part is :handoff(_, inner)
        and other.parts[at] is :handoff(_, other_inner)
        and pieces[at] is :handoff(to) {
      keeps_rows(
        inner,
        other_inner,
        table,
        is_due(has_capital, one.parts, at) or to.is_marked,
        is_due(other_has_capital, other.parts, at) or to.is_marked,
      )
    }
  }
}

proof fn add_up_but_for_capital(marked: [Part], plain: [Part]) {
  require marked.size == plain.size
  require every at in 0..marked.size {
    differs_by_capital(marked[at].text(), plain[at].text())
      and (is_due(true, marked, at) or marked[at].text() == plain[at].text())
  }

  decreases marked.size
  claim differs_by_capital(joined(marked), joined(plain))

  if marked.size > 0 {
    last = marked.size - 1
    add_up_but_for_capital(marked[..last], plain[..last])
    if joined(plain[..last]).size > 0 {
      capital_ignores_what_follows(joined(plain[..last]), plain[last].text())
    }
  }
}

proof fn capital_ignores_what_follows(text: [u8], more: [u8]) {
  claim capitalized(text) == text or capitalized(text + more) == capitalized(text) + more
}
