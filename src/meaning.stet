// What it means to spell a number by a table. This is only for claims, and is never built.

part proofs/marks, proofs/meaning

import unicode
import ./derivation { Derivation, Part }
import ./request { Request }
import ./rule_set { Row, Table }
import ./template { Handoff, Operand, Piece }

pub spec fn spells(found: Derivation, table: Table, request: Request) -> Bool {
  derives(found, table, request, has_capital: false)
}

// The derivation uses the row that governs the number, in the variant's wording, and so does each
// derivation inside it. Its text is that of its parts. `has_capital` says that it begins the text
// of a handoff with a ^.
pub spec fn derives(found: Derivation, table: Table, request: Request, has_capital: Bool) -> Bool {
  Request { set, variant, number } = request
  rule_set = table.sets.get(set) else return false
  row = rule_set.row_for(found.number) else return false
  form = row.variants.get(variant) else row.plain
  :wording(with_remainder, without) = form.template else return false
  pieces = if handed(row, :remainder, number) != 0 { with_remainder } else { without }

  found.set == set
    and found.variant == variant
    and table.variants.has(variant)
    and found.number == number
    and rule_set.governs(row, found.number)
    and found.heading == row.heading
    and found.divisor == row.divisor
    and found.line == form.line
    and found.text.bytes == joined(found.parts)
    and found.parts.size == pieces.size
    and every at, part in found.parts {
      fills(part, table, pieces[at], row, request, is_due(has_capital, found.parts, at))
    }
}

// A capital goes to the first part that has any text, and to no later one.
pub spec fn is_due(has_capital: Bool, parts: [Part], at: Int) -> Bool {
  has_capital and every earlier, part in parts { earlier >= at or part.text().is_empty() }
}

// The first character in Unicode's simple title case, and all the others as they were.
pub spec fn capitalized(text: [u8]) -> [u8] {
  claim (result.size == 0) == (text.size == 0)

  if text.size == 0 or not utf8_whole(text, 0) { return text }
  utf8_of(unicode.title_char_spec(utf8_point(text, 0))) + text[utf8_width(text[0])..]
}

pub spec fn is_literal(text: Str, piece: Piece, has_capital: Bool) -> Bool {
  piece is :literal(words)
    and text.bytes == if has_capital { capitalized(words) } else { words.bytes }
}

pub spec fn fills(
  part: Part,
  table: Table,
  piece: Piece,
  row: Row,
  request: Request,
  has_capital: Bool,
) -> Bool {
  match part {
    :literal(text) => is_literal(text, piece, has_capital)
    :handoff(operand, inner) => piece is :handoff(to)
      and operand == to.operand
      and derives(inner, table, asked_by(to, row, request), has_capital or to.is_marked)
  }
}

pub spec fn is_spelling(text: Str, table: Table, request: Request) -> Bool {
  any found: Derivation { spells(found, table, request) and found.text == text }
}

// The derivation uses the row that governs the number, in the variant's wording or one of that
// wording's also lines, and so does each derivation inside it. None of them is for a request that's
// above it, which would be going round a loop.
pub spec fn accepts(
  found: Derivation,
  table: Table,
  request: Request,
  above: [Request],
  has_capital: Bool,
) -> Bool {
  rule_set = table.sets.get(request.set) else return false
  row = rule_set.row_for(request.number) else return false
  form = row.variants.get(request.variant) else row.plain

  found.set == request.set
    and found.variant == request.variant
    and found.number == request.number
    and not above.has(request)
    and rule_set.governs(row, request.number)
    and found.text.bytes == joined(found.parts)
    and (uses_wording(found, table, row, above + [request], has_capital)
      or (table.also.get(form.line) is some(others) and any other in others {
        uses_wording(found, table, other, above + [request], has_capital)
      }))
}

pub spec fn uses_wording(
  found: Derivation,
  table: Table,
  row: Row,
  above: [Request],
  has_capital: Bool,
) -> Bool {
  form = row.variants.get(found.variant) else row.plain
  :wording(with_remainder, without) = form.template else return false
  pieces = if handed(row, :remainder, found.number) != 0 { with_remainder } else { without }

  found.heading == row.heading
    and found.divisor == row.divisor
    and found.line == form.line
    and found.parts.size == pieces.size
    and every at, part in found.parts {
      is_accepted_part(
        part,
        table,
        pieces[at],
        row,
        request_for(found),
        above,
        is_due(has_capital, found.parts, at),
      )
    }
}

pub spec fn is_accepted_part(
  part: Part,
  table: Table,
  piece: Piece,
  row: Row,
  request: Request,
  above: [Request],
  has_capital: Bool,
) -> Bool {
  match part {
    :literal(text) => is_literal(text, piece, has_capital)
    :handoff(operand, inner) => piece is :handoff(to)
      and operand == to.operand
      and accepts(inner, table, asked_by(to, row, request), above, has_capital or to.is_marked)
  }
}

spec fn request_for(found: Derivation) -> Request {
  Request { set: found.set, variant: found.variant, number: found.number }
}

// What a handoff in the request's row asks for.
spec fn asked_by(to: Handoff, row: Row, request: Request) -> Request {
  Request {
    set: to.set,
    variant: to.variant else request.variant,
    number: handed(row, to.operand, request.number),
  }
}

pub spec fn handed(row: Row, operand: Operand, number: Int) -> Int {
  magnitude = if number < 0 { -number } else { number }
  match operand {
    :quotient => magnitude / row.divisor
    :remainder => magnitude % row.divisor
    :whole => magnitude
  }
}

pub spec fn joined(parts: [Part]) -> [u8] {
  claim (result.size == 0) == every part in parts { part.text().is_empty() }

  last = parts.last() else return []
  joined(parts[..parts.size - 1]) + match last {
    :literal(text) => text.bytes
    :handoff(_, inner) => inner.text.bytes
  }
}

// From zero upward, and then from -1 downward. No number comes before itself.
pub spec fn comes_before(first: Int, second: Int) -> Bool {
  if first >= 0 { second > first or second < 0 } else { second < first }
}

pub spec fn is_in_reading_order(numbers: [Int]) -> Bool {
  every later in 0..numbers.size {
    every earlier in 0..later { comes_before(numbers[earlier], numbers[later]) }
  }
}

// Each row that's used is a step, and so is each 100 bytes of each of its parts.
pub spec fn steps(found: Derivation) -> Int {
  claim result >= 1

  1 + found.parts.sum(part => steps_of(part))
}

pub spec fn steps_of(part: Part) -> Int {
  claim result >= 0

  match part {
    :literal(text) => text.size / 100
    :handoff(_, inner) => steps(inner) + inner.text.size / 100
  }
}

// The two use the same rows for the same numbers, all the way down.
pub spec fn use_same_rows(one: Derivation, other: Derivation) -> Bool {
  one.number == other.number
    and one.set == other.set
    and one.variant == other.variant
    and one.line == other.line
    and one.parts.size == other.parts.size
    and every at, part in one.parts {
      match part {
        :literal(_) => other.parts[at] is :literal(_)
        :handoff(_, inner) =>
          other.parts[at] is :handoff(_, other_inner) and use_same_rows(inner, other_inner)
      }
    }
}
