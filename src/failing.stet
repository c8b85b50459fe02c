// When spelling may fail, and what its problem has to say. This is only for claims.

part proofs/failing

import ./derivation { Derivation }
import ./meaning
import ./problem { Link, Loop, Problem }
import ./request { Request }
import ./rule_set { Number, Table }
import ./spelling { Asker }

pub spec fn request_of(link: Link, number: Number) -> Request {
  Request { set: link.set, variant: link.variant, number }
}

// With a capital or without.
pub spec fn answers(found: Derivation, table: Table, request: Request) -> Bool {
  meaning.spells(found, table, request) or meaning.derives(found, table, request, has_capital: true)
}

pub spec fn has_spelling(table: Table, request: Request) -> Bool {
  any found: Derivation { answers(found, table, request) }
}

// Handoffs lead from what was asked for to a place that has this problem.
pub spec fn runs_into(table: Table, asked: Request, failure: Problem) -> Bool {
  any path: List<Asker> {
    any here: Request {
      leads(table, asked, path, here) and stops(table, path, here, failure)
    }
  }
}

// The problem is true of `here`, which the path led to.
pub spec fn stops(table: Table, path: [Asker], here: Request, failure: Problem) -> Bool {
  line = path.last()?.line
  match failure {
    :missing_set(missing) =>
      not table.sets.has(here.set) and missing.name == here.set and missing.line == line
    :missing_variant(missing) =>
      not table.variants.has(here.variant) and missing.name == here.variant and missing.line == line
    :no_spelling(found) => is_refused(table, here)
      and found.set == here.set
      and found.variant == here.variant
      and found.number == here.number
    :circular(found) => is_loop(table, found.number, found.links)
      and is_named_from_first_line(found)
      and any link in found.links { request_of(link, found.number) == here }
    // Going round a loop doesn't count as depth, since the loop has to be named.
    :too_deep => path.size >= 1000 and has_no_repeats(path) and is_new(path, here)
    else => false
  }
}

// The path starts at `asked`, each of its rows hands on to the next, and the last one to `here`.
pub spec fn leads(table: Table, asked: Request, path: [Asker], here: Request) -> Bool {
  last = path.last() else return here == asked
  hands_on(table, last.request, last.line, here)
    and leads(table, asked, path[..path.size - 1], last.request)
}

// The request's wording is on this line, and has a handoff that asks for `next`.
pub spec fn hands_on(table: Table, request: Request, line: Int, next: Request) -> Bool {
  rule_set = table.sets.get(request.set) else return false
  row = rule_set.row_for(request.number) else return false
  form = row.variants.get(request.variant) else row.plain
  :wording(with_remainder, without) = form.template else return false
  pieces = if meaning.handed(row, :remainder, request.number) != 0 {
    with_remainder
  } else {
    without
  }

  form.line == line and any piece in pieces {
    piece is :handoff(to)
      and next.set == to.set
      and next.variant == (to.variant else request.variant)
      and next.number == meaning.handed(row, to.operand, request.number)
  }
}

// Each link hands the number to the next, and the last to the first. None is there twice.
pub spec fn is_loop(table: Table, number: Number, links: [Link]) -> Bool {
  (every at, link in links {
    hands_on(
      table,
      request_of(link, number),
      link.line,
      request_of(links[if at + 1 < links.size { at + 1 } else { 0 }], number),
    )
  })
    and every later in 0..links.size {
      every earlier in 0..later {
        request_of(links[earlier], number) != request_of(links[later], number)
      }
    }
}

pub spec fn is_named_from_first_line(found: Loop) -> Bool {
  every link in found.links { found.links[0].line <= link.line }
}

// The set has no row for the number, or the row's wording is <none>.
spec fn is_refused(table: Table, here: Request) -> Bool {
  rule_set = table.sets.get(here.set) else return false
  row = rule_set.row_for(here.number) else return true
  (row.variants.get(here.variant) else row.plain).template is :refusal
}

pub spec fn has_no_repeats(path: [Asker]) -> Bool {
  every later in 0..path.size {
    every earlier in 0..later { path[earlier].request != path[later].request }
  }
}

pub spec fn is_new(path: [Asker], here: Request) -> Bool {
  every asker in path { asker.request != here }
}
