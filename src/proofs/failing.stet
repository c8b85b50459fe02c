part of failing

proof fn each_hands_on(table: Table, asked: Request, path: [Asker], here: Request, at: Int) {
  require leads(table, asked, path, here), 0 <= at < path.size
  decreases path.size

  spec next = if at + 1 < path.size { path[at + 1].request } else { here }
  claim hands_on(table, path[at].request, path[at].line, next)

  last = path[path.size - 1]
  if at + 1 < path.size {
    each_hands_on(table, asked, path[..path.size - 1], last.request, at)
  }
}

// From any row of a path onward, the numbers only shrink, once they've lost their sign.
proof fn only_shrinks(table: Table, asked: Request, path: [Asker], here: Request, first: Int) {
  require leads(table, asked, path, here), 0 <= first < path.size
  decreases path.size
  claim here.number >= 0
  claim if path[first].request.number >= 0 {
    every at in first..path.size {
      here.number <= path[at].request.number <= path[first].request.number
    }
  }

  last = path[path.size - 1]
  if first + 1 < path.size {
    only_shrinks(table, asked, path[..path.size - 1], last.request, first)
  }
}

// Once a path has the number that it ends with, it has no other.
pub proof fn keeps_its_last_number(table: Table, asked: Request, path: [Asker], here: Request) {
  require leads(table, asked, path, here)
  claim every first in 0..path.size {
    if path[first].request.number == here.number {
      every at in first..path.size { path[at].request.number == here.number }
    }
  } by {
    only_shrinks(table, asked, path, here, first)
  }
}

// A path that comes back to one of its rows has gone round a loop, with the same number all the
// way.
pub proof fn closes_a_loop(
  table: Table,
  asked: Request,
  path: [Asker],
  here: Request,
  first: Int,
  links: [Link],
) {
  require leads(table, asked, path, here), has_no_repeats(path), 0 <= first < path.size
  require path[first].request == here
  require links.size == path.size - first,
    every at, link in links { link == path[first + at].link() }
  claim is_loop(table, here.number, links)

  only_shrinks(table, asked, path, here, first)
  prove every at, link in links {
    hands_on(
      table,
      request_of(link, here.number),
      link.line,
      request_of(links[if at + 1 < links.size { at + 1 } else { 0 }], here.number),
    )
  } by {
    each_hands_on(table, asked, path, here, first + at)
  }
}

// A derivation for one link would hold a smaller one for the next, without end.
proof fn loop_has_no_answer(
  found: Derivation,
  table: Table,
  number: Number,
  links: [Link],
  at: Int,
) {
  require is_loop(table, number, links), 0 <= at < links.size
  claim not answers(found, table, request_of(links[at], number))

  next = if at + 1 < links.size { at + 1 } else { 0 }
  prove every part in found.parts {
    if part is :handoff(_, inner) { not answers(inner, table, request_of(links[next], number)) }
  } by {
    if part is :handoff(_, inner) { loop_has_no_answer(inner, table, number, links, next) }
  }
}

proof fn needs_all_it_leads_to(table: Table, asked: Request, path: [Asker], here: Request) {
  require leads(table, asked, path, here), has_spelling(table, asked)
  decreases path.size
  claim has_spelling(table, here)

  if path.last() is some(last) {
    above = last.request
    needs_all_it_leads_to(table, asked, path[..path.size - 1], above)
    prove every found: Derivation {
      if answers(found, table, above) { has_spelling(table, here) }
    }
  }
}

pub proof fn only_depth_stops_a_spelling(table: Table, asked: Request, failure: Problem) {
  claim if has_spelling(table, asked) and runs_into(table, asked, failure) { failure is :too_deep }

  prove every path: List<Asker> {
    every here: Request {
      if has_spelling(table, asked)
          and leads(table, asked, path, here)
          and stops(table, path, here, failure) {
        failure is :too_deep
      }
    }
  } by {
    needs_all_it_leads_to(table, asked, path, here)
    stop_has_no_spelling(table, path, here, failure)
  }
}

proof fn stop_has_no_spelling(table: Table, path: [Asker], here: Request, failure: Problem) {
  require stops(table, path, here, failure)
  claim failure is :too_deep or not has_spelling(table, here)

  if failure is :circular(ring)
      and ring.links.find_where(link => request_of(link, ring.number) == here) is some(at) {
    prove every found: Derivation { not answers(found, table, here) } by {
      loop_has_no_answer(found, table, ring.number, ring.links, at)
    }
  }
}
