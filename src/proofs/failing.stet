part of failing

// What's known of the rows that are waiting: none is there twice, since that would be a loop.
pub spec fn has_no_repeats(path: [Waiting]) -> Bool {
  every later in 0..path.size {
    every earlier in 0..later {
      request_of(path[earlier].link, path[earlier].number)
        != request_of(path[later].link, path[later].number)
    }
  }
}

proof fn never_grows(table: Table, link: Link, number: Number, next: Request) {
  require hands_on(table, link, number, next)
  claim 0 <= next.number and (number < 0 or next.number <= number)
}

proof fn each_hands_on(table: Table, asked: Request, path: [Waiting], here: Request, at: Int) {
  require leads(table, asked, path, here), 0 <= at < path.size
  decreases path.size

  spec next = if at + 1 < path.size {
    request_of(path[at + 1].link, path[at + 1].number)
  } else {
    here
  }

  claim hands_on(table, path[at].link, path[at].number, next)

  last = path[path.size - 1]
  if at + 1 < path.size {
    each_hands_on(table, asked, path[..path.size - 1], request_of(last.link, last.number), at)
  }
}

// From any row of a path onward, the numbers only shrink, once they've lost their sign.
proof fn only_shrinks(table: Table, asked: Request, path: [Waiting], here: Request, first: Int) {
  require leads(table, asked, path, here), 0 <= first < path.size
  decreases path.size
  claim here.number >= 0
  claim if path[first].number >= 0 {
    every at in first..path.size { here.number <= path[at].number <= path[first].number }
  }

  last = path[path.size - 1]
  never_grows(table, last.link, last.number, here)
  if first + 1 < path.size {
    only_shrinks(table, asked, path[..path.size - 1], request_of(last.link, last.number), first)
  }
}

// A path that comes back to one of its rows has gone round a loop, with the same number all the
// way.
pub proof fn closes_a_loop(
  table: Table,
  asked: Request,
  path: [Waiting],
  here: Request,
  first: Int,
  links: [Link],
) {
  require leads(table, asked, path, here), has_no_repeats(path), 0 <= first < path.size
  require request_of(path[first].link, path[first].number) == here
  require links.size == path.size - first, every at, link in links { link == path[first + at].link }
  claim is_loop(table, here.number, links)

  only_shrinks(table, asked, path, here, first)
  prove every at in first..path.size { path[at].number == here.number }
  prove every at, link in links {
    hands_on(
      table,
      link,
      here.number,
      request_of(links[if at + 1 < links.size { at + 1 } else { 0 }], here.number),
    )
  } by {
    each_hands_on(table, asked, path, here, first + at)
  }
}

pub proof fn may_start_anywhere(table: Table, number: Number, links: [Link], first: Int) {
  require is_loop(table, number, links), 0 <= first < links.size
  claim is_loop(table, number, links[first..] + links[..first])
}
