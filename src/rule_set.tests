fn row(start: Int, is_exception: Bool = false, line: Int = 1) -> Row {
  Row { start, is_exception, divisor: 10, template: :refusal, line }
}

test "a row takes over at its start, and an exception covers one number" {
  var set = RuleSet.new()
  for added in [row(20), row(1), row(20, true), row(12, true)] { set.add(added) }

  expect set.row_for(0) is none
  expect set.row_for(each(1, 11, 13, 19)) == row(1)
  expect set.row_for(12) == row(12, true)
  expect set.row_for(20) == row(20, true)
  expect set.row_for(each(21, 1 << 63)) == row(20)
}

test "two rows can't start at the same value" {
  is_exception = each(false, true)
  var set = RuleSet.new()
  set.add(row(5, is_exception, line: 3))
  expect set.add(row(5, is_exception, line: 4)) fails Taken { line: 3 }
  expect set.row_for(5)?.line == 3
}

type Small = Int where -4 <= it <= 4

test "rows in any order give what a plain search does" (added: List<(Small, Bool)>, n: Small) {
  var set = RuleSet.new()
  for (start, is_exception) in added {
    set.add(row(start, is_exception)) catch _ {}
  }

  greatest = added.filter(((start, is_exception)) => not is_exception and start <= n).max()
  expected = if added.has((n, true)) { some((Int(n), true)) } else { greatest }
  expect set.row_for(n).map(found => (found.start, found.is_exception)) == expected
}
