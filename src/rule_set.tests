fn row(heading: Heading, line: Int = 1) -> Row {
  Row { heading, divisor: 10, plain: Form.new(:refusal, line) }
}

test "a row takes over at its start, and an exception covers one number" {
  headings: List<Heading> = [:starts_at(20), :starts_at(1), :exactly(20), :exactly(12), :negative]
  set = RuleSet.of(headings.map(heading => row(heading)))

  expect set.row_for(-1)?.heading == :negative
  expect set.row_for(0) is none
  expect set.row_for(each(1, 11, 13, 19))?.heading == :starts_at(1)
  expect set.row_for(12)?.heading == :exactly(12)
  expect set.row_for(20)?.heading == :exactly(20)
  expect set.row_for(each(21, 1 << 63))?.heading == :starts_at(20)
}

test "two rows can't have the same heading" {
  heading = each(Heading.starts_at(5), Heading.exactly(5), Heading.negative)
  expect RuleSet.of([
    row(heading, line: 3),
    row(:starts_at(9)),
    row(heading, line: 4),
  ]) fails Duplicate { heading, first_line: 3, second_line: 4 }
}

type Small = Int where 0 <= it <= 8

test "rows in any order give what a plain search does" (added: List<(Small, Bool)>, n: Small) {
  set = RuleSet.of(Set.of(added).map(((start, is_exception)) => {
    row(if is_exception { :exactly(start) } else { :starts_at(start) })
  }))

  greatest = added.filter(((start, is_exception)) => not is_exception and start <= n).max()
  expected = if added.has((n, true)) {
    some(Heading.exactly(n))
  } else {
    greatest.map(((start, _)) => Heading.starts_at(start))
  }

  expect set.row_for(n)?.heading == expected
}
