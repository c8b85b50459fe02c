// Reads a text back, by finding the numbers that match it and then spelling each to be sure.

import ./matching { Matcher }
import ./meaning
import ./number_sets { Range }
import ./problem { Budget, Problem }
import ./request { Request }
import ./rule_set { Table }
import ./spelling

pub const upward = Range { low: 0, high: Int.max_value() }
pub const downward = Range { low: Int.min_value(), high: -1 }

// Returns up to `max_count` of the numbers that spell to a text, from zero upward and then from -1
// downward.
pub fn read_all(
  table: Table,
  set: Str,
  variant: Str,
  text: Str,
  max_count: Size,
  max_steps: Int,
) -> List<Int> fails Problem {
  claim if succeeds {
    result.size <= max_count and meaning.is_in_reading_order(result)
  }

  claim if succeeds {
    every number in result {
      spelling.spell(table, Request { set, variant, number }, max_steps).text == text
    }
  }

  var budget = Budget.new(max_steps)
  numbers = search(table, set, variant, text, max_count, edit budget)
  for number in numbers {
    if spelling.spell(table, Request { set, variant, number }, max_steps).text != text {
      panic("a number that matches a text spells to it")
    }
  }

  numbers
}

// Finds the numbers that `read_all` returns, without spelling them.
pub fn search(
  table: Table,
  set: Str,
  variant: Str,
  text: Str,
  max_count: Size,
  edit budget: Budget,
) -> List<Int> {
  claim if succeeds {
    result.size <= max_count and meaning.is_in_reading_order(result)
  }

  var matcher = Matcher.new(table, :exactly(text))
  first = search_range(edit matcher, set, variant, text, upward, max_count, edit budget)
  numbers = first
    + search_range(edit matcher, set, variant, text, downward, max_count - first.size, edit budget)

  // The text may well be what the broken rules were meant to spell, so the table gets the blame.
  if max_count > 0 and numbers.is_empty() and matcher.obstacle is some(obstacle) { fail obstacle }
  numbers
}

// Returns the numbers of one sign that match, starting with the nearest to zero.
fn search_range(
  edit matcher: Matcher,
  set: Str,
  variant: Str,
  text: Str,
  range: Range,
  max_count: Size,
  edit budget: Budget,
) -> List<Int> {
  require range.low >= 0 or range.high < 0
  claim if succeeds {
    result.size <= max_count and meaning.is_in_reading_order(result)
  }

  claim if succeeds {
    every number in result { (number < 0) == (range.high < 0) }
  }

  matches = matcher.match_beginnings(set, variant, range, edit budget)
  magnitudes = matches.first_where(found => found.end.offset == text.size)?.numbers else return []
  is_negative = range.high < 0
  var numbers = List<Int>(), from: i128 = if is_negative { 1 } else { 0 }
  while numbers.size < max_count {
    invariant from >= if is_negative { 1 } else { 0 }
    invariant every number in numbers {
      if is_negative { -from < number < 0 } else { 0 <= number < from }
    }

    magnitude = matcher.sets.least(magnitudes, from, edit budget) else break
    numbers.push(Int(if is_negative { -magnitude } else { magnitude }))
    from = magnitude + 1
  }

  numbers
}
