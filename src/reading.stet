// Reads a text back, by finding the numbers that match it and then spelling each to be sure.

import ./matching { Matcher }
import ./number_sets { Range }
import ./problem { Budget, Problem }
import ./rule_set { Table }
import ./spelling

// Returns up to `max_count` of the numbers that spell to a text, from zero upward and then from -1
// downward.
pub fn read_all(
  table: Table,
  set: Str,
  variant: Str,
  text: Str,
  max_count: Int,
  max_steps: Int,
) -> List<Int> fails Problem {
  claim if succeeds {
    every number in result {
      spelling.spell(table, set, variant, number, max_steps).text == text
    }
  }

  numbers = search(table, set, variant, text, max_count, max_steps) catch TooDeep(_) {
    fail Problem.too_deep
  }

  for number in numbers {
    if spelling.spell(table, set, variant, number, max_steps).text != text {
      panic("a number that matches a text spells to it")
    }
  }

  numbers
}

fn search(
  table: Table,
  set: Str,
  variant: Str,
  text: Str,
  max_count: Int,
  max_steps: Int,
) -> List<Int> {
  var matcher = Matcher.new(table, text), budget = Budget.new(max_steps), numbers = List<Int>()
  for (sign, range) in [
    (1, Range { low: 0, high: Int.max_value() }),
    (-1, Range { low: Int.min_value(), high: -1 }),
  ] {
    magnitudes = matcher.match_all(set, variant, range, edit budget) else continue
    var from: i128 = 0
    while numbers.size < max_count {
      magnitude = matcher.sets.least(magnitudes, from, edit budget) else break
      numbers.push(Int(magnitude * sign))
      from = magnitude + 1
    }
  }

  // The text may well be what the broken rules were meant to spell, so the table gets the blame.
  if max_count > 0 and numbers.is_empty() and matcher.obstacle is some(obstacle) { fail obstacle }
  numbers
}
