// Sets of magnitudes, described by what their quotients and remainders have to be.
//
// Reading needs these because a piece of text needn't stand for one number. The "nd" in "42nd"
// stands for most of those that end in 2, which are far too many to list.

import ./problem { Budget, Problem }
import ./rule_set { Divisor }
import ./template { Operand }

// Both ends are included.
pub data Range { low: i128, high: i128 }

pub type Id = index of NumberSets.unions

// This operand of a number has to be in that set.
pub data Condition { operand: Operand, set: Id }

// The numbers in `range` that have a remainder in `remainders`, and meet all of the conditions.
// `choice` records which of a row's wordings the conditions came from, one for each handoff.
pub data Pattern {
  range: Range,
  divisor: Divisor,
  remainders: Range,
  conditions: List<Condition>,
  choice: Size = 0,
}

// Each set is a union of patterns. Sets share their parts, so without `answers` and `holders`, a
// search would take exponential time.
pub type NumberSets {
  unions: List<List<Pattern>> = [],
  answers: Map<(Id, i128), i128?> = Map(),
  holders: Map<(Id, i128), Size?> = Map(),
}
  claim every question, answer in @answers {
    if answer is some(found) { found >= question.1 }
  }

// Returns a range that has this operand of each of the pattern's numbers.
pub fn Pattern.range_of(self, operand: Operand) -> Range {
  match operand {
    :quotient => Range { low: @range.low / @divisor, high: @range.high / @divisor }
    :remainder => @remainders
    :whole => @range
  }
}

pub fn NumberSets.new() -> NumberSets { NumberSets {} }

pub fn NumberSets.add(edit self, take patterns: List<Pattern>) -> Id {
  @unions.push(patterns)
  Id.at(@unions, @unions.size - 1)
}

pub fn NumberSets.union(edit self, one: Id, other: Id) -> Id { @add(@unions[one] + @unions[other]) }

// Returns the least member of a set that's at least `from`.
pub fn NumberSets.least(edit self, set: Id, from: i128, edit budget: Budget) -> i128?
    fails Problem | TooDeep {
  max_depth problem.max_nesting
  claim if succeeds and result is some(found) { found >= from }

  if @answers.get((set, from)) is some(answer) { return answer }

  var best: i128? = none
  for at in 0..@unions[set].size {
    budget.spend()
    pattern = @unions[set][at]
    if best is some(found) and found <= pattern.range.low { continue }
    if @least_of_pattern(pattern, from, edit budget) is some(found) {
      best = min(found, best else found)
    }
  }

  @answers[(set, from)] = best
  best
}

// Returns the first of a set's patterns that has this member.
pub fn NumberSets.pattern_with(edit self, set: Id, member: i128, edit budget: Budget) -> Pattern?
    fails Problem | TooDeep {
  at = try @holder(set, member, edit budget)
  @unions[set][at]
}

// Unlike `least`, this never goes on to search among larger numbers.
fn NumberSets.holder(edit self, set: Id, number: i128, edit budget: Budget) -> Size?
    fails Problem | TooDeep {
  max_depth problem.max_nesting

  if @holders.get((set, number)) is some(known) { return known }

  var found: Size? = none
  for at in 0..@unions[set].size {
    budget.spend()
    if @unions[set][at].allows(number)
        and @meets_conditions(@unions[set][at], number, edit budget) {
      found = at
      break
    }
  }

  @holders[(set, number)] = found
  found
}

fn Pattern.allows(self, number: i128) -> Bool {
  @range.low <= number <= @range.high and @remainders.low <= number % @divisor <= @remainders.high
}

fn NumberSets.meets_conditions(
  edit self,
  pattern: Pattern,
  number: i128,
  edit budget: Budget,
) -> Bool {
  for condition in pattern.conditions {
    budget.spend()
    handed = match condition.operand {
      :quotient => number / pattern.divisor
      :remainder => number % pattern.divisor
      :whole => number
    }

    if @holder(condition.set, handed, edit budget) is none { return false }
  }

  true
}

// Each kind of condition in turn moves the number up to the next that it allows, until all agree.
fn NumberSets.least_of_pattern(
  edit self,
  pattern: Pattern,
  from: i128,
  edit budget: Budget,
) -> i128? {
  claim if succeeds and result is some(found) { found >= from }

  Pattern { range, divisor, remainders, conditions, .. } = pattern
  var number = max(from, range.low)
  while number <= range.high {
    decreases range.high - number

    quotients = Range { low: number / divisor, high: range.high / divisor }
    quotient = try @least_in_all(conditions, :quotient, quotients, edit budget)
    base = quotient * divisor
    remainders_left = Range { ..remainders, low: max(remainders.low, number - base) }
    remainder = @least_in_all(conditions, :remainder, remainders_left, edit budget) else {
      // If every remainder was tried, then a larger quotient won't help.
      if remainders_left == remainders { return none }
      number = base + divisor
      continue
    }

    proposed = base + remainder
    number = try @least_in_all(conditions, :whole, Range { ..range, low: proposed }, edit budget)
    if number == proposed { return number }
  }

  none
}

// Returns the least value in a range that meets all of the conditions on one operand.
fn NumberSets.least_in_all(
  edit self,
  conditions: [Condition],
  operand: Operand,
  range: Range,
  edit budget: Budget,
) -> i128? {
  claim if succeeds and result is some(found) { found >= range.low }

  var value = range.low
  while value <= range.high {
    decreases range.high - value

    budget.spend()
    proposed = value
    for condition in conditions {
      if condition.operand == operand { value = try @least(condition.set, value, edit budget) }
    }

    if value == proposed { return value }
  }

  none
}
