// Sets of magnitudes, described by what their quotients and remainders have to be.
//
// Reading needs these because a piece of text needn't stand for one number. The "nd" in "42nd"
// stands for most of those that end in 2, which are far too many to list.

part least_member

import ./problem { Budget, Problem }
import ./rule_set { Divisor }
import ./template { Operand }

// Both ends are included.
pub data Range { low: i128, high: i128 }

pub type Id = index of NumberSets.unions

// This operand of a number has to be in that set.
pub data Condition { operand: Operand, set: Id }

// The numbers in `range` that have a remainder in `remainders`, and meet all of the conditions.
// `choice` records which of a row's wordings the conditions came from, one for each handoff.
pub data Pattern {
  range: Range,
  divisor: Divisor,
  remainders: Range,
  conditions: List<Condition>,
  choice: Size = 0,
}

// Each set is a union of patterns. Sets share their parts, so a search would take exponential time
// if `answers` didn't keep what `least` has found, and `holders` what `holder` has.
pub type NumberSets {
  unions: List<List<Pattern>> = [],
  answers: Map<Question, i128?> = Map(),
  holders: Map<(Id, i128), Size?> = Map(),
}
  claim every question, answer in @answers {
    if answer is some(found) { found >= question.from }
  }

// Returns a range that has this operand of each of the pattern's numbers.
pub fn Pattern.range_of(self, operand: Operand) -> Range {
  match operand {
    :quotient => Range { low: @range.low / @divisor, high: @range.high / @divisor }
    :remainder => @remainders
    :whole => @range
  }
}

pub fn NumberSets.new() -> NumberSets { NumberSets {} }

pub fn NumberSets.add(edit self, take patterns: List<Pattern>) -> Id {
  @unions.push(patterns)
  Id.at(@unions, @unions.size - 1)
}

pub fn NumberSets.union(edit self, one: Id, other: Id) -> Id { @add(@unions[one] + @unions[other]) }

// Returns the first of a set's patterns that has this member.
pub fn NumberSets.pattern_with(edit self, set: Id, member: i128, edit budget: Budget) -> Pattern?
    fails Problem | TooDeep {
  at = try @holder(set, member, edit budget)
  @unions[set][at]
}

// Unlike `least`, this never goes on to search among larger numbers.
fn NumberSets.holder(edit self, set: Id, number: i128, edit budget: Budget) -> Size?
    fails Problem | TooDeep {
  max_depth problem.max_nesting

  if @holders.get((set, number)) is some(known) { return known }

  var found: Size? = none
  for at in 0..@unions[set].size {
    budget.spend()
    if @unions[set][at].allows(number)
        and @meets_conditions(@unions[set][at], number, edit budget) {
      found = at
      break
    }
  }

  @holders[(set, number)] = found
  found
}

fn Pattern.allows(self, number: i128) -> Bool {
  @range.low <= number <= @range.high and @remainders.low <= number % @divisor <= @remainders.high
}

fn NumberSets.meets_conditions(
  edit self,
  pattern: Pattern,
  number: i128,
  edit budget: Budget,
) -> Bool {
  for condition in pattern.conditions {
    budget.spend()
    handed = rule_set.operand_of(number, condition.operand, pattern.divisor)
    if @holder(condition.set, handed, edit budget) is none { return false }
  }

  true
}
