// Sets of magnitudes, described by what their quotients and remainders have to be.
//
// Reading needs these because a piece of text needn't stand for one number. The "nd" in "42nd"
// stands for most of those that end in 2, which are far too many to list.

import ./problem { Budget, Problem }
import ./rule_set { Divisor }
import ./template { Operand }

// Both ends are included.
pub data Range { low: i128, high: i128 }

pub type Id = index of NumberSets.unions

// This operand of a number has to be in that set.
pub data Condition { operand: Operand, set: Id }

// The numbers in `range` that have a remainder in `remainders`, and meet all of the conditions.
// `choice` records which of a row's wordings the conditions came from, one for each handoff.
pub data Pattern {
  range: Range,
  divisor: Divisor,
  remainders: Range,
  conditions: List<Condition>,
  choice: Size = 0,
}

// Each set is a union of patterns. Sets share their parts, so without `answers` and `holders`, a
// search would take exponential time.
pub type NumberSets {
  unions: List<List<Pattern>> = [],
  answers: Map<(Id, i128), i128?> = Map(),
  holders: Map<(Id, i128), Size?> = Map(),
}
  claim every question, answer in @answers {
    if answer is some(found) { found >= question.1 }
  }

// Returns a range that has this operand of each of the pattern's numbers.
pub fn Pattern.range_of(self, operand: Operand) -> Range {
  match operand {
    :quotient => Range { low: @range.low / @divisor, high: @range.high / @divisor }
    :remainder => @remainders
    :whole => @range
  }
}

pub fn NumberSets.new() -> NumberSets { NumberSets {} }

pub fn NumberSets.add(edit self, take patterns: List<Pattern>) -> Id {
  @unions.push(patterns)
  Id.at(@unions, @unions.size - 1)
}

pub fn NumberSets.union(edit self, one: Id, other: Id) -> Id { @add(@unions[one] + @unions[other]) }

// A search can't go on until the least member of this set that's at least `from` is known.
data Unanswered { set: Id, from: i128 }

// A search for such a member. `best` is the least in the set's patterns before `at`. In that one,
// the numbers below `number` have been ruled out, and `scan` is moving it up.
type Search {
  set: Id,
  from: i128,
  best: i128? = none,
  at: Size = 0,
  number: i128,
  scan: Scan? = none,
}
  claim @number >= @from and if @best is some(found) { found >= @from }

// A search for the least value in a range that meets all of the conditions on one operand. The
// first `checked` conditions have moved `proposed` up to `value`.
type Scan { operand: Operand, range: Range, proposed: i128, value: i128, checked: Size = 0 }
  claim @range.low <= @proposed <= @value

fn Scan.new(operand: Operand, range: Range) -> Scan {
  Scan { operand, range, proposed: range.low, value: range.low }
}

// Returns the least member of a set that's at least `from`.
pub fn NumberSets.least(edit self, set: Id, from: i128, edit budget: Budget) -> i128?
    fails Problem {
  claim if succeeds and result is some(found) { found >= from }

  if @answers.get((set, from)) is some(answer) { return answer }

  // Each search waits for the next. A recursion this deep wouldn't fit in Wasm's stack.
  var searches: List<Search> = [@begin(set, from, edit budget)]
  while edit searches.last() is some(search) {
    decreases 2 * budget.left() + searches.size

    @advance(edit search, edit budget) catch Unanswered(inner) {
      if searches.size >= problem.max_nesting { fail :too_deep }
      searches.push(@begin(inner.set, inner.from, edit budget))
      continue
    }

    @answers[(search.set, search.from)] = search.best
    _ = searches.pop()
  }

  @answers[(set, from)]
}

// Each pattern is a step, and even an empty set takes one.
fn NumberSets.begin(self, set: Id, from: i128, edit budget: Budget) -> Search fails Problem {
  budget.spend(max(@unions[set].size, 1))
  Search { set, from, number: from }
}

// Finishes a search. If it needs an answer first, it can be called again to go on from there.
fn NumberSets.advance(self, edit search: Search, edit budget: Budget) fails Problem | Unanswered {
  patterns = @unions[search.set]
  while search.at < patterns.size {
    pattern = patterns[search.at]
    is_too_high = search.best is some(best) and best <= pattern.range.low
    if not is_too_high and @climb(pattern, edit search, edit budget) {
      search.best = min(search.number, search.best else search.number)
    }

    search = Search { ..search, at: search.at + 1, number: search.from, scan: none }
  }
}

// Returns the first of a set's patterns that has this member.
pub fn NumberSets.pattern_with(edit self, set: Id, member: i128, edit budget: Budget) -> Pattern?
    fails Problem | TooDeep {
  at = try @holder(set, member, edit budget)
  @unions[set][at]
}

// Unlike `least`, this never goes on to search among larger numbers.
fn NumberSets.holder(edit self, set: Id, number: i128, edit budget: Budget) -> Size?
    fails Problem | TooDeep {
  max_depth problem.max_nesting

  if @holders.get((set, number)) is some(known) { return known }

  var found: Size? = none
  for at in 0..@unions[set].size {
    budget.spend()
    if @unions[set][at].allows(number)
        and @meets_conditions(@unions[set][at], number, edit budget) {
      found = at
      break
    }
  }

  @holders[(set, number)] = found
  found
}

fn Pattern.allows(self, number: i128) -> Bool {
  @range.low <= number <= @range.high and @remainders.low <= number % @divisor <= @remainders.high
}

fn NumberSets.meets_conditions(
  edit self,
  pattern: Pattern,
  number: i128,
  edit budget: Budget,
) -> Bool {
  for condition in pattern.conditions {
    budget.spend()
    handed = match condition.operand {
      :quotient => number / pattern.divisor
      :remainder => number % pattern.divisor
      :whole => number
    }

    if @holder(condition.set, handed, edit budget) is none { return false }
  }

  true
}

// Each kind of condition in turn moves the search's number up to the next that it allows, until all
// agree. Returns false if the pattern has no such number.
fn NumberSets.climb(self, pattern: Pattern, edit search: Search, edit budget: Budget) -> Bool
    fails Problem | Unanswered {
  Pattern { range, divisor, remainders, conditions, .. } = pattern
  loop {
    decreases 2 * budget.left() + if search.scan?.operand == :remainder { 1 } else { 0 }

    if search.scan is none {
      search.number = max(search.number, range.low)
      if search.number > range.high { return false }
      search.scan =
        Scan.new(:quotient, Range { low: search.number / divisor, high: range.high / divisor })
    }

    edit scan = search.scan else panic("a scan has just begun")
    found = @least_in_all(conditions, edit scan, edit budget)
    match (scan.operand, found) {
      (:quotient, some(quotient)) => {
        base = quotient * divisor
        low = max(remainders.low, search.number - base)
        search.number = base + low
        search.scan = Scan.new(:remainder, Range { ..remainders, low })
      }
      (:remainder, some(remainder)) => {
        search.number += remainder - scan.range.low
        search.scan = Scan.new(:whole, Range { ..range, low: search.number })
      }
      // If every remainder was tried, then a larger quotient won't help.
      (:remainder, none) if scan.range != remainders => {
        search.number += divisor - search.number % divisor
        search.scan = none
      }
      (:whole, some(number)) => {
        if number == scan.range.low { return true }
        search.number += number - scan.range.low
        search.scan = none
      }
      (_, none) => return false
    }
  }
}

// Finishes a scan, and returns its value.
fn NumberSets.least_in_all(
  self,
  conditions: [Condition],
  edit scan: Scan,
  edit budget: Budget,
) -> i128? fails Problem | Unanswered {
  while scan.proposed <= scan.range.high {
    decreases budget.left()

    is_possible = @check(conditions, edit scan)
    budget.spend()
    if not is_possible { return none }
    if scan.value == scan.proposed { return scan.value }
    scan.proposed = scan.value
    scan.checked = 0
  }

  none
}

// Moves a scan's value up by each condition that's left. Returns false if one allows no such value.
fn NumberSets.check(self, conditions: [Condition], edit scan: Scan) -> Bool fails Unanswered {
  for Condition { operand, set } in conditions[scan.checked..] {
    if operand == scan.operand {
      answer = @answers.get((set, scan.value)) else fail Unanswered { set, from: scan.value }
      scan.value = answer else return false
    }

    scan.checked += 1
  }

  true
}
