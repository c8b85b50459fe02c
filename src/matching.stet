// Matches a text against a table, and describes all the numbers that could have been spelled so.

import ./number_sets { Condition, Id, NumberSets, Pattern, Range }
import ./problem { Budget, Link, Loop, Problem }
import ./returns { Returns }
import ./rule_set { Divisor, Form, Row, Table }
import ./template { Handoff, Piece }
import ./wanted { Position, Wanted }

// Asks which numbers in a range have a spelling that's found at this position. The range
// shrinks with each quotient, so a row such as "<q> hundred" leads to only a few more goals.
pub data Goal { set: Text, variant: Text, range: Range, start: Position }

// The magnitudes of the numbers whose spelling runs from a goal's start to `end`.
pub data Match { end: Position, numbers: Id }

// The first few pieces of a row's wording match up to `end`, given these conditions.
data Partial { end: Position, conditions: List<Condition> }

// A goal that's being matched. Its rows from `low` on haven't been begun. `attempts` has what's
// left to try of the row before those, with the next one last.
data Task {
  table: read Table,
  goal: Goal,
  low: i128,
  attempts: List<Attempt> = [],
  by_end: Map<Position, List<Pattern>> = Map(),
}

// A wording that's being matched. `pieces` are those that come after `partials`. The first piece
// has been tried after `tried` of them, which gave `extended`.
data Attempt {
  row: read Row,
  line: Int,
  pattern: Pattern,
  pieces: [Piece],
  partials: List<Partial>,
  tried: Size = 0,
  extended: List<Partial> = [],
}

// A row that's waiting for one of its handoffs to be matched. `keeps_numbers` says that the handoff
// passes on each of the row's numbers unchanged.
data Waiting { link: Link, keeps_numbers: Bool = false }

pub type Matcher {
  table: read Table,
  wanted: Wanted,
  pub sets: NumberSets = NumberSets.new(),

  // The first loop or missing name that was met. The numbers behind it have no spelling.
  pub readonly obstacle: Problem? = none,
  matches: Map<Goal, List<Match>> = Map(),
  waiting: List<Waiting> = [],

  // These take the place of `matches` when also lines count.
  returns: Returns = Returns.new(),
  matches_by_barred: Map<(Size, List<Int>), List<Match>> = Map(),
}

pub fn Matcher.new(table: Table, wanted: Wanted) -> Matcher { Matcher { table, wanted } }

// Returns the numbers in a range that match each beginning of the text. The range can't have both
// signs.
pub fn Matcher.match_beginnings(
  edit self,
  set: Str,
  variant: Str,
  range: Range,
  edit budget: Budget,
) -> List<Match> fails Problem {
  require range.low >= 0 or range.high < 0

  goal = Goal { set, variant, range, start: Position { offset: 0 } }
  if @enter(goal, edit budget) is some(found) { return found }

  // Each task waits for the next. A recursion this deep wouldn't fit in JavaScript's or Wasm's
  // stack.
  var tasks: List<Task> = [@begin(goal, edit budget)]
  loop {
    decreases 2 * budget.left() + tasks.size

    if @advance(edit tasks[tasks.size - 1], edit budget) is some(inner) {
      tasks.push(@begin(inner, edit budget))
    } else {
      found = @finish(tasks.remove(tasks.size - 1), edit budget)
      edit task = tasks.last() else return found
      task.attempts[task.attempts.size - 1].add_handoff(found, edit budget)
    }
  }
}

// Returns a goal's matches, unless its rows have to be tried.
fn Matcher.enter(edit self, goal: Goal, edit budget: Budget) -> List<Match>? fails Problem {
  if @wanted is :alike(_) {
    @returns.enter(goal, is_kept: @waiting.last()?.keeps_numbers == true)
  }

  found = @recall(goal, edit budget) else {
    if not @meets_obstacle(goal) { return none }
    @remember(goal, [], edit budget)
    List<Match>()
  }

  if @wanted is :alike(_) { @returns.leave(edit budget) }
  found
}

// Starts a goal's task, and its entry in `waiting`, whose line is set at each handoff.
fn Matcher.begin(edit self, take goal: Goal, edit budget: Budget) -> Task fails Problem {
  if @waiting.size >= problem.max_nesting { fail :too_deep }
  @waiting.push(Waiting { link: Link { set: goal.set, variant: goal.variant, line: 0 } })
  var task = Task { table: @table, low: goal.range.low, goal }
  @next_row(edit task, edit budget)
  task
}

// Works on a task until it's done, or returns a goal whose rows have to be tried first.
fn Matcher.advance(edit self, edit task: Task, edit budget: Budget) -> Goal? fails Problem {
  claim if succeeds { budget.left() <= (old budget).left() }

  loop {
    decreases budget.left()

    while edit task.attempts.last() is some(attempt) {
      if @extend(edit attempt, task.goal, edit budget) is some(inner) { return inner }
      Attempt { pattern, partials, .. } = task.attempts.remove(task.attempts.size - 1)
      for Partial { end, conditions } in take partials {
        task.by_end.get_or_insert(end, []).push(Pattern { ..pattern, conditions })
      }
    }

    if task.low > task.goal.range.high { return none }
    @next_row(edit task, edit budget)
  }
}

fn Matcher.finish(edit self, take task: Task, edit budget: Budget) -> List<Match> fails Problem {
  _ = @waiting.pop()
  var found = List<Match>()
  for end, patterns in take task.by_end { found.push(Match { end, numbers: @sets.add(patterns) }) }
  @remember(task.goal, found, edit budget)
  if @wanted is :alike(_) { @returns.leave(edit budget) }
  found
}

// A number on a loop has no spelling, however it got there. But it may leave the loop by an also
// line, so its accepted texts depend on where it has been.
fn Matcher.recall(self, goal: Goal, edit budget: Budget) -> List<Match>? fails Problem {
  if @wanted is :alike(_) { return try @matches_by_barred.get(@returns.key(edit budget)) }
  try @matches.get(goal)
}

fn Matcher.remember(edit self, goal: Goal, found: [Match], edit budget: Budget) fails Problem {
  if @wanted is :alike(_) {
    @matches_by_barred[@returns.key(edit budget)] = found
  } else {
    @matches[goal] = found
  }
}

// Goes on to the next row that has a wording worth trying, if any does, and lists its attempts.
fn Matcher.next_row(self, edit task: Task, edit budget: Budget) fails Problem {
  claim if succeeds { budget.left() < (old budget).left() }

  table = task.table
  set = table.sets[task.goal.set]
  loop {
    decreases budget.left()

    budget.spend()
    low = task.low
    high = min(set.last_with_same_row(low), task.goal.range.high)
    if set.row_for(low) is some(row) {
      magnitudes = if low >= 0 { Range { low, high } } else { Range { low: -high, high: -low } }
      if @wanted.counts_also_lines() {
        @add_accepted_wordings(edit task, row, magnitudes, edit budget)
      } else {
        @add_attempts(edit task, row, 0, magnitudes, edit budget)
      }
    }

    task.low = high + 1
    if not task.attempts.is_empty() or task.low > task.goal.range.high { break }
  }

  task.attempts.reverse()
}

// If numbers come back to a set and variant by handoffs that all kept them, then each of them is on
// the loop, and no spelling is lost by giving up on the goal.
fn Matcher.meets_obstacle(edit self, goal: Goal) -> Bool {
  line = @waiting.last()?.link.line
  if problem.missing_name(@table, goal.set, goal.variant, line) is some(missing) {
    if @obstacle is none { @obstacle = missing }
    return true
  }

  for at, row in reverse @waiting {
    if not row.keeps_numbers { break }
    if row.link.set == goal.set and row.link.variant == goal.variant {
      if @obstacle is none {
        @obstacle = :circular(Loop.new(goal.range.low, @waiting[at..].map(each => each.link)))
      }

      return true
    }
  }

  false
}

// Adds the attempts for the row's wording, and for each of that wording's also lines.
fn Matcher.add_accepted_wordings(
  self,
  edit task: Task,
  row: Row,
  range: Range,
  edit budget: Budget,
) {
  from row
  claim if succeeds { budget.left() <= (old budget).left() }

  table = task.table
  for choice in 0..=table.also_for(row.form(task.goal.variant)).size {
    if choice > 0 { budget.spend() }
    chosen = table.choice(row, task.goal.variant, choice)
    if chosen.form(task.goal.variant).divides {
      for part in split_by_kept(range, chosen.divisor) {
        if part.low <= part.high { @add_attempts(edit task, chosen, choice, part, edit budget) }
      }
    } else {
      @add_attempts(edit task, chosen, choice, range, edit budget)
    }
  }
}

// Adds an attempt for each way that a wording's brackets can go, unless it plainly doesn't match.
fn Matcher.add_attempts(
  self,
  edit task: Task,
  row: Row,
  choice: Size,
  range: Range,
  edit budget: Budget,
) {
  from row
  claim if succeeds { budget.left() <= (old budget).left() }

  form = row.form(task.goal.variant)
  start = task.goal.start

  // Most rows are one word, and are passed over before their remainders are worked out.
  if not form.depends_on_remainder {
    if not @wanted.may_match(form.template.pieces(true) else return, start, edit budget) { return }
  }

  for remainders in remainder_cases(range, row.divisor, form) {
    pieces = form.template.pieces(remainders.low > 0) else return
    if form.depends_on_remainder and not @wanted.may_match(pieces, start, edit budget) { continue }
    task.attempts.push(Attempt {
      row,
      line: form.line,
      pattern: Pattern { range, divisor: row.divisor, remainders, conditions: [], choice },
      pieces,
      partials: [Partial { end: start, conditions: [] }],
    })
  }
}

// Matches the pieces that are left, or returns a goal whose rows have to be tried first.
fn Matcher.extend(edit self, edit attempt: Attempt, goal: Goal, edit budget: Budget) -> Goal? {
  claim if succeeds { budget.left() <= (old budget).left() }

  while attempt.pieces is [piece, ..] and not attempt.partials.is_empty() {
    match piece {
      :literal(words) => for partial in replace(edit attempt.partials, []) {
        end = @wanted.after(words, partial.end, edit budget) else continue
        attempt.extended.push(Partial { ..partial, end })
      }
      :handoff(to) => {
        // A handoff that keeps a number keeps the smaller ones too, down to zero.
        high = attempt.pattern.range.high
        edit waiting = @waiting[@waiting.size - 1]
        waiting.keeps_numbers =
          goal.range.low >= 0 and attempt.row.operand(to.operand, high) == high
        waiting.link.line = attempt.line

        range = attempt.pattern.range_of(to.operand)
        while attempt.tried < attempt.partials.size {
          var start = attempt.partials[attempt.tried].end
          if to.is_marked and @wanted.minds_capitals() { start.is_capital_due = true }
          inner = Goal { set: to.set, variant: to.variant_from(goal.variant), range, start }
          found = @enter(inner, edit budget) else return inner
          attempt.add_handoff(found, edit budget)
        }
      }
    }

    attempt.pieces = attempt.pieces[1..]
    attempt.partials = replace(edit attempt.extended, [])
    attempt.tried = 0
  }

  none
}

// Extends the next partial by each of the matches of the handoff that follows it.
fn Attempt.add_handoff(edit self, matches: [Match], edit budget: Budget) fails Problem {
  [:handoff(Handoff { operand, .. }), ..] = @pieces else panic("only a handoff has matches")
  partial = @partials[@tried]
  for found in matches {
    conditions = partial.conditions + [Condition { operand, set: found.numbers }]
    budget.spend(conditions.size)

    // If the text was empty, the handoff's own capital doesn't move on.
    is_capital_due = partial.end.is_capital_due and found.end.is_capital_due
    @extended.push(Partial { end: Position { ..found.end, is_capital_due }, conditions })
  }

  @tried += 1
}

// Only 0 is its own quotient, and only a number below the divisor is its own remainder. So in each
// of these parts a handoff keeps all numbers or none, and no loop is gone round even once. Some may
// be empty.
fn split_by_kept(numbers: Range, divisor: Divisor) -> [Range; 3] {
  Range { low, high } = numbers
  [
    Range { low, high: min(high, 0) },
    Range { low: max(low, 1), high: min(high, i128(divisor) - 1) },
    Range { low: max(low, divisor), high },
  ]
}

// Returns ranges that cover the numbers' remainders, each of which has only one wording.
fn remainder_cases(numbers: Range, divisor: Divisor, form: Form) -> List<Range> {
  require 0 <= numbers.low <= numbers.high

  // Leaving out a remainder would miss its numbers.
  claim every number in numbers.low..=numbers.high {
    any case in result { case.low <= number % divisor <= case.high }
  }

  // A handoff never has more numbers to search than its row had.
  claim every case in result { 0 <= case.high - case.low <= numbers.high - numbers.low }

  first = numbers.low % divisor
  last = numbers.high % divisor
  var cases: List<Range> = if numbers.high - numbers.low >= divisor - 1 {
    [Range { low: 0, high: divisor - 1 }]
  } else if first <= last {
    [Range { low: first, high: last }]
  } else {
    [Range { low: 0, high: last }, Range { low: first, high: divisor - 1 }]
  }

  if cases[0].low == 0 and cases[0].high > 0 and form.depends_on_remainder {
    cases[0].low = 1
    cases.insert(0, Range { low: 0, high: 0 })
  }

  cases
}
