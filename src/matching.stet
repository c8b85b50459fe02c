// Matches a text against a table, and describes all the numbers that could have been spelled so.
//
// Each goal gets a task, which tries the rows of its set. When a wording hands on to a goal whose
// matches aren't known yet, the task waits for that goal's own. The tasks are kept in a list, since
// a recursion this deep wouldn't fit in JavaScript's or Wasm's stack.

import ./match_cache { MatchCache }
import ./number_sets { Condition, Id, NumberSets, Pattern, Range }
import ./problem { Budget, Link, Loop, Problem }
import ./rule_set { Divisor, Form, Row, Table }
import ./template { Handoff, Piece }
import ./wanted { Position, Wanted }

// Asks which numbers in a range have a spelling that's found at this position. The range
// shrinks with each quotient, so a row such as "<q> hundred" leads to only a few more goals.
pub data Goal { set: Text, variant: Text, range: Range, start: Position }

// The magnitudes of the numbers whose spelling runs from a goal's start to `end`.
pub data Match { end: Position, numbers: Id }

// The first few pieces of a row's wording match up to `end`, given these conditions.
data Partial { end: Position, conditions: List<Condition> }

// One time that a goal is asked for. `id` is the goal's in the cache. The tasks from `held_from` on
// are its *holders*: each has handed all of its numbers on unchanged, down to this goal.
pub data Visit { goal: Goal, id: Size, held_from: Size }

// `above` has all of the tasks that are waiting for this visit.
pub fn Visit.holders(self, above: [Task]) -> [Task] { above[@held_from..] }

// A goal that's being matched. Its rows from `low` on haven't been begun. `attempts` has what's
// left to try of the row before those, with the next one last. `line` is that of the wording that's
// being tried, and `paused` has its attempt while that waits for a handoff's matches.
pub type Task {
  table: read Table,
  pub readonly visit: Visit,
  low: i128,
  attempts: List<Attempt> = [],
  line: Int = 0,
  paused: Attempt? = none,
  by_end: Map<Position, List<Pattern>> = Map(),
}

// A wording that's being matched. `pieces` are those that come after `partials`. The first piece
// has been tried after `tried` of them, which gave `extended`.
data Attempt {
  row: read Row,
  line: Int,
  pattern: Pattern,
  pieces: [Piece],
  partials: List<Partial>,
  tried: Size = 0,
  extended: List<Partial> = [],
}

pub type Matcher {
  table: read Table,
  wanted: Wanted,
  pub sets: NumberSets = NumberSets.new(),

  // The first loop or missing name that was met. The numbers behind it have no spelling.
  pub readonly obstacle: Problem? = none,
  cache: MatchCache,
}

pub fn Matcher.new(table: Table, wanted: Wanted) -> Matcher {
  Matcher { table, wanted, cache: MatchCache.new(wanted.counts_also_lines()) }
}

// Returns the numbers in a range that match each beginning of the text. The range can't have both
// signs.
pub fn Matcher.match_beginnings(
  edit self,
  set: Str,
  variant: Str,
  range: Range,
  edit budget: Budget,
) -> List<Match> fails Problem {
  require range.low >= 0 or range.high < 0

  goal = Goal { set, variant, range, start: Position { offset: 0 } }
  first = Visit { id: @cache.id_of(goal), goal, held_from: 0 }
  var tasks = List<Task>()
  if @known_matches(first, tasks, edit budget) is some(found) { return found }

  // Each task waits for the next.
  tasks.push(@begin(first, edit budget))
  loop {
    decreases 2 * budget.left() + tasks.size

    if @advance(edit tasks, edit budget) is some(inner) {
      if tasks.size >= problem.max_nesting { fail :too_deep }
      tasks.push(@begin(inner, edit budget))
    } else {
      done = tasks.remove(tasks.size - 1)
      found = @finish(done, tasks, edit budget)
      edit task = tasks.last() else return found
      edit attempt = task.paused else panic("a task only waits for a handoff")
      attempt.add_handoff(found, edit budget)
    }
  }
}

// Returns a goal's matches, unless its rows have to be tried.
fn Matcher.known_matches(
  edit self,
  visit: Visit,
  above: [Task],
  edit budget: Budget,
) -> List<Match>? fails Problem {
  claim if succeeds { budget.left() <= (old budget).left() }

  if @cache.recall(visit, above, edit budget) is some(found) { return found }
  if not @meets_obstacle(visit, above) { return none }
  @cache.remember(visit, above, [], edit budget)
  List<Match>()
}

// If numbers come back to a holder's set and variant, then each of them is on the loop, and no
// spelling is lost by giving up on the goal.
fn Matcher.meets_obstacle(edit self, visit: Visit, above: [Task]) -> Bool {
  goal = visit.goal
  if problem.missing_name(@table, goal.set, goal.variant, above.last()?.line) is some(missing) {
    if @obstacle is none { @obstacle = missing }
    return true
  }

  holders = visit.holders(above)
  first = holders.find_last_where(holder => {
    holder.visit.goal.set == goal.set and holder.visit.goal.variant == goal.variant
  }) else return false

  if @obstacle is none {
    @obstacle = :circular(Loop.new(goal.range.low, holders[first..].map(holder => holder.link())))
  }

  true
}

fn Task.link(self) -> Link {
  Link { set: @visit.goal.set, variant: @visit.goal.variant, line: @line }
}

fn Matcher.begin(edit self, take visit: Visit, edit budget: Budget) -> Task fails Problem {
  claim if succeeds { budget.left() < (old budget).left() }

  var task = Task { table: @table, low: visit.goal.range.low, visit }
  @next_row(edit task, edit budget)
  task
}

// Works on the last task until it's done, or returns a visit whose rows have to be tried first.
fn Matcher.advance(edit self, edit tasks: List<Task>, edit budget: Budget) -> Visit? fails Problem {
  claim if succeeds {
    budget.left() <= (old budget).left() and tasks.size == old tasks.size
  }

  last = tasks.size - 1
  loop {
    decreases budget.left()

    loop {
      decreases tasks[last].attempts.size + if tasks[last].paused is none { 0 } else { 1 }

      // The attempt is taken out while it's extended, since that has to read all of the tasks.
      var attempt = tasks[last].paused.take() else tasks[last].attempts.pop() else break
      tasks[last].line = attempt.line
      if @extend(edit attempt, tasks, edit budget) is some(inner) {
        tasks[last].paused = attempt
        return inner
      }

      tasks[last].add_patterns(attempt)
    }

    if not tasks[last].has_rows_left() { return none }
    @next_row(edit tasks[last], edit budget)
  }
}

fn Task.has_rows_left(self) -> Bool { @low <= @visit.goal.range.high }

// Keeps each way in which a finished attempt matched. It's `inline` for JavaScript's speed.
inline fn Task.add_patterns(edit self, take attempt: Attempt) {
  Attempt { pattern, partials, .. } = take attempt
  for Partial { end, conditions } in take partials {
    @by_end.get_or_insert(end, []).push(Pattern { ..pattern, conditions })
  }
}

fn Matcher.finish(edit self, take task: Task, above: [Task], edit budget: Budget) -> List<Match>
    fails Problem {
  claim if succeeds { budget.left() <= (old budget).left() }

  var found = List<Match>()
  for end, patterns in take task.by_end { found.push(Match { end, numbers: @sets.add(patterns) }) }
  @cache.remember(task.visit, above, found, edit budget)
  found
}

// Goes on to the next row that has a wording worth trying, if any does, and lists its attempts.
fn Matcher.next_row(self, edit task: Task, edit budget: Budget) fails Problem {
  claim if succeeds { budget.left() < (old budget).left() }

  table = task.table
  set = table.sets[task.visit.goal.set]
  loop {
    decreases budget.left()

    budget.spend()
    low = task.low
    high = min(set.last_with_same_row(low), task.visit.goal.range.high)
    if set.row_for(low) is some(row) {
      magnitudes = if low >= 0 { Range { low, high } } else { Range { low: -high, high: -low } }
      if @wanted.counts_also_lines() {
        @add_accepted_wordings(edit task, row, magnitudes, edit budget)
      } else {
        @add_attempts(edit task, row, 0, magnitudes, edit budget)
      }
    }

    task.low = high + 1
    if not task.attempts.is_empty() or not task.has_rows_left() { break }
  }

  task.attempts.reverse()
}

// Adds the attempts for the row's wording, and for each of that wording's also lines.
fn Matcher.add_accepted_wordings(
  self,
  edit task: Task,
  row: Row,
  range: Range,
  edit budget: Budget,
) {
  from row
  claim if succeeds { budget.left() <= (old budget).left() }

  table = task.table
  for choice in 0..=table.also_for(row.form(task.visit.goal.variant)).size {
    if choice > 0 { budget.spend() }
    chosen = table.choice(row, task.visit.goal.variant, choice)
    if chosen.form(task.visit.goal.variant).divides {
      for part in split_by_kept(range, chosen.divisor) {
        if part.low <= part.high { @add_attempts(edit task, chosen, choice, part, edit budget) }
      }
    } else {
      @add_attempts(edit task, chosen, choice, range, edit budget)
    }
  }
}

// Adds an attempt for each way that a wording's brackets can go, unless it plainly doesn't match.
fn Matcher.add_attempts(
  self,
  edit task: Task,
  row: Row,
  choice: Size,
  range: Range,
  edit budget: Budget,
) {
  from row
  claim if succeeds { budget.left() <= (old budget).left() }

  form = row.form(task.visit.goal.variant)
  start = task.visit.goal.start

  // Most rows are one word, and are passed over before their remainders are worked out.
  if not form.depends_on_remainder {
    if not @wanted.may_match(form.template.pieces(true) else return, start, edit budget) { return }
  }

  for remainders in remainder_cases(range, row.divisor, form) {
    pieces = form.template.pieces(remainders.low > 0) else return
    if form.depends_on_remainder and not @wanted.may_match(pieces, start, edit budget) { continue }
    task.attempts.push(Attempt {
      row,
      line: form.line,
      pattern: Pattern { range, divisor: row.divisor, remainders, conditions: [], choice },
      pieces,
      partials: [Partial { end: start, conditions: [] }],
    })
  }
}

// Matches what's left of the last task's attempt, or returns a visit whose rows have to be tried
// first.
fn Matcher.extend(edit self, edit attempt: Attempt, tasks: [Task], edit budget: Budget) -> Visit? {
  claim if succeeds { budget.left() <= (old budget).left() }

  own = tasks[tasks.size - 1].visit
  while attempt.pieces is [piece, ..] and not attempt.partials.is_empty() {
    match piece {
      :literal(words) => for partial in replace(edit attempt.partials, []) {
        end = @wanted.after(words, partial.end, edit budget) else continue
        attempt.extended.push(Partial { ..partial, end })
      }
      :handoff(to) => {
        // A handoff that keeps a number keeps the smaller ones too, down to zero.
        high = attempt.pattern.range.high
        is_kept = own.goal.range.low >= 0 and attempt.row.operand(to.operand, high) == high
        held_from = if is_kept { own.held_from } else { tasks.size }
        range = attempt.pattern.range_of(to.operand)
        while attempt.tried < attempt.partials.size {
          var start = attempt.partials[attempt.tried].end
          if to.is_marked and @wanted.minds_capitals() { start.is_capital_due = true }
          goal = Goal { set: to.set, variant: to.variant_from(own.goal.variant), range, start }
          inner = Visit { id: @cache.id_of(goal), goal, held_from }
          found = @known_matches(inner, tasks, edit budget) else return inner
          attempt.add_handoff(found, edit budget)
        }
      }
    }

    attempt.pieces = attempt.pieces[1..]
    attempt.partials = replace(edit attempt.extended, [])
    attempt.tried = 0
  }

  none
}

// Extends the next partial by each of the matches of the handoff that follows it.
fn Attempt.add_handoff(edit self, matches: [Match], edit budget: Budget) fails Problem {
  [:handoff(Handoff { operand, .. }), ..] = @pieces else panic("only a handoff has matches")
  partial = @partials[@tried]
  for found in matches {
    conditions = partial.conditions + [Condition { operand, set: found.numbers }]
    budget.spend(conditions.size)

    // If the text was empty, the handoff's own capital doesn't move on.
    is_capital_due = partial.end.is_capital_due and found.end.is_capital_due
    @extended.push(Partial { end: Position { ..found.end, is_capital_due }, conditions })
  }

  @tried += 1
}

// Only 0 is its own quotient, and only a number below the divisor is its own remainder. So in each
// of these parts a handoff keeps all numbers or none, and no loop is gone round even once. Some may
// be empty.
fn split_by_kept(numbers: Range, divisor: Divisor) -> [Range; 3] {
  Range { low, high } = numbers
  [
    Range { low, high: min(high, 0) },
    Range { low: max(low, 1), high: min(high, i128(divisor) - 1) },
    Range { low: max(low, divisor), high },
  ]
}

// Returns ranges that cover the numbers' remainders, each of which has only one wording.
fn remainder_cases(numbers: Range, divisor: Divisor, form: Form) -> List<Range> {
  require 0 <= numbers.low <= numbers.high

  // Leaving out a remainder would miss its numbers.
  claim every number in numbers.low..=numbers.high {
    any case in result { case.low <= number % divisor <= case.high }
  }

  // A handoff never has more numbers to search than its row had.
  claim every case in result { 0 <= case.high - case.low <= numbers.high - numbers.low }

  first = numbers.low % divisor
  last = numbers.high % divisor
  var cases: List<Range> = if numbers.high - numbers.low >= divisor - 1 {
    [Range { low: 0, high: divisor - 1 }]
  } else if first <= last {
    [Range { low: first, high: last }]
  } else {
    [Range { low: 0, high: last }, Range { low: first, high: divisor - 1 }]
  }

  if cases[0].low == 0 and cases[0].high > 0 and form.depends_on_remainder {
    cases[0].low = 1
    cases.insert(0, Range { low: 0, high: 0 })
  }

  cases
}
