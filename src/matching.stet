// Matches a text against a table, and describes all the numbers that could have been spelled so.

import ./alike { Typed }
import ./capitals
import ./number_sets { Condition, Id, NumberSets, Pattern, Range }
import ./problem { Budget, Link, Loop, Problem }
import ./returns { Returns }
import ./rule_set { Divisor, Form, Row, Table }
import ./template { Piece }

// What a number's text has to be. Offsets are into the text, or are those that Typed gives. Also
// lines count only toward a text that's alike.
pub type Wanted = exactly(Str) | alike(read Typed) | any_spelling

// A capital is due from the start of a handoff that has a ^, until that has some text or ends. The
// offset can't tell, since white space may be alike without moving it.
pub data Position { offset: Size, is_capital_due: Bool = false }

// Asks which numbers in a range have a spelling that's found at this position. The range
// shrinks with each quotient, which is what ends the recursion in a row such as "<q> hundred".
pub data Goal { set: Text, variant: Text, range: Range, start: Position }

// The magnitudes of the numbers whose spelling runs from a goal's start to `end`.
pub data Match { end: Position, numbers: Id }

// The first few pieces of a row's wording match up to `end`, given these conditions.
data Partial { end: Position, conditions: List<Condition> }

// A row that's waiting for one of its handoffs to be matched. `keeps_numbers` says that the handoff
// passes on each of the row's numbers unchanged.
data Waiting { link: Link, keeps_numbers: Bool = false }

pub type Matcher {
  table: read Table,
  wanted: Wanted,
  pub sets: NumberSets = NumberSets.new(),

  // The first loop or missing name that was met. The numbers behind it have no spelling.
  pub readonly obstacle: Problem? = none,
  matches: Map<Goal, List<Match>> = Map(),
  waiting: List<Waiting> = [],

  // These take the place of `matches` when also lines count.
  returns: Returns = Returns.new(),
  matches_by_barred: Map<(Size, List<Int>), List<Match>> = Map(),
}

pub fn Matcher.new(table: Table, wanted: Wanted) -> Matcher { Matcher { table, wanted } }

// Returns the numbers in a range that match each beginning of the text. The range can't have both
// signs.
pub fn Matcher.match_beginnings(
  edit self,
  set: Str,
  variant: Str,
  range: Range,
  edit budget: Budget,
) -> List<Match> fails Problem | TooDeep {
  require range.low >= 0 or range.high < 0

  @match_goal(Goal { set, variant, range, start: Position { offset: 0 } }, edit budget)
}

// Each level of nesting takes four calls: this, `match_rows`, `match_row` and `extend`. With a
// fifth, the prover could no longer show that `max_nesting` levels fit in the stack.
fn Matcher.match_goal(edit self, goal: Goal, edit budget: Budget) -> List<Match>
    fails Problem | TooDeep {
  if @wanted is :alike(_) {
    @returns.enter(goal, is_kept: @waiting.last()?.keeps_numbers == true)
  }

  found = @recall(goal, edit budget) else {
    fresh: List<Match> = if @meets_obstacle(goal) { [] } else { @match_rows(goal, edit budget) }
    @remember(goal, fresh, edit budget)
    fresh
  }

  if @wanted is :alike(_) { @returns.leave(edit budget) }
  found
}

// A number on a loop has no spelling, however it got there. But it may leave the loop by an also
// line, so its accepted texts depend on where it has been.
fn Matcher.recall(self, goal: Goal, edit budget: Budget) -> List<Match>? fails Problem {
  if @wanted is :alike(_) { return try @matches_by_barred.get(@returns.key(edit budget)) }
  try @matches.get(goal)
}

fn Matcher.remember(edit self, goal: Goal, found: [Match], edit budget: Budget) fails Problem {
  if @wanted is :alike(_) {
    @matches_by_barred[@returns.key(edit budget)] = found
  } else {
    @matches[goal] = found
  }
}

fn Matcher.match_rows(edit self, goal: Goal, edit budget: Budget) -> List<Match>
    fails Problem | TooDeep {
  max_depth problem.max_nesting

  table = @table
  set = table.sets[goal.set]
  var by_end = Map<Position, List<Pattern>>(), low = goal.range.low
  while low <= goal.range.high {
    budget.spend()
    high = min(set.last_with_same_row(low), goal.range.high)
    if set.row_for(low) is some(row) {
      magnitudes = if low >= 0 { Range { low, high } } else { Range { low: -high, high: -low } }
      if @wanted is :alike(_) {
        for choice in 0..=table.also_for(row.form(goal.variant)).size {
          if choice > 0 { budget.spend() }
          chosen = table.choice(row, goal.variant, choice)
          if not chosen.form(goal.variant).divides {
            @match_row(goal, chosen, choice, magnitudes, edit by_end, edit budget)
            continue
          }

          for part in split_by_kept(magnitudes, chosen.divisor) {
            if part.low > part.high { continue }
            @match_row(goal, chosen, choice, part, edit by_end, edit budget)
          }
        }
      } else {
        @match_row(goal, row, 0, magnitudes, edit by_end, edit budget)
      }
    }

    low = high + 1
  }

  var found = List<Match>()
  for end, patterns in take by_end { found.push(Match { end, numbers: @sets.add(patterns) }) }
  found
}

// If numbers come back to a set and variant by handoffs that all kept them, then each of them is on
// the loop, and no spelling is lost by giving up on the goal.
fn Matcher.meets_obstacle(edit self, goal: Goal) -> Bool {
  line = @waiting.last()?.link.line
  if problem.missing_name(@table, goal.set, goal.variant, line) is some(missing) {
    if @obstacle is none { @obstacle = missing }
    return true
  }

  for at, row in reverse @waiting {
    if not row.keeps_numbers { break }
    if row.link.set == goal.set and row.link.variant == goal.variant {
      if @obstacle is none {
        @obstacle = :circular(Loop.new(goal.range.low, @waiting[at..].map(each => each.link)))
      }

      return true
    }
  }

  false
}

// Adds a pattern to `by_end` for each way in which the row's wording matches.
fn Matcher.match_row(
  edit self,
  goal: Goal,
  row: Row,
  choice: Size,
  range: Range,
  edit by_end: Map<Position, List<Pattern>>,
  edit budget: Budget,
) {
  form = row.form(goal.variant)
  for remainders in remainder_cases(range, row.divisor, form) {
    pieces = form.template.pieces(remainders.low > 0) else return
    if pieces is [:literal(words), ..] and @after(words, goal.start, edit budget) is none {
      continue
    }

    pattern = Pattern { range, divisor: row.divisor, remainders, conditions: [], choice }
    link = Link { set: goal.set, variant: goal.variant, line: form.line }
    @waiting.push(Waiting { link })
    var partials: List<Partial> = [Partial { end: goal.start, conditions: [] }]
    for piece in pieces {
      // A handoff that keeps a number keeps the smaller ones too, down to zero.
      @waiting[@waiting.size - 1].keeps_numbers = goal.range.low >= 0
        and piece is :handoff(to)
        and row.operand(to.operand, range.high) == range.high
      partials = @extend(partials, piece, goal.variant, pattern, edit budget)
      if partials.is_empty() { break }
    }

    _ = @waiting.pop()

    for Partial { end, conditions } in take partials {
      by_end.get_or_insert(end, []).push(Pattern { ..pattern, conditions })
    }
  }
}

// Returns each way in which one more piece can match.
fn Matcher.extend(
  edit self,
  take partials: List<Partial>,
  piece: Piece,
  variant: Str,
  pattern: Pattern,
  edit budget: Budget,
) -> List<Partial> {
  var extended = List<Partial>()
  for partial in take partials {
    match piece {
      :literal(words) => if @after(words, partial.end, edit budget) is some(end) {
        extended.push(Partial { ..partial, end })
      }
      :handoff(to) => {
        range = pattern.range_of(to.operand)

        // Where any spelling will do, a capital would only split the matches for nothing.
        var start = partial.end
        if to.is_marked and @wanted is not :any_spelling { start.is_capital_due = true }
        goal = Goal { set: to.set, variant: to.variant_from(variant), range, start }
        for found in @match_goal(goal, edit budget) {
          conditions = partial.conditions + [Condition { operand: to.operand, set: found.numbers }]
          budget.spend(conditions.size)

          // If the text was empty, the handoff's own capital doesn't move on.
          is_capital_due = partial.end.is_capital_due and found.end.is_capital_due
          extended.push(Partial { end: Position { ..found.end, is_capital_due }, conditions })
        }
      }
    }
  }

  extended
}

// Returns the position after a literal, if it matches at this one. No literal is empty.
inline fn Matcher.after(self, words: Str, start: Position, edit budget: Budget) -> Position? {
  end = if start.is_capital_due {
    @offset_after_capitalized(words, start.offset, edit budget)
  } else {
    @offset_after(words, start.offset, edit budget)
  }

  Position { offset: try end }
}

// The capital matters even to a text that's alike, since ı isn't alike with its capital, I.
fn Matcher.offset_after_capitalized(self, words: Str, offset: Size, edit budget: Budget) -> Size? {
  (capital, rest) = capitals.split_off_capital(words)
  after_capital = try @offset_after(capital, offset, edit budget)
  @offset_after(rest, after_capital, edit budget)
}

inline fn Matcher.offset_after(self, words: Str, offset: Size, edit budget: Budget) -> Size? {
  match @wanted {
    :exactly(text) => {
      if words.size > text.size - offset { return none }
      budget.spend(words.size / problem.bytes_per_step)
      if text.bytes[offset..].starts_with(words) { offset + words.size } else { none }
    }
    :alike(typed) => typed.after(words, offset, edit budget)
    :any_spelling => offset
  }
}

// Only 0 is its own quotient, and only a number below the divisor is its own remainder. So in each
// of these parts a handoff keeps all numbers or none, and no loop is gone round even once. Some may
// be empty.
fn split_by_kept(numbers: Range, divisor: Divisor) -> [Range; 3] {
  Range { low, high } = numbers
  [
    Range { low, high: min(high, 0) },
    Range { low: max(low, 1), high: min(high, i128(divisor) - 1) },
    Range { low: max(low, divisor), high },
  ]
}

// Returns ranges that cover the numbers' remainders, each of which has only one wording.
fn remainder_cases(numbers: Range, divisor: Divisor, form: Form) -> List<Range> {
  require 0 <= numbers.low <= numbers.high

  // Leaving out a remainder would miss its numbers.
  claim every number in numbers.low..=numbers.high {
    any case in result { case.low <= number % divisor <= case.high }
  }

  // A handoff never has more numbers to search than its row had.
  claim every case in result { 0 <= case.high - case.low <= numbers.high - numbers.low }

  first = numbers.low % divisor
  last = numbers.high % divisor
  var cases: List<Range> = if numbers.high - numbers.low >= divisor - 1 {
    [Range { low: 0, high: divisor - 1 }]
  } else if first <= last {
    [Range { low: first, high: last }]
  } else {
    [Range { low: 0, high: last }, Range { low: first, high: divisor - 1 }]
  }

  if cases[0].low == 0 and cases[0].high > 0 and form.depends_on_remainder {
    cases[0].low = 1
    cases.insert(0, Range { low: 0, high: 0 })
  }

  cases
}
