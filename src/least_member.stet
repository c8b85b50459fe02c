// Finds the least member of a set from some number on, without trying the numbers one by one.
//
// A set's least member is the least that any of its patterns has. For each pattern, a *climb* moves
// a number up past those that can't be in it, by three *scans* in turn:
//
// 1. The quotient scan finds the next quotient that the pattern allows. The number moves up to the
//    first that has it.
// 2. The remainder scan does the same for the remainder. If that quotient has none left, the climb
//    starts again from the next quotient.
// 3. The whole scan does the same for the number itself. If it stays where it is, then all three
//    agree, and it's a member. Otherwise the climb starts again from where it got to.
//
// Take a divisor of 100, the quotients 2 and 7, and the remainders 0 and 40. From 250, the quotient
// 2 will do, but it has no remainder from 50 on. From 300, the quotient 7 moves the number to 700,
// and the remainder 0 leaves it there.
//
// Each condition that a scan tries asks this same question of another set. A recursion that deep
// wouldn't fit in Wasm's stack. So a climb that needs a new answer *pauses*, and keeps its place in
// its own fields. `least` finds that answer with another climb, and then resumes it.

part of number_sets

// Asks for the least member of a set that's at least `from`.
data Question { set: Id, from: i128 }

// How far a scan, or a climb through one pattern, has got.
type Progress = found(i128) | exhausted | paused(Question)

// The work on one question. `best` is the least member in the set's patterns before `at`. In that
// one, the numbers below `number` have been ruled out. `scan` is none between rounds of scans.
type Climb {
  question: Question,
  best: i128? = none,
  at: Size = 0,
  number: i128,
  scan: Scan? = none,
}
  claim @number >= @question.from and if @best is some(found) { found >= @question.from }

// Looks for the least value in a range that meets all of a pattern's conditions on one operand. It
// passes over the conditions until none moves the value. This pass began at `proposed`, and its
// first `passed` conditions have moved that up to `value`.
type Scan { operand: Operand, range: Range, proposed: i128, value: i128, passed: Size = 0 }
  claim @range.low <= @proposed <= @value

// Returns the least member of a set that's at least `from`.
pub fn NumberSets.least(edit self, set: Id, from: i128, edit budget: Budget) -> i128?
    fails Problem {
  claim if succeeds and result is some(found) { found >= from }

  asked = Question { set, from }
  if @answers.get(asked) is some(answer) { return answer }

  // Each climb has paused for the next one's answer.
  var climbs: List<Climb> = [Climb.new(asked, self, edit budget)]
  while edit climbs.last() is some(climb) {
    decreases 2 * budget.left() + climbs.size

    if climb.resume(self, edit budget) is some(question) {
      if climbs.size >= problem.max_nesting { fail :too_deep }
      climbs.push(Climb.new(question, self, edit budget))
    } else {
      @answers[climb.question] = climb.best
      _ = climbs.pop()
    }
  }

  @answers[asked]
}

// Each pattern is a step, and even an empty set takes one.
fn Climb.new(question: Question, sets: NumberSets, edit budget: Budget) -> Climb fails Problem {
  budget.spend(max(sets.unions[question.set].size, 1))
  Climb { question, number: question.from }
}

// Goes through the patterns that are left. If it has to pause, it returns the question to answer.
fn Climb.resume(edit self, sets: NumberSets, edit budget: Budget) -> Question? fails Problem {
  patterns = sets.unions[@question.set]
  while @at < patterns.size {
    pattern = patterns[@at]
    is_too_high = @best is some(best) and best <= pattern.range.low
    if not is_too_high {
      match @through(pattern, sets, edit budget) {
        :found(member) => @best = min(member, @best else member)
        :exhausted => {}
        :paused(question) => return question
      }
    }

    self = Climb { ..self, at: @at + 1, number: @question.from, scan: none }
  }

  none
}

// Moves the number up to the pattern's next member, by the three scans.
fn Climb.through(edit self, pattern: Pattern, sets: NumberSets, edit budget: Budget) -> Progress
    fails Problem {
  Pattern { range, divisor, remainders, conditions, .. } = pattern
  loop {
    decreases 2 * budget.left() + if @scan?.operand == :remainder { 1 } else { 0 }

    if @scan is none {
      @number = max(@number, range.low)
      if @number > range.high { return :exhausted }
      @scan = Scan.new(:quotient, Range { low: @number / divisor, high: range.high / divisor })
    }

    edit scan = @scan else panic("a scan has just begun")
    progress = scan.resume(conditions, sets, edit budget)
    match (scan.operand, progress) {
      (:quotient, :found(quotient)) => {
        base = quotient * divisor
        low = max(remainders.low, @number - base)
        @number = base + low
        @scan = Scan.new(:remainder, Range { ..remainders, low })
      }
      (:remainder, :found(remainder)) => {
        @number += remainder - scan.range.low
        @scan = Scan.new(:whole, Range { ..range, low: @number })
      }
      // A larger quotient can only help if some remainders weren't tried.
      (:remainder, :exhausted) if scan.range != remainders => {
        @number += divisor - @number % divisor
        @scan = none
      }
      (:whole, :found(number)) => {
        if number == scan.range.low { return :found(@number) }
        @number += number - scan.range.low
        @scan = none
      }
      (_, :exhausted | :paused(_)) => return progress
    }
  }
}

fn Scan.new(operand: Operand, range: Range) -> Scan {
  Scan { operand, range, proposed: range.low, value: range.low }
}

// Each pass is a step, which is paid when it ends so that a pause doesn't pay twice.
fn Scan.resume(
  edit self,
  conditions: [Condition],
  sets: NumberSets,
  edit budget: Budget,
) -> Progress fails Problem {
  while @proposed <= @range.high {
    decreases budget.left()

    for Condition { operand, set } in conditions[@passed..] {
      if operand == @operand {
        question = Question { set, from: @value }
        answer = sets.answers.get(question) else return :paused(question)
        @value = answer else {
          budget.spend()
          return :exhausted
        }
      }

      @passed += 1
    }

    budget.spend()
    if @value == @proposed { return :found(@value) }
    @proposed = @value
    @passed = 0
  }

  :exhausted
}
