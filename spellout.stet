// Spells whole numbers by rule sets that you write. README.md describes their format.

pub module

import ./src/alike
import ./src/checking
import ./src/derivation
import ./src/failing
import ./src/interpreting
import ./src/meaning
import ./src/parser
import ./src/problem
import ./src/reading
import ./src/request { Request }
import ./src/rule_set
import ./src/spelling
import ./src/template

pub type SyntaxError = parser.SyntaxError

pub type Derivation = derivation.Derivation
pub type Heading = rule_set.Heading
pub type Part = derivation.Part
pub type Operand = template.Operand
pub type Number = rule_set.Number
pub type Interpretation = interpreting.Interpretation

pub type Problem = problem.Problem
pub type Missing = problem.Missing
pub type Loop = problem.Loop
pub type Link = problem.Link
pub type Unspelled = problem.Unspelled

// The variant that uses each row's own wording.
pub const plain: Str = rule_set.plain

// Spelling a number in a real language takes fewer than a hundred steps.
pub const default_max_steps = 1_000_000

// A check tries many numbers, but its steps are smaller.
pub const default_max_check_steps = 10_000_000

// A table of named rule sets.
pub type Rules { table: rule_set.Table }

pub fn parse(source: Str) -> Rules fails SyntaxError {
  claim terminates

  Rules { table: parser.parse(source) }
}

// Returns the names of the sets, in the order in which they were written.
pub fn Rules.sets(self) -> List<Text> { @table.sets.keys() }

// Returns the names of the variants, starting with "plain".
pub fn Rules.variants(self) -> List<Text> { @table.variants.keys() }

// Lists the missing sets and variants, and the loops. If there are none, then no number can run
// into one. If the search for loops takes more than `max_steps`, the list ends with that problem.
pub fn Rules.check(self, max_steps: Int = default_max_check_steps) -> List<Problem> {
  claim terminates

  checking.check(@table, max_steps)
}

// Spells a number by the named set. The result has the text, and the rows that gave it.
pub fn Rules.spell(
  self,
  set: Str,
  number: Int,
  variant: Str = plain,
  max_steps: Int = default_max_steps,
) -> Derivation fails Problem {
  spec asked = Request { set, variant, number }
  claim terminates
  claim if succeeds { meaning.spells(result, @table, asked) }
  claim if fails failure {
    failure == :too_many_steps(max_steps) or failing.runs_into(@table, asked, failure)
  }

  claim if succeeds { meaning.steps(result) <= max_steps }
  claim if fails :too_many_steps(_) {
    every found: Derivation {
      if meaning.spells(found, @table, asked) { meaning.steps(found) > max_steps }
    }
  }

  // Only a limit keeps a caller from a spelling that the table has.
  claim if failing.has_spelling(@table, asked) {
    succeeds or fails :too_deep | :too_many_steps(_)
  } by {
    if fails failure { failing.only_depth_stops_a_spelling(@table, asked, failure) }
  }

  spelling.spell(@table, Request { set, variant, number }, max_steps)
}

// Returns the one number that spells to exactly this text. It fails if none does, or several do.
pub fn Rules.read(
  self,
  set: Str,
  text: Str,
  variant: Str = plain,
  max_steps: Int = default_max_steps,
) -> Int fails Problem {
  claim terminates
  claim if succeeds { @spell(set, result, variant, max_steps).text == text }

  // It never picks one of two numbers that were found, or passes over the only one.
  claim if @read_all(set, text, 2, variant, max_steps) returns found {
    match found {
      [] => fails :unreadable
      [number] => succeeds and result == number
      [first, second, ..] => fails :ambiguous(first, second)
    }
  } else {
    fails
  }

  numbers = @read_all(set, text, 2, variant, max_steps)

  // Without this step, proving that the number spells to the text takes a long search.
  prove if numbers is [only] { numbers.has(only) }
  match numbers {
    [] => fail :unreadable
    [number] => number
    [first, second, ..] => fail :ambiguous(first, second)
  }
}

// Returns the first `max_count` numbers that spell to exactly this text, from zero upward and then
// from -1 downward. There has to be a count, since a row such as "5: many" has no end of them.
pub fn Rules.read_all(
  self,
  set: Str,
  text: Str,
  max_count: Size,
  variant: Str = plain,
  max_steps: Int = default_max_steps,
) -> List<Int> fails Problem {
  claim terminates
  claim if succeeds {
    result.size <= max_count and meaning.is_in_reading_order(result)
  }

  claim if succeeds {
    every at, number in result { not result[..at].has(number) }
  }

  claim if succeeds {
    every number in result { @spell(set, number, variant, max_steps).text == text }
  }

  reading.read_all(@table, set, variant, text, max_count, max_steps)
}

// Returns the number that a text stands for, as people write it: in any capitals, with any gaps
// of the right kinds, and in the wordings of the table's also lines. An exact spelling comes first.
// It fails if several numbers fit, or with the part that isn't understood if none does.
pub fn Rules.interpret(
  self,
  set: Str,
  text: Str,
  variant: Str = plain,
  max_steps: Int = default_max_steps,
) -> Interpretation fails Problem {
  claim terminates
  claim if succeeds {
    meaning.is_spelling(result.spelling, @table, Request { set, variant, number: result.number })
  }

  claim if succeeds { alike.are_alike(result.derivation.text, text) }
  claim if succeeds {
    if alike.are_alike(result.spelling, text) {
      meaning.spells(result.derivation, @table, Request { set, variant, number: result.number })
    } else {
      meaning.accepts(
        result.derivation,
        @table,
        Request { set, variant, number: result.number },
        [],
        has_capital: false,
      )
    }
  }

  interpreting.interpret(@table, set, variant, text, max_steps)
}
