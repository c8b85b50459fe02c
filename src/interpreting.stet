// Interprets a text as people write it, by finding the numbers that have an accepted text like it.

import ./accepting
import ./alike { Typed }
import ./derivation { Derivation }
import ./matching { Matcher }
import ./meaning
import ./number_sets { Id, Range }
import ./problem { Budget, Problem }
import ./reading
import ./request { Request }
import ./rule_set { Table }
import ./spelling

// `spelling` is the number's proper one. `derivation` is that of an accepted text that's like the
// one that was given, and it's the spelling's own if that will do.
pub data Interpretation { number: Int, spelling: Text, derivation: Derivation }

pub fn interpret(table: Table, set: Str, variant: Str, text: Str, max_steps: Int) -> Interpretation
    fails Problem {
  var budget = Budget.new(max_steps)
  {
    by_exact_spelling(table, set, variant, text, edit budget)
      else by_accepted_texts(table, set, variant, text, edit budget)
  } catch TooDeep(_) {
    fail Problem.too_deep
  }
}

fn by_exact_spelling(
  table: Table,
  set: Str,
  variant: Str,
  text: Str,
  edit budget: Budget,
) -> Interpretation? fails Problem {
  // A broken row needn't keep another number from fitting. If none does, it will be met again.
  numbers = reading.search(table, set, variant, text, 2, edit budget) catch failure {
    if is_obstacle(failure) { return none }
    fail failure
  }

  if numbers is [first, second] { fail Problem.ambiguous(first, second) }
  number = try numbers.first()
  spelled = spelling.spell_within(table, Request { set, variant, number }, edit budget)
  if spelled.text != text { panic("a number that matches a text spells to it") }
  Interpretation { number, spelling: spelled.text, derivation: spelled }
}

fn is_obstacle(failure: Problem) -> Bool {
  failure is :circular(_) | :missing_set(_) | :missing_variant(_)
}

fn by_accepted_texts(
  table: Table,
  set: Str,
  variant: Str,
  text: Str,
  edit budget: Budget,
) -> Interpretation fails Problem | TooDeep {
  typed = Typed.new(text)
  var search = Search.new(table, set, variant, typed, edit budget)
  fits = search.fits(typed.whole_extent(), 2, edit budget)
  if fits is [first, second] { fail Problem.ambiguous(first.number, second.number) }
  fit = fits.first() else fail search.failure(typed, edit budget)
  number = fit.number
  if alike.are_alike(fit.spelling.text, text) {
    return Interpretation { number, spelling: fit.spelling.text, derivation: fit.spelling }
  }

  var above = List<Request>()
  derivation = accepting.derive(
    table,
    Request { set, variant, number },
    wants_capital: false,
    fit.among,
    edit search.matcher.sets,
    edit above,
    edit budget,
  )
  if not alike.are_alike(derivation.text, text) { panic("a number that matches a text fits it") }
  Interpretation { number, spelling: fit.spelling.text, derivation }
}

// The numbers that have an accepted text like each beginning of a text.
type Search {
  table: read Table,
  set: Str,
  variant: Str,
  matcher: Matcher,

  // Their magnitudes, by the beginning's extent and by whether they're negative.
  candidates: Map<(Size, Bool), Id>,

  // This finds which numbers have a spelling, and is only used once a candidate has had none.
  speller: Matcher,

  // The first loop or missing name that was met, in matching or in spelling a candidate.
  obstacle: Problem?,
}

// A candidate that has a spelling, and the set in which it was found.
data Fit { number: Int, spelling: Derivation, among: Id }

fn Search.new(table: Table, set: Str, variant: Str, typed: Typed, edit budget: Budget) -> Search
    fails Problem {
  var matcher = Matcher.new(table, :alike(typed)), candidates = Map<(Size, Bool), Id>()
  for range in [reading.upward, reading.downward] {
    for found in matcher.match_beginnings(set, variant, range, edit budget) {
      key = (typed.extent(found.end.offset) else continue, range.high < 0)
      candidates[key] = if candidates.get(key) is some(earlier) {
        matcher.sets.union(earlier, found.numbers)
      } else {
        found.numbers
      }
    }
  }

  obstacle = matcher.obstacle
  speller = Matcher.new(table, :any_spelling)
  Search { table, set, variant, matcher, candidates, speller, obstacle }
}

// Returns up to `max_count` of the numbers that a beginning fits, in reading's order.
fn Search.fits(edit self, extent: Size, max_count: Size, edit budget: Budget) -> List<Fit>
    fails Problem | TooDeep {
  claim identical(@table, old @table) and @set == old @set and @variant == old @variant
  claim if succeeds {
    every fit in result {
      meaning.spells(fit.spelling, @table, Request {
        set: @set,
        variant: @variant,
        number: fit.number,
      })
    }
  }

  var fits = List<Fit>()
  for is_negative in [false, true] {
    candidates = @candidates.get((extent, is_negative)) else continue
    var from: i128 = 0
    while fits.size < max_count and from <= 1 << 63 {
      decreases (1 << 63) - from

      magnitude = @matcher.sets.least(candidates, from, edit budget) else break
      number = Int(if is_negative { -magnitude } else { magnitude })
      if @spell(number, edit budget) is some(spelled) {
        fits.push(Fit { number, spelling: spelled, among: candidates })
        from = magnitude + 1
      } else {
        from = @skip_unspelled(candidates, magnitude, is_negative, edit budget)
      }
    }
  }

  fits
}

// An also line can match a number whose own wording leads to no spelling.
fn Search.spell(edit self, number: Int, edit budget: Budget) -> Derivation? fails Problem {
  asked = Request { set: @set, variant: @variant, number }
  spelling.spell_within(@table, asked, edit budget) catch failure {
    if failure is :too_many_steps(_) | :too_deep { fail failure }
    if is_obstacle(failure) and @obstacle is none { @obstacle = failure }
    return none
  }
}

// Returns the next magnitude that's worth trying, after a candidate with no spelling. Billions more
// may follow it, so this finds the spelled numbers in its part of its row all at once.
fn Search.skip_unspelled(
  edit self,
  candidates: Id,
  magnitude: i128,
  is_negative: Bool,
  edit budget: Budget,
) -> i128 fails Problem | TooDeep {
  claim if succeeds { result > magnitude }

  pattern =
    @matcher.sets.pattern_with(candidates, magnitude, edit budget) else panic("the number matched")
  Range { low, high } = pattern.range
  if magnitude >= high { return magnitude + 1 }
  range = if is_negative { Range { low: -high, high: -low } } else { pattern.range }
  [spelled] = @speller.match_beginnings(@set, @variant, range, edit budget) else return high + 1
  @speller.sets.least(spelled.numbers, magnitude + 1, edit budget) else high + 1
}

// Returns the problem with a text that no number fits. It may well be what some broken rules were
// meant to accept, so the table gets the blame if any were met.
fn Search.failure(edit self, typed: Typed, edit budget: Budget) -> Problem fails Problem | TooDeep {
  var part = typed.trimmed
  extents = Set.of(@candidates.keys().map(((extent, _)) => extent)).keys().sorted()
  for extent in reverse extents {
    if @obstacle is not none { break }
    if extent < typed.whole_extent() and not @fits(extent, 1, edit budget).is_empty() {
      part = typed.rest(extent)
      break
    }
  }

  @obstacle else :not_understood(part)
}
