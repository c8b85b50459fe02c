// Interprets texts as a user of the package would.

import spellout { Missing, Rules }

const english: Str = embed "../tables/english.rules"
const roman: Str = embed "../tables/roman.rules"
const russian: Str = embed "../tables/russian.rules"

// Parses a table that has " / " for each line break.
fn small(source: Str) -> Rules { spellout.parse(source.replace(" / ", "\n")) }

test "capitals and gaps don't matter, except to reading" {
  rules = spellout.parse(english)
  found =
    rules.interpret("cardinal", each("twenty-one", "Twenty-One", "twenty one", "  TWENTY - ONE "))
  expect found.number == 21 and found.spelling == "twenty-one"
  expect found.derivation == rules.spell("cardinal", 21)
  expect rules.interpret("cardinal", "One Thousand, Two Hundred Fifty").number == 1250
  expect rules.interpret("cardinal", "One thousand two hundred").number == 1200
  expect rules.read("cardinal", "Twenty-One") fails :unreadable
}

test "capitals don't matter in any script" {
  found = spellout.parse(roman).interpret("roman", "mcmxciv")
  expect found.number == 1994 and found.spelling == "MCMXCIV"
  expect spellout.parse(russian).interpret("cardinal", "ДВАДЦАТЬ ОДНА", "feminine").number == 21
}

test "the ends of Int are interpreted" {
  rules = spellout.parse(english)
  number = each(Int.min_value(), Int.max_value())
  expect rules.interpret("cardinal", rules.spell("cardinal", number).text.upper_ascii()).number
    == number
}

test "whole texts are compared, however the rows divide them up" {
  rules = small(`set s / =1: " a <n t>- b " / =2: <n t>c / =3: -d, / set t / 0: " "`)
  (text, number) = each(("A B", 1), ("c", 2), (" , d - ", 3))
  expect rules.interpret("s", text).number == number
  expect rules.interpret("s", each("ab", "-a b", "a b,", ",c", "d", "-d")) fails :not_understood(_)
}

test "an exact spelling comes first, and otherwise nothing is guessed" {
  rules = small("set s / =-1: ab / =1: a-b / =2: a b / =3: a b / =-2: AB / =4: aB")
  expect rules.interpret("s", "a-b").number == 1 and rules.interpret("s", "AB").number == -2
  expect rules.interpret("s", "a b") fails :ambiguous(2, 3)
  expect rules.interpret("s", each("a,b", "a-b ")) fails :ambiguous(1, 2)
  expect rules.interpret("s", "Ab") fails :ambiguous(4, -1)
}

test "the part not understood follows the longest beginning that fits" {
  (text, part) = each(
    ("two hundred Fourty five", "Fourty five"),
    ("one hundred and", "and"),
    ("five,", ","),
    (" five - ", " -"),
    ("minus five,  6 7 ", "6 7"),
    ("twentyone", "twentyone"),
    ("-five", "-five"),
    (" minus zero ", "minus zero"),
    (" ", ""),
  )

  expect spellout.parse(english).interpret("cardinal", text) fails :not_understood(part)
}

test "a beginning may fit several numbers or be empty, but can't end inside a gap" {
  expect small("set s / 0: many").interpret("s", "Many more") fails :not_understood("more")
  expect small("set s / 0:").interpret("s", "-five") fails :not_understood("five")
  expect small("set s / 0: a,").interpret("s", "a, b") fails :not_understood("a, b")
}

test "a loop or a missing name gets the blame, unless a number fits" {
  rules = small("set s / =0: x / =1: y<n t> / =2: z<n>")
  expect rules.interpret("s", "X").number == 0
  expect rules.interpret("s", "x y") fails :not_understood("y")
  expect rules.interpret("s", "Y") fails :missing_set(Missing { name: "t", line: 3 })
  expect rules.interpret("s", "Z") fails :circular(found)
    and rules.spell("s", 2) fails :circular(found)
  expect rules.interpret("t", "x") fails :missing_set(Missing { name: "t", line: none })
  expect rules.interpret("s", "x", "f") fails :missing_variant(Missing { name: "f", line: none })
}

test "one limit covers reading, searching and spelling" {
  rules = small("set s / =0: x")
  expect rules.read("s", "x", max_steps: 8) == 0

  // Spelling takes one step more. If reading finds nothing, that has taken three.
  (text, steps) = each(("x", 9), ("X", 12))
  expect rules.interpret("s", text, max_steps: steps).number == 0
  expect rules.interpret("s", text, max_steps: steps - 1) fails :too_many_steps(steps - 1)
}
