// Interprets texts as a user of the package would.

import spellout { Missing }
import ./helpers/tables { english, roman, russian, small }

test "capitals and how a join is typed don't matter, except to reading" {
  rules = spellout.parse(english)
  found =
    rules.interpret("cardinal", each("twenty-one", "Twenty-One", "twenty one", "  TWENTY-  ONE "))
  expect found.number == 21 and found.spelling == "twenty-one"
  expect found.derivation == rules.spell("cardinal", 21)
  expect rules.interpret("cardinal", "One Thousand, Two Hundred Fifty").number == 1250
  expect rules.interpret("cardinal", "One thousand two hundred").number == 1200
  expect rules.read("cardinal", "Twenty-One") fails :unreadable
}

test "a comma or a dash isn't a minus sign" {
  rules = small("set s / negative: -<n> / =5: 5")
  expect rules.interpret("s", " -5").number == -5
  text = each(",5", "--5")
  expect rules.interpret("s", text) fails :not_understood(text)
}

test "a gap's kind is that of the whole run, even if two rows share it" {
  rules = small(`set s / =1: "a <n t>" / set t / =1: -b`)
  expect rules.spell("s", 1).text == "a -b" and rules.interpret("s", "A - B").number == 1
  expect rules.interpret("s", "a-b") fails :not_understood("a-b")
}

test "capitals don't matter in any script" {
  found = spellout.parse(roman).interpret("roman", "mcmxciv")
  expect found.number == 1994 and found.spelling == "MCMXCIV"
  expect spellout.parse(russian).interpret("cardinal", "ДВАДЦАТЬ ОДНА", "feminine").number == 21
}

test "the ends of Int are interpreted" {
  rules = spellout.parse(english)
  number = each(Int.min_value(), Int.max_value())
  expect rules.interpret("cardinal", rules.spell("cardinal", number).text.upper_ascii()).number
    == number
}

test "whole texts are compared, however the rows divide them up" {
  rules = small(`set s / =1: " a <n t>- b " / =2: <n t>c / =3: -d, / set t / 0: " "`)
  (text, number) = each(("A--B", 1), ("c", 2), (" - d -, ", 3))
  expect rules.interpret("s", text).number == number
  expect rules.interpret(
    "s",
    each("ab", "a b", "-a - b", "a - b,", ",c", "d", "-d", ",d,", "-d-"),
  ) fails :not_understood(_)
}

test "an exact spelling comes first, and otherwise nothing is guessed" {
  rules = small("set s / =-1: ab / =1: a-b / =2: a b / =3: a b / =-2: AB / =4: aB")
  expect rules.interpret("s", "a-b").number == 1 and rules.interpret("s", "AB").number == -2
  expect rules.interpret("s", "a b") fails :ambiguous(2, 3)
  expect rules.interpret("s", each("a  b", "a-b ")) fails :ambiguous(1, 2)
  expect rules.interpret("s", "Ab") fails :ambiguous(4, -1)
}

test "an ambiguous text isn't said to be a spelling" {
  rules = small("set s / =1: ab / =2: AB / =3: c / =4: c")
  expect rules.interpret("s", "Ab") fails problem and "{problem}" == "that could be 1 or 2"
  expect rules.read("s", "c") fails problem and "{problem}" == "that could be 3 or 4"
}

test "the part not understood follows the longest beginning that fits" {
  (text, part) = each(
    ("two hundred Fourty five", "Fourty five"),
    ("one hundred and five dollars ", "dollars"),
    ("one hundred and", "and"),
    ("five,", ","),
    (" five - ", " -"),
    ("minus five,  6 7 ", "6 7"),
    ("twentyone", "twentyone"),
    ("-five", "-five"),
    (" minus zero ", "minus zero"),
    (" ", ""),
  )

  expect spellout.parse(english).interpret("cardinal", text) fails :not_understood(part)
}

test "a beginning may fit several numbers or be empty, but can't end inside a gap" {
  expect small("set s / 0: many").interpret("s", "Many more") fails :not_understood("more")
  expect small("set s / 0:").interpret("s", "-five") fails :not_understood("five")
  expect small("set s / 0: a,").interpret("s", "a, b") fails :not_understood("a, b")
}

test "a loop or a missing name gets the blame, unless a number fits" {
  rules = small("set s / =0: x / =1: y<n t> / =2: z<n>")
  expect rules.interpret("s", "X").number == 0
  expect rules.interpret("s", "x y") fails :not_understood("y")
  expect rules.interpret("s", "Y") fails :missing_set(Missing { name: "t", line: 3 })
  expect rules.interpret("s", "Z") fails :circular(found)
    and rules.spell("s", 2) fails :circular(found)
  expect rules.interpret("t", "x") fails :missing_set(Missing { name: "t", line: none })
  expect rules.interpret("s", "x", "f") fails :missing_variant(Missing { name: "f", line: none })
}

test "one limit covers reading, searching and spelling" {
  rules = small("set s / =0: x")
  expect rules.read("s", "x", max_steps: 8) == 0

  // Spelling takes one step more. If reading finds nothing, that has taken three.
  (text, steps) = each(("x", 9), ("X", 12))
  expect rules.interpret("s", text, max_steps: steps).number == 0
  expect rules.interpret("s", text, max_steps: steps - 1) fails :too_many_steps(steps - 1)
}

test "an also line gives way to another number's exact spelling" {
  rules = small("set s / =1: ab / =2: AB / =3: c / also: ab")
  (text, number) = each(("ab", 1), ("AB", 2), ("C", 3))
  expect rules.interpret("s", text).number == number
  expect rules.interpret("s", "Ab") fails :ambiguous(1, 2)
}

const scores = "set s / =1: uno / also: un / @f: una / =2: dos / also: par / 20: veinte[ <r>]"
  + " / also/20: score[-<r>] / 23: <none>"

test "the derivation shows the line of each wording that was used" {
  found = small(scores).interpret("s", "Score un")
  expect found.number == 21 and found.spelling == "veinte uno" and found.derivation.divisor == 20
  expect found.derivation.explain() == """
    21 by s, row 20 (line 8): "score-un"
      remainder 1 by s, exception 1 (line 3): "un"
    """
}

test "an also line counts only where its wording would be used" {
  rules = small(scores)
  expect rules.interpret("s", "score una", "f").number == 21
  expect rules.interpret("s", "veinte par", "f").number == 22
  expect rules.interpret("s", "veinte un", "f") fails :not_understood("un")
}

test "an also line's own divisor decides its brackets" {
  rules = small("set s / =1: one / 20: twenty[-<r>] / also/7: weeks[ and <r>] / 22: <none>")
  found = rules.interpret("s", "weeks")
  expect found.number == 21 and found.spelling == "twenty-one"
  expect rules.interpret("s", "weeks and one") fails :not_understood("and one")
}

test "the spelling's own derivation is given if it's alike" {
  rules = small(`set s / =1: "<n t> " / also: a / set t / 0: b / also: A / =1: a / also: A`)
  expect rules.interpret("s", "A").derivation == rules.spell("s", 1)
}

test "a broken also line troubles only the check, and a text that nothing fits" {
  rules = small("set s / =0: x / also: <n t> / =1: y / also: very <n>")
  expect rules.check() is [:missing_set(Missing { name: "t", line: some(3) }), :circular(found)]
    and found.number == 1
    and found.links.map(link => link.line) == [5]
  expect rules.spell("s", 1).text == "y" and rules.read("s", "z") fails :unreadable
  expect rules.interpret("s", "Y").number == 1
  expect rules.interpret("s", "very y") fails failure and rules.check().has(failure)
}

test "an accepted text never goes round a loop, even once" {
  // A number below 10 is its own remainder, and 0 is its own quotient.
  rules = small("set s / 0: x / also: r<r t> / also: q<q t> / 16: <none> / set t / 0: <n s>")
  expect rules.interpret("s", "Rx") fails :ambiguous(10, 11)
  expect rules.interpret("s", "Qx") fails :ambiguous(1, 2)
  expect rules.interpret("s", "rrx") fails :circular(_)
}

test "a way that's a loop from one set is open from another" {
  (first, second) = each(("a", "b"), ("b", "a"))
  rules = small(
    "set s / =1: one / also: <n {first}>! / also: <n {second}>?"
      + " / set a / 0: x / also: <n b> / set b / 0: y / also: <n a>"
  )

  expect rules.interpret("s", each("x!", "y!", "x?", "y?")).number == 1
}

test "a way that's open from one set is a loop from another" {
  rules = small(
    "set s / =1: one / also: p<n b>! / also: <n a>? / set a / 0: x / also: p<n b> / set b / 0: q<n a>"
  )
  expect rules.interpret("s", "pqx!").number == 1
  expect rules.interpret("s", "pqx?") fails :circular(_)
}

test "a number needs a spelling to fit, but those that it hands on don't" {
  rules = small(
    "set s / 0: <n t> / also: x / 4: z / also: w<n u> / 5: <none> / set t / =2: y / set u / 0: <n v> / also: ! / set v"
  )
  expect rules.interpret("s", "x").number == 2 and rules.interpret("s", "w!").number == 4
  expect small("set s / =0: <n t> / also: x / set t").interpret("s", "x y") fails :not_understood(
    "x y"
  )
  expect small("set s / =0: a<n t> / also: x").interpret("s", each("x", "x y")) fails :missing_set(
    _
  )
}

test "the numbers that have no spelling aren't tried one by one" {
  (heading, number) = each(("0", 5_000_000_000), ("negative", -5_000_000_000))
  rules = small("set s / {heading}: <n t> / also: x / set t / =5_000_000_000: y")
  expect rules.interpret("s", "x", max_steps: 200).number == number
  expect rules.interpret("s", "x y", max_steps: 200) fails :not_understood("y")

  unspelled = small("set s / {heading}: <n t> / also: x / set t")
  expect unspelled.interpret("s", "x", max_steps: 200) fails :not_understood("x")
  looping = small("set s / {heading}: a<n t> / also: x / set t / 0: <n>")
  expect looping.interpret("s", "x", max_steps: 200) fails :circular(_)
}
