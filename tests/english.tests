// What the English table spells, and which other texts it accepts.

import random { Rng }
import spellout { Rules }
import ./helpers/round_trips { expect_round_trips }
import ./helpers/tables { english }

test "English cardinals and ordinals are spelled and read back" {
  rules = spellout.parse(english)
  expect_round_trips(rules, "cardinal", "plain", [
    (0, "zero"),
    (-42, "minus forty-two"),
    (1_000_001, "one million one"),
    (987_654, "nine hundred eighty-seven thousand six hundred fifty-four"),
    (
      Int.min_value(),
      "minus nine quintillion two hundred twenty-three quadrillion three hundred seventy-two trillion thirty-six billion eight hundred fifty-four million seven hundred seventy-five thousand eight hundred eight",
    ),
  ])

  expect_round_trips(rules, "ordinal", "plain", [
    (12, "twelfth"),
    (19, "nineteenth"),
    (40, "fortieth"),
    (101, "one hundred first"),
    (21_000, "twenty-one thousandth"),
  ])

  expect_round_trips(rules, "short-ordinal", "plain", [
    (1, "1st"),
    (22, "22nd"),
    (113, "113th"),
    (1003, "1003rd"),
  ])
}

test "an English sentence is spelled, read back and interpreted with its capital" {
  rules = spellout.parse(english)
  expect_round_trips(rules, "sentence", "plain", [
    (0, "Zero"),
    (21, "Twenty-one"),
    (1250, "One thousand two hundred fifty"),
    (-5, "Minus five"),
  ])

  expect_round_trips(rules, "cardinal", "plain", [(21, "twenty-one")])
  expect rules.interpret("sentence", "twelve hundred and five").spelling
    == "One thousand two hundred five"
}

test "an English sentence is the cardinal with a capital" (number: Int) {
  rules = spellout.parse(english)
  for tried in [number, Int.min_value(), Int.max_value()] {
    cardinal = rules.spell("cardinal", tried).text
    expect_round_trips(rules, "sentence", "plain", [
      (tried, cardinal[..1].upper_ascii() + cardinal[1..]),
    ])
  }
}

test "an English range or list isn't taken for a number" {
  (text, part) = each(
    ("fifty - one hundred", "one hundred"),
    ("fifty--one hundred", "one hundred"),
    ("twenty, five hundred", "five hundred"),
    ("TWENTY - ONE", "ONE"),
    ("one hundred, two", "two"),
    ("one thousand - five", "five"),
  )

  expect spellout.parse(english).interpret("cardinal", text) fails :not_understood(part)
}

test "English accepts any join, and a pause after a thousand or more" {
  (set, text, number) = each(
    ("cardinal", "Twenty one", 21),
    ("cardinal", "twenty- one", 21),
    ("cardinal", "fifty-one hundred", 5100),
    ("cardinal", "One Thousand, Two Hundred Fifty", 1250),
    ("cardinal", "one thousand ,five", 1005),
    ("cardinal", "two million, and one", 2_000_001),
    ("ordinal", "one thousand, first", 1001),
  )

  rules = spellout.parse(english)
  expect rules.interpret(set, text).number == number and rules.check().is_empty()
}

test "English pauses go with a sign, a capital, \"and\" and counting in hundreds" {
  rules = spellout.parse(english)
  found = rules.interpret("sentence", "minus one million, two thousand, and three")
  expect found.number == -1_002_003 and found.spelling == "Minus one million two thousand three"
  expect rules.interpret("ordinal", "two million, twelve hundredth").number == 2_001_200
}

test "an English pause can't follow \"hundred\" or \"and\", and is never read" {
  rules = spellout.parse(english)
  expect rules.interpret("cardinal", "twelve hundred, five") fails :not_understood("five")
  expect rules.interpret("cardinal", "one thousand and, five") fails :not_understood("and, five")
  expect rules.read("cardinal", "one thousand, five") fails :unreadable
}

test "English accepts \"and\", and counting in hundreds" {
  (set, text, number) = each(
    ("cardinal", "one hundred and five", 105),
    ("cardinal", "two thousand and five", 2005),
    ("cardinal", "minus one hundred and five thousand", -105_000),
    ("cardinal", "twelve hundred and five", 1205),
    ("cardinal", "one million and twelve hundred", 1_001_200),
    ("ordinal", "One hundred and first", 101),
    ("ordinal", "nineteen hundredth", 1900),
  )

  rules = spellout.parse(english)
  found = rules.interpret(set, text)
  expect found.number == number and found.spelling == rules.spell(set, number).text
  expect rules.spell("cardinal", 1205).text == "one thousand two hundred five"
}

test "English accepts no other \"and\", and no other count of hundreds" {
  (text, part) = each(
    ("ten hundred", "hundred"),
    ("one hundred one hundred", "hundred"),
    ("twelve hundred thousand", "thousand"),
    ("one thousand twelve hundred", "hundred"),
    ("one hundred and zero", "and zero"),
    ("twenty and one", "and one"),
  )

  expect spellout.parse(english).interpret("cardinal", text) fails :not_understood(part)
}

// A text in capitals is never an exact spelling, so it would be ambiguous if another number fitted.
fn expect_only(rules: Rules, set: Str, text: Str, number: Int) {
  expect rules.interpret(set, text.upper_ascii()).number == number
}

test "each English count of hundreds fits one number, with or without a remainder" {
  rules = spellout.parse(english)
  (set, ending) = each(("cardinal", ""), ("ordinal", "th"))
  for count in 11..100 {
    hundreds = "{rules.spell("cardinal", count).text} hundred"
    expect_only(rules, set, hundreds + ending, 100 * count)
    for (remainder, joint) in [(1, " "), (99, " and "), (count, " "), (count - 10, " and ")] {
      expect_only(
        rules,
        set,
        hundreds + joint + rules.spell(set, remainder).text,
        100 * count + remainder,
      )
    }
  }
}

const scales: List<Text> = [
  "thousand", "million", "billion", "trillion", "quadrillion", "quintillion",
]

// Says a positive number in any of the ways that English has to accept.
fn said(rules: Rules, set: Str, number: Int, edit rng: Rng) -> Text {
  if number < 100 { return rules.spell(set, number).text }
  in_hundreds = number < 1000 or (1100 <= number < 10_000 and rng.below(2) == 0)
  groups = ("{number}".size - 1) / 3
  (unit, name) = if in_hundreds {
    (100, "hundred")
  } else {
    (Int(1000).pow(groups), scales[groups - 1][..])
  }

  head = "{said(rules, "cardinal", number / unit, edit rng)} {name}"
  if number % unit == 0 {
    return if set == "ordinal" { head + "th" } else { head }
  }

  pause = if not in_hundreds and rng.below(2) == 0 { "," } else { "" }
  head + pause + [" ", " and "][rng.below(2)] + said(rules, set, number % unit, edit rng)
}

// Runs of zeros are what bring the names next to each other.
fn number_with_zeros(edit rng: Rng) -> Int {
  var number = 1 + rng.below(8)
  for _ in 0..rng.below(19) { number = number * 10 + rng.below(2) * rng.below(10) }
  number
}

test "no English text fits two numbers" (seed: u64) {
  var rng = random.new(seed)
  number = number_with_zeros(edit rng)
  rules = spellout.parse(english)
  for set in ["cardinal", "ordinal"] {
    expect_only(rules, set, said(rules, set, number, edit rng), number)
  }

  expect_only(rules, "cardinal", "minus " + said(rules, "cardinal", number, edit rng), -number)
}

test "English has no dash, and a pause only after a thousand or more" (seed: u64) {
  var rng = random.new(seed)
  number = number_with_zeros(edit rng)
  rules = spellout.parse(english)
  set = ["cardinal", "ordinal"][rng.below(2)]
  text = said(rules, set, number, edit rng).replace(",", "").replace("-", " ")
  words = text.words().list()
  for at in rng.sample(List.filled_by(words.size - 1, n => n + 1), min(words.size - 1, 4)) {
    (before, after) = (words[..at].join(" "), words[at..].join(" "))
    dash = [" - ", "--", " -", "- -"][rng.below(4)]
    expect rules.interpret(set, before + dash + after) fails :not_understood(_)

    paused = before + [", ", ",", " , ", "-,"][rng.below(4)] + after
    if scales.has(words[at - 1]) {
      expect rules.interpret(set, paused).number == number
    } else {
      expect rules.interpret(set, paused) fails :not_understood(_)
    }
  }
}
