// What the finer points of a table's format mean for its spellings.

import spellout { SyntaxError }
import ./helpers/round_trips { expect_round_trips }
import ./helpers/tables { small }

test "commenting out a set line hands its rows to the set above" {
  rules = small("set s / =1: a / # set t / =2: b")
  expect rules.check().is_empty() and rules.spell("s", 2).text == "b"
  expect rules.spell("t", 2) fails :missing_set(_)
}

test "a # that doesn't stand alone is spelled, with the words after it" {
  rules = small("set s / =1: one #the unit / =2: two ## more")
  expect_round_trips(rules, "s", "plain", [(1, "one #the unit"), (2, "two ## more")])
}

test "a comment that looks like a row counts as one, whatever other rows there are" {
  below = each("# 2024: revised / @f: b", "# 1: old / also: b")
  message = "this would belong to line 3, which is commented out"
  expect small("set s / =1: a / {below}") fails SyntaxError { line: 4, message }
}

test "a negative exception's usual divisor is 10" {
  rules = small("set s / =-100: <q t> / =100: <q t> / set t / 1: one / 10: ten")
  expect_round_trips(rules, "s", "plain", [(-100, "ten"), (100, "one")])
}

test "an empty source is a table with no sets" {
  rules = spellout.parse("")
  expect rules.sets().is_empty() and rules.variants() == ["plain"] and rules.check().is_empty()
}

test "a CR alone doesn't end a line" {
  rules = spellout.parse("set s\n=1: a\r=2: b")
  expect rules.spell("s", 1).text == "a\r=2: b"
  expect rules.spell("s", 2) fails :no_spelling(_)
}
