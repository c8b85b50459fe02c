// Uses handoffs that end with ^, as a user of the package would.

import spellout { SyntaxError }
import ./helpers/round_trips { expect_round_trips }
import ./helpers/tables { russian, small }

const chapters = "set s / 0: Chapter <n t ^> / set t / 1: one / 2: two / 3: <none>"
  + " / 20: twenty[-<r ^>] / 23: <none>"

test "a marked handoff's text begins with a capital" {
  rules = small(chapters)
  expect_round_trips(rules, "s", "plain", [
    (1, "Chapter One"),
    (20, "Chapter Twenty"),
    (22, "Chapter Twenty-Two"),
  ])

  expect_round_trips(rules, "t", "plain", [(22, "twenty-Two")])
  expect rules.spell("s", 3) fails :no_spelling(found) and found.set == "t" and found.number == 3
}

test "a marked handoff passes its variant on, or names one" {
  rules = small(russian + "set title / 0: <n cardinal ^> / set hers / 0: <n cardinal @feminine ^>")
  expect_round_trips(rules, "title", "plain", [(21, "Двадцать один")])
  expect_round_trips(rules, "title", "feminine", [(21, "Двадцать одна")])
  expect_round_trips(rules, "hers", "plain", [(2, "Две")])
}

test "a first character that has no capital stays, and so does the next" {
  rules = small("set s / 0: <n t ^> / set t / =1: élan / =2: 2nd / =3: 三 / =4: ßa / =5: (a)")
  expect_round_trips(rules, "s", "plain", [
    (1, "Élan"),
    (2, "2nd"),
    (3, "三"),
    (4, "ßa"),
    (5, "(a)"),
  ])
}

expect small("set s / 0: a^b").spell("s", 0).text == "a^b"

test "anywhere else in a handoff, ^ is a syntax error" {
  handoff = each("<^>", "<n^>", "<n ^ t>", "<n t ^ ^>")
  expect small("set s / 0: {handoff}") fails SyntaxError { line: 2, .. }
}

test "a capital passes over empty parts of its handoff, but never leaves it" {
  (wording, text) = each(
    ("<n empty ^>b", "b"),
    ("<n empty ^><n a>", "a"),
    ("<n late ^><n late>", "Aaaa"),
    ("<n twice ^>", "AA"),
  )

  rules = small(
    "set s / =1: {wording} / set empty / 0: / set a / 0: a"
      + " / set late / 0: <n empty><n empty ^><n a>a / set twice / 0: <n a ^><n a ^>"
  )

  expect_round_trips(rules, "s", "plain", [(1, text)])
}

test "a capital may have more bytes or fewer" {
  rules = small("set s / 0: <n t ^><n t> / set t / =1: ɐ / =2: ſ / =3: ı")
  expect_round_trips(rules, "s", "plain", [(1, "Ɐɐ"), (2, "Sſ"), (3, "Iı")])
}

test "the derivation has the capital in each part that has the character" {
  found = small("set s / 0: <n t ^> / set t / 2: two / 20: <q>ty-<r>").spell("s", 22)
  expect found.explain() == """
    22 by s, row 0 (line 2): "Twoty-two"
      whole 22 by t, row 20 (line 5): "Twoty-two"
        quotient 2 by t, row 2 (line 4): "Two"
        remainder 2 by t, row 2 (line 4): "two"
    """
}

test "reading needs the capital, and doesn't guess between texts that it makes the same" {
  expect small(chapters).read("s", each("Chapter one", "Chapter Twenty-two")) fails :unreadable
  rules = small("set s / 0: <n t ^> / set t / =1: a / =2: A")
  expect rules.read("s", "A") fails :ambiguous(1, 2)
  expect rules.read("s", "a") fails :unreadable
}

test "an accepted text has its capitals too" {
  rules = small("set s / =1: <n t ^> / also: no. <n t ^> / set t / 0: one / also: a single")
  (text, accepted) = each(("a single", "A single"), ("NO. ONE", "no. One"))
  found = rules.interpret("s", text)
  expect found.number == 1 and found.spelling == "One" and found.derivation.text == accepted
}

test "a dotless ı is alike with i only where it became a capital" {
  rules = small(`set s / 0: <n t ^> / set t / 0: <n u>ı / set u / =1: / =2: " "`)
  expect rules.interpret("s", "i").number == 1
  expect rules.interpret("s", "ı").number == 2
}

test "a mark doesn't hide a loop" {
  rules = small("set s / =1: <n ^>")
  expect rules.check() is [:circular(found)]
    and rules.spell("s", 1) fails :circular(found)
    and rules.read("s", "X") fails :circular(found)
    and rules.interpret("s", "x") fails :circular(found)
}
