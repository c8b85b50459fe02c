// Tries the sample tables as a user of the package would. The tests of the English table alone are
// in english.tests.

import spellout
import ./helpers/round_trips { expect_round_trips }
import ./helpers/tables { chinese, english, roman, russian, spanish }

expect spellout.parse(each(english, roman, spanish, russian, chinese)).check().is_empty()

test "Spanish is spelled and read back, in both genders" {
  rules = spellout.parse(spanish)
  expect_round_trips(rules, "cardinal", "plain", [
    (24, "veinticuatro"),
    (100, "cien"),
    (101, "ciento uno"),
    (100_100, "cien mil cien"),
    (21_526, "veintiún mil quinientos veintiséis"),
    (1_000_000_000, "mil millones"),
  ])

  expect_round_trips(rules, "cardinal", "feminine", [
    (731, "setecientas treinta y una"),
    (200_200_021, "doscientos millones doscientas mil veintiuna"),
  ])
}

test "Russian is spelled and read back, with nouns that agree with their counts" {
  rules = spellout.parse(russian)
  expect_round_trips(rules, "cardinal", "plain", [
    (2_002, "две тысячи два"),
    (11_000, "одиннадцать тысяч"),
    (321_000, "триста двадцать одна тысяча"),
    (22_000_000, "двадцать два миллиона"),
    (112_000_000, "сто двенадцать миллионов"),
  ])

  expect_round_trips(rules, "cardinal", "neuter", [
    (1_001_061, "один миллион одна тысяча шестьдесят одно"),
  ])
}

test "Chinese is spelled and read back, with a 零 for skipped places" {
  expect_round_trips(spellout.parse(chinese), "cardinal", "plain", [
    (15, "十五"),
    (105, "一百零五"),
    (115, "一百一十五"),
    (10_0010, "十万零一十"),
    (3_0500_2000, "三亿零五百万二千"),
  ])
}

// This is the usual way to write Roman numerals, which has nothing in common with the table's.
fn roman_by_subtraction(number: Int) -> Text {
  values = [1000, 900, 500, 400, 100, 90, 50, 40, 10, 9, 5, 4, 1]
  var text = "", left = number
  for at, letters in "M CM D CD C XC L XL X IX V IV I".words().list() {
    text.add(letters.repeat(left / values[at]))
    left %= values[at]
  }

  text
}

test "every Roman numeral is spelled as subtraction gives it, and read back" {
  rules = spellout.parse(roman)
  for number in 1..4000 {
    expect_round_trips(rules, "roman", "plain", [(number, roman_by_subtraction(number))])
  }

  expect rules.spell("roman", each(-1, 0, 4000)) fails :no_spelling(_)
}

test "every number reads back as itself by the sample tables" (number: Int, digits: u8) {
  // Generated numbers lean toward the small and the extreme, so this also makes dense ones.
  dense = Int((u64.wrap(number) *% 0x9e37_79b9_7f4a_7c15) >> (1 + digits % 63))
  (source, set, variant, low, high) = each(
    (english, "cardinal", "plain", Int.min_value(), Int.max_value()),
    (english, "ordinal", "plain", 0, Int.max_value()),
    (english, "short-ordinal", "plain", 0, Int.max_value()),
    (spanish, "cardinal", "feminine", Int.min_value(), Int.max_value()),
    (russian, "cardinal", "plain", -999_999_999_999, 999_999_999_999),
    (chinese, "cardinal", "plain", -999_999_999_999, 999_999_999_999),
  )

  rules = spellout.parse(source)
  for tried in [number, dense, -dense] {
    if low <= tried <= high {
      expect rules.read(set, rules.spell(set, tried, variant).text, variant) == tried
    } else {
      expect rules.spell(set, tried, variant) fails :no_spelling(_)
    }
  }
}

test "what's nearly a spelling in a sample table isn't read" {
  (source, set, text) = each(
    (english, "cardinal", "twelve hundred"),
    (english, "cardinal", "one thousand zero"),
    (english, "cardinal", "one thousand one million"),
    (english, "cardinal", "minus zero"),
    (english, "short-ordinal", "11st"),
    (english, "short-ordinal", "01st"),
    (english, "short-ordinal", "9223372036854775808th"),
    (roman, "roman", "IIII"),
    (roman, "roman", "IC"),
    (roman, "roman", "MMMM"),
    (spanish, "cardinal", "veinte y uno"),
    (russian, "cardinal", "две тысяча"),
    (chinese, "cardinal", "一百五"),
  )

  expect spellout.parse(source).read(set, text) fails :unreadable
}

test "a Spanish row that's commented out doesn't leave its variants to the row above" {
  source = spanish.replace("=21: veintiuno", "# =21: veintiuno")
  expect spellout.parse(source) fails error
    and source.lines()[error.line - 1].trim() == "@feminine: veintiuna"
}
