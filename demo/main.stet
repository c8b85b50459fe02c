// A tour of the package: spelling, variants, a derivation, reading back, interpreting, and checking
// a table.

import spellout

const english: Str = embed "../tables/english.rules"
const spanish: Str = embed "../tables/spanish.rules"
const roman: Str = embed "../tables/roman.rules"

// Two sets that each think the other spells 10 and up, and a misspelled name.
const broken = """
  set cardinal
    0: <n digit>
    10: <n teens>
  set teens
    0: <n cardinal>
  """

fn main() {
  in_english = spellout.parse(english)
  for set in ["cardinal", "ordinal", "short-ordinal"] {
    Console.print(in_english.spell(set, 1_042).text)
  }

  in_spanish = spellout.parse(spanish)
  Console.print("{in_spanish.spell("cardinal", 231, "feminine").text} páginas")
  Console.print(in_spanish.spell("cardinal", 21_100).explain())

  in_roman = spellout.parse(roman)
  for text in ["MCMXCIV", "IIII"] {
    answer = "{in_roman.read("roman", text)}" catch problem { "{problem}" }
    Console.print("{text}: {answer}")
  }

  for text in ["Twelve hundred and five", "two hundred Fourty five"] {
    answer = in_english.interpret("cardinal", text).spelling catch problem { "{problem}" }
    Console.print("{text}: {answer}")
  }

  for problem in spellout.parse(broken).check() { Console.print("{problem}") }
}
