// Takes a number to its text and back again.

import spellout { Rules }

// Expects each number to have its text, and reading and interpreting to give the number back. With
// a space after it, the text is alike with the spelling but isn't exactly that.
pub fn expect_round_trips(rules: Rules, set: Str, variant: Str, cases: [(Int, Str)]) {
  for (number, text) in cases {
    spelled = rules.spell(set, number, variant)
    expect spelled.text == text
    expect rules.read(set, text, variant) == number
    expect rules.interpret(set, text + " ", variant).derivation == spelled
  }
}
