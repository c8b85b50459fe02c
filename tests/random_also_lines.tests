// Spells and reads by random tables, with their also lines and without them.

import random
import spellout { Rules }
import ./helpers/drawing { Recipe }
import ./helpers/outcomes { by_package }

fn reading_outcome(rules: Rules, set: Str, variant: Str, text: Str, max_steps: Int) -> Text {
  "{rules.read_all(set, text, 3, variant, max_steps)}" catch problem { "{problem}" }
}

test "no also line changes what spelling or reading answers, even at a low limit" (seed: u64) {
  var rng = random.new(seed)
  table = Recipe { base: :small, has_also_lines: true }.table(edit rng)
  rules = spellout.parse(table.source)

  // Comments keep the other lines' numbers.
  without = spellout.parse(table.source.replace("also", "#"))
  expect rules.sets() == without.sets() and rules.variants() == without.variants()
  for variant in drawing.variants {
    for number in -3..=drawing.highest_start {
      outcome = by_package(rules, "a", variant, number)
      expect outcome == table.spell("a", variant, number)
      text = if outcome is :spelled(found) { found.text } else { "x" }
      max_steps = rng.below(1000)
      expect reading_outcome(rules, "a", variant, text, max_steps)
        == reading_outcome(without, "a", variant, text, max_steps)
    }
  }
}
