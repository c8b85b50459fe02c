// Compares spelling with the model, on random tables.

import random
import spellout
import ./helpers/drawing { Recipe }
import ./helpers/outcomes { by_package }

test "spelling gives the model's derivation, or its problem" (seed: u64) {
  var rng = random.new(seed)
  table = Recipe { base: :small }.table(edit rng)
  rules = spellout.parse(table.source)
  for set in drawing.sets {
    for variant in drawing.variants {
      for number in -8..=drawing.highest_start + 5 {
        expect by_package(rules, set, variant, number) == table.spell(set, variant, number)
      }
    }
  }
}

test "spelling agrees with the model on large numbers" (seed: u64) {
  var rng = random.new(seed)
  table = Recipe { base: :large }.table(edit rng)
  rules = spellout.parse(table.source)
  expect rules.sets() == table.sets and rules.variants() == table.variants
  edges = drawing.edges(table.rows.filter(row => row.set == "a"))
  for number in edges + List.filled_by(20, _ => drawing.any_number(edit rng)) {
    variant = drawing.any_variant(edit rng)
    expect by_package(rules, "a", variant, number) == table.spell("a", variant, number)
  }
}

// The model spells a handoff as if it had no mark, and only then changes its first character.
test "a mark changes what it does in the model, and nothing else" (seed: u64, is_large: Bool) {
  var rng = random.new(seed)
  table = Recipe { base: if is_large { :large } else { :small }, has_marks: true }.table(edit rng)
  rules = spellout.parse(table.source)
  for number in drawing.edges(table.rows) {
    variant = drawing.any_variant(edit rng)

    // The model counts a capital's bytes later than the package, so their limits can't be compared.
    expected = table.spell("a", variant, number)
    if expected is :failed(:too_many_steps(_)) { continue }
    expect by_package(rules, "a", variant, number, spellout.default_max_steps) == expected
  }
}
