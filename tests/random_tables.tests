// Compares the package with the plain speller in model.tests.

import spellout { Rules }
import ./model { Failure }

type Outcome = spelled(Text) | failed(Failure)

fn by_model(rows: [model.Row], set: Str, variant: Str, number: Int) -> Outcome {
  Outcome.spelled(model.spell(rows, set, variant, number)) catch failure { :failed(failure) }
}

fn by_package(rules: Rules, set: Str, variant: Str, number: Int) -> Outcome {
  Outcome.spelled(rules.spell(set, number, variant).text) catch problem {
    match problem {
      :missing_set(_) => :failed(:missing)
      :circular(_) => :failed(:circular)
      :no_spelling(_) => :failed(:no_spelling)
      else => panic("unexpected: {problem}")
    }
  }
}

test "spelling agrees with the model" (seed: u64) {
  rows = model.random_table(seed)
  rules = spellout.parse(model.source(rows))
  for set in model.sets {
    for variant in model.variants {
      for number in -8..=model.highest_start + 5 {
        expect by_package(rules, set, variant, number) == by_model(rows, set, variant, number)
      }
    }
  }
}

// Spelling stops at its first failure, which could hide a loop. This fills every gap, and adds the
// missing set, so that a loop is the only way to fail.
fn without_gaps(source: Str) -> Text {
  filled = source.replace("<none>", "z").split_text("set ").map(part => {
    if part.is_empty() or part.contains("\n0/") or part.contains("\n0:") {
      Text(part)
    } else {
      part + "0: z\n"
    }
  })

  filled.join("set ") + "\nset absent\n0: z"
}

test "the check reports a loop exactly when some number runs into one" (seed: u64) {
  rules = spellout.parse(without_gaps(model.source(model.random_table(seed))))
  problems = rules.check()
  var has_loop = false
  for set in model.sets {
    for variant in model.variants {
      for number in 0..=model.highest_start + 5 {
        if by_package(rules, set, variant, number) == :failed(:circular) { has_loop = true }
      }
    }
  }

  expect problems.is_empty() == not has_loop
  for problem in problems {
    :circular(found) = problem else panic("unexpected: {problem}")
    for link in found.links {
      expect rules.spell(link.set, Int(found.number), link.variant) fails :circular(_)
    }
  }
}

test "the check reports a missing set exactly when one is named" (seed: u64) {
  source = model.source(model.random_table(seed))
  lines = spellout.parse(source).check().filter_map(problem => {
    if problem is :missing_set(missing) { missing.line } else { none }
  })

  for at, line in source.lines() { expect lines.has(at + 1) == line.contains("absent") }
}
