// Puts the package's answers in the form that the model's have, so that they can be compared.

import spellout { Rules }
import ./spelling_model { Outcome }

pub fn by_package(
  rules: Rules,
  set: Str,
  variant: Str,
  number: Int,
  max_steps: Int = spelling_model.max_steps,
) -> Outcome {
  Outcome.spelled(rules.spell(set, number, variant, max_steps)) catch problem { :failed(problem) }
}
