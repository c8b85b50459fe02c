// Holds a call to a modest amount of time and memory.

import spellout
import tasks

pub const modest = tasks.Limits { cpu: :total(20s), memory: 256 << 20 }

// Returns the number that the set s0 gives for a text, or the problem.
pub fn interpret_modestly(source: Str, text: Str) -> Text {
  tasks.isolated(limits: modest, () => {
    rules = spellout.parse(source)
    Text("{rules.interpret("s0", text).number}") catch problem { "{problem}" }
  })
}
