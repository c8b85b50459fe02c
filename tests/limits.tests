// Tables that are small, but would be costly if their sizes were multiplied together.

import spellout
import tasks

const modest = tasks.Limits { cpu: :total(20s), memory: 256 << 20 }

fn report(source: Str) -> List<Text> {
  tasks.isolated(limits: modest, () => spellout.parse(source).check().map(found => Text("{found}")))
}

fn lines(count: Size, line: fn(Int) -> Text) -> Text {
  List.filled_by(count, line).join("\n") + "\n"
}

test "sets that can't loop aren't tried in every variant" {
  expect report(lines(3000, n => "set s{n}\n0: x\n@v{n}: y")).is_empty()
}
