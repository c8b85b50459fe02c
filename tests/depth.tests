// Tables that are nested as deep as they can be. test/builds.sh also runs these as JavaScript and
// as Wasm, whose stacks are far smaller than a native one.

import spellout
import ./helpers/tables { chain }

test "a chain of up to a thousand sets is read and interpreted" {
  rules = spellout.parse(chain(each(1000, 900, 450), "1: one\n2: <none>"))
  expect rules.read("s0", "one") == 1
  expect rules.interpret("s0", "One").number == 1
}

test "a chain of more than a thousand sets is too deep to read or interpret" {
  rules = spellout.parse(chain(1001, "1: one\n2: <none>"))
  expect rules.read("s0", "one") fails :too_deep
  expect rules.interpret("s0", "One") fails :too_deep
}

test "a short chain that each binary digit goes through is read" {
  expect spellout.parse(chain(8, "0: 0\n1: 1\n2/2: <q s0><r s0>")).read("s0", "101") == 5
}

test "a derivation of a million rows, nested nearly a thousand deep, is explained" {
  set_time_limit(120s)
  found = spellout.parse(chain(970, "0:\n2/2: <q><q>")).spell("s0", 262_144)
  explanation = found.explain()
  expect explanation.starts_with("262144 by s0, row 0 (line 2)") and explanation.size > 499_000_000
  expect explanation.ends_with("\"\n(the rest is too long to show)")
}
