// Tables that are nested as deep as they can be. test/builds.sh also runs these as JavaScript and
// as Wasm, whose stacks are far smaller than a native one.

import spellout { Rules }
import ./helpers/modest_limits { interpret_modestly }
import ./helpers/tables { chain }

test "handoffs can be nested a thousand deep" {
  rules = spellout.parse(chain(1001, "0: x"))
  expect rules.spell("s1", 0).explain().lines().size == 1000
  expect rules.read_all("s1", "x", 2) == [0, 1]
  expect rules.spell("s0", 0) fails :too_deep
  expect rules.read("s0", "x") fails :too_deep
}

test "a chain of up to a thousand sets is read and interpreted" {
  rules = spellout.parse(chain(each(1000, 900, 450), "1: one\n2: <none>"))
  expect rules.read("s0", "one") == 1
  expect rules.interpret("s0", "One").number == 1
}

test "a chain of more than a thousand sets is too deep to read or interpret" {
  rules = spellout.parse(chain(1001, "1: one\n2: <none>"))
  expect rules.read("s0", "one") fails :too_deep
  expect rules.interpret("s0", "One") fails :too_deep
}

test "a short chain that each binary digit goes through is read" {
  expect spellout.parse(chain(8, "0: 0\n1: 1\n2/2: <q s0><r s0>")).read("s0", "101") == 5
}

fn chain_with_also(sets: Size) -> Text {
  chain(sets, "=5: x\nalso: y", link: "0: <n NEXT>" + "\nalso: <n NEXT>".repeat(3))
}

test "an accepted text can be nested a thousand deep" {
  expect interpret_modestly(chain_with_also(1000), "Y") == "5"
  expect interpret_modestly(chain_with_also(1001), "Y") == "handoffs are nested more than 1000 deep"
}

test "a capital reaches through a thousand marked handoffs" {
  rules = spellout.parse(chain_with_also(1000).replace(">", " ^>"))
  expect rules.spell("s0", 5).text == "X" and rules.read("s0", "X") == 5
  expect rules.interpret("s0", "y").derivation.text == "Y"
}

fn ring(links: Size) -> Rules { spellout.parse(chain(links, "0: <n s0>")) }

test "a loop of a thousand links is named, and a longer one only by the check" {
  longest = ring(1000)
  expect longest.check() is [:circular(found)]
    and found.links.map(link => link.line) == List.filled_by(1000, n => 2 * n + 2)
    and longest.spell("s7", 0) fails :circular(found)
    and longest.read("s7", "x") fails :circular(found)

  longer = ring(1001)
  expect longer.check() is [:circular(found)] and found.links.size == 1001
  expect longer.spell("s7", 0) fails :too_deep
  expect longer.read("s7", "x") fails :too_deep
}

test "reading names a long loop whose rows start at different numbers" {
  rules = spellout.parse(chain(501, "5: <n s0>").replace_first("0: <n s1>", "=0: zero\n1: <n s1>"))
  expect rules.read("s0", "zero") == 0
  expect rules.spell("s0", 5) fails :circular(found)
    and rules.read("s0", "x") fails :circular(found)
}

test "a derivation of a million rows, nested nearly a thousand deep, is explained" {
  set_time_limit(120s)
  found = spellout.parse(chain(970, "0:\n2/2: <q><q>")).spell("s0", 262_144)
  explanation = found.explain()
  expect explanation.starts_with("262144 by s0, row 0 (line 2)") and explanation.size > 499_000_000
  expect explanation.ends_with("\"\n(the rest is too long to show)")
}
