// Makes every kind of call on drawn tables that are nested up to the limit and just past it.
// test/builds.sh compares the answers of each build with those of a native one.

import random { Rng }
import spellout { Problem, Rules }

// Each hands a small number on unchanged, to the set that NEXT names.
const links: List<Text> = [
  "0: <n NEXT>",
  "0: <n NEXT ^>",
  "0: a <n NEXT>",
  "0/100: <r NEXT>[|!]\n100: <none>",
  "0: <n NEXT @f>\n@f: <n NEXT>",
  "0: <n NEXT>\nalso: b <n NEXT>",
]

// The last set spells, or has more numbers that are only accepted, or loops, or lacks a set.
const endings: List<Text> = [
  "1: one\nalso: uno\n2: <none>",
  "1: <n none>\nalso: uno\n=7: one\nalso: uno\n8: <none>",
  "1: one<n s1>",
  "1: one<n absent>",
]

fn chain(sets: Size, ending: Str, edit rng: Rng) -> Text {
  var source = "set none\n0: <none>\n@f: <none>\n"
  for n in 1..sets {
    source.add("set s{n}\n{links[rng.below(links.size)].replace("NEXT", "s{n + 1}")}\n")
  }

  "{source}set s{sets}\n{ending}\n"
}

// Matching meets this chain a hundred sets at a time, from its far end, in wordings that then fail.
// So only the search for the number goes deep.
fn by_stages(sets: Size) -> Text {
  stages = List.filled_by(sets / 100, n => "={n + 1}/100: <q s{sets - 100 * n}>?\n")
  "set s1\n{stages.join("")}=99/100: <q s2>!\n"
    + List.filled_by(sets - 2, n => "set s{n + 2}\n0: <r s{n + 3}>\n").join("")
    + "set s{sets}\n=0:\n"
}

fn answer(call: fn() -> Text fails Problem) -> Text {
  (call() catch problem { "{problem}" }).last_bytes(60)
}

fn answers_of(rules: Rules) -> List<Text> {
  var all = List<Text>(), texts: List<Text> = ["one", "!"]
  all.extend(rules.check().map(problem => "{problem}".last_bytes(60)))
  for number in [0, 1, 7] {
    all.push(answer(() => {
      found = rules.spell("s1", number)
      texts.push(found.text)
      found.explain()
    }))
  }

  for text in texts {
    all.push(answer(() => "{rules.read("s1", text)}"))
    for typed in [
      text.upper_ascii() + " ",
      text.lower_ascii().replace("one", "uno"),
      text + " more",
    ] {
      all.push(answer(() => rules.interpret("s1", typed).derivation.explain()))
    }
  }

  all
}

export fn answers() -> Text {
  var rng = random.new(1), sources: List<Text> = [by_stages(1000), by_stages(1500)]
  for sets in [999, 1000, 1001] {
    for ending in endings { sources.push(chain(sets, ending, edit rng)) }
  }

  sources
    .flat_map(source => {
      answers_of(spellout.parse(source) catch _ { panic("a drawn table parses") })
    })
    .join("\n")
}

fn main() { Console.print(answers()) }
