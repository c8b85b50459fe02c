// Damages the sample tables and their spellings, as a slip in an editor would.

import random { Rng }
import spellout { Rules }
import ./helpers/drawing { one_of }

const samples = embed "../tables/"

// Damage can make rules that double their text, which would be slow to follow for long.
const max_steps = 20_000

const handoffs: List<Text> = [
  "<q>", "<r>", "<n>", "<none>", "<n @short>", "<q cardinal>", "<q ^>", "<r ^>",
]

const oddities: List<Text> = ["", "\n", "\r", "\u{0}", "\u{feff}", "é", "𝟡", "/2", "set "]

const scraps: List<Text> =
  `<>[]|"\:/=-_@#^ 09`.char_list().map(mark => "{mark}") + handoffs + oddities

const headings: List<Text> = [
  "negative", "0", "0/2", "=0", "=-1", "@plain", "@short", "9223372036854775807",
  "=9223372036854775807", "=-9223372036854775808", "25/9223372036854775807", "also", "also/2",
]

fn any_sample(edit rng: Rng) -> Text { samples[rng.below(samples.size)].1.utf8_lossy() }

fn often_small_number(edit rng: Rng) -> Int {
  if rng.below(2) == 0 { rng.between(-20, 300) } else { drawing.any_number(edit rng) }
}

// Replaces up to three bytes, which may be part of a character, with a scrap.
fn mistyped(text: Str, edit rng: Rng) -> Text {
  from = rng.below(text.size + 1)
  to = min(from + rng.below(4), text.size)
  concat([text.bytes[..from], one_of(scraps, edit rng), text.bytes[to..]]).utf8_lossy()
}

fn damaged(source: Str, edit rng: Rng) -> Text {
  var lines = source.lines().map(line => Text(line))
  for _ in 0..=rng.below(3) {
    at = rng.below(lines.size)
    other = rng.below(lines.size)
    match rng.below(9) {
      0 => _ = lines.remove(at)
      1 => lines.swap(at, other)
      2 => lines.insert(at, lines[other])
      3 => lines[at] = lines[at].first_bytes(rng.below(lines[at].size + 1))
      4 => lines[at] = "{one_of(headings, edit rng)}:{lines[at].cut(':').1 else ""}"
      5 => lines[at].add(one_of(handoffs, edit rng))
      else => lines[at] = mistyped(lines[at], edit rng)
    }
  }

  lines.join("\n")
}

fn expect_interpreted(rules: Rules, set: Str, variant: Str, text: Str, number: Int) {
  found = rules.interpret(set, text, variant, max_steps) catch problem {
    expect problem is :ambiguous(_, _) | :too_many_steps(_)
    return
  }

  expect found.number == number or found.spelling == text
}

fn expect_rules_hold(rules: Rules, set: Str, edit rng: Rng) {
  problems = rules.check()
  for number in [Int.min_value(), Int.max_value()]
      + List.filled_by(4, _ => often_small_number(edit rng)) {
    variant = one_of(rules.variants(), edit rng)
    found = rules.spell(set, number, variant, max_steps) catch problem {
      expect match problem {
        :missing_set(_) | :missing_variant(_) => problems.has(problem)
        :circular(_) => problems.any(listed => listed is :circular(_))
        else => problem is :no_spelling(_) | :too_many_steps(_)
      }

      continue
    }

    expect found.explain().contains(found.text)
    expect_interpreted(rules, set, variant, found.text + " ", number)
    again = rules.read(set, found.text, variant, max_steps) catch problem {
      expect problem is :ambiguous(_, _) | :too_many_steps(_)
      continue
    }

    expect again == number
  }
}

type Fate = refused | has_problems | passes_check

fn try_damaged_table(seed: u64) -> Fate {
  var rng = random.new(seed)
  source = damaged(any_sample(edit rng), edit rng)
  rules = spellout.parse(source) catch error {
    expect source.lines().get(error.line - 1) is some(line) and not line.trim().is_empty()
    expect "{error}" == "line {error.line}: {error.message}"
    return :refused
  }

  expect_rules_hold(rules, one_of(rules.sets(), edit rng), edit rng)
  if rules.check().is_empty() { :passes_check } else { :has_problems }
}

test "a damaged table is refused at one of its lines, or still keeps the rules" (seed: u64) {
  _ = try_damaged_table(seed)
}

test "damage to a table is often light enough to get past the parser" {
  set_time_limit(120s)
  fates = List.filled_by(300, seed => try_damaged_table(u64(seed)))
  for fate in Fate.all { expect fates.count(each => each == fate) >= 10 }
}

// Returns whether the damaged text could still be read.
fn try_damaged_text(seed: u64) -> Bool {
  var rng = random.new(seed)
  rules = spellout.parse(any_sample(edit rng))
  set = rules.sets()[0]
  variant = one_of(rules.variants(), edit rng)
  whole = rules.spell(set, often_small_number(edit rng), variant).text catch :no_spelling(_) { "" }
  text = mistyped(whole, edit rng)
  number = rules.read(set, text, variant) catch problem {
    expect problem == :unreadable
    return false
  }

  expect rules.spell(set, number, variant).text == text
  true
}

test "a damaged text is unreadable, or is another number's spelling" (seed: u64) {
  _ = try_damaged_text(seed)
}

// That's so rare that the test above may never compare a spelling.
test "some damaged texts can still be read" {
  set_time_limit(120s)
  expect List.filled_by(600, seed => try_damaged_text(u64(seed))).has(true)
}
