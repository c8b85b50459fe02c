// Random tables, and a slow, plain speller for them that shares no code with the package.

import random { Rng }

pub type Word = text(Text) | quotient(Target) | remainder(Target) | whole(Target)
pub data Target { set: Text, variant: Text? }

// This is written as "before[if_remainder|otherwise]after".
pub data Wording {
  before: List<Word>,
  if_remainder: List<Word>,
  otherwise: List<Word>,
  after: List<Word>,
}

pub type Kind = ordinary | exception | negative

// A wording of none refuses its numbers.
pub data Row {
  set: Text,
  kind: Kind,
  start: Int,
  divisor: Int,
  plain: Wording?,
  variants: Map<Text, Wording?>,
}

pub type Failure = missing | circular | no_spelling

pub const sets: List<Text> = ["a", "b", "c"]
pub const variants: List<Text> = ["plain", "f"]

// No row starts above this, and no divisor is larger.
pub const highest_start = 30

pub fn spell(rows: [Row], set: Str, variant: Str, number: Int, seen: [Text] = []) -> Text
    fails Failure {
  if not sets.has(set) { fail :missing }
  here = "{set} {variant} {number}"
  if seen.has(here) { fail :circular }

  own = rows.filter(row => row.set == set)
  row = own.first_where(each => each.kind == :exception and each.start == number)
    else own.first_where(each => each.kind == :negative and number < 0)
    else own
      .filter(each => each.kind == :ordinary and each.start <= number)
      .max_by(each => each.start)
    else fail :no_spelling
  wording = (if row.variants.has(variant) { row.variants[variant] } else { row.plain })
    else fail :no_spelling

  size = number.abs()
  middle = if size % row.divisor != 0 { wording.if_remainder } else { wording.otherwise }
  var text = ""
  for word in wording.before + middle + wording.after {
    (target, handed) = match word {
      :text(letters) => {
        text.add(letters)
        continue
      }
      :quotient(to) => (to, size / row.divisor)
      :remainder(to) => (to, size % row.divisor)
      :whole(to) => (to, size)
    }

    text.add(spell(rows, target.set, target.variant else variant, handed, seen + [here]))
  }

  text
}

// The last set is never used, and is only there so that the variant f always exists.
pub fn source(rows: [Row]) -> Text {
  var lines = List<Text>()
  for set in sets {
    lines.push("set {set}")
    for row in rows.filter(each => each.set == set) {
      heading = match row.kind {
        :ordinary => "{row.start}"
        :exception => "={row.start}"
        :negative => "negative"
      }

      lines.push("{heading}/{row.divisor}: {wording_source(row.plain)}")
      for name, wording in row.variants { lines.push("@{name}: {wording_source(wording)}") }
    }
  }

  lines.join("\n") + "\nset unused\n0:\n@f:"
}

fn wording_source(wording: Wording?) -> Text {
  Wording { before, if_remainder, otherwise, after } = wording else return "<none>"
  "{words_source(before)}[{words_source(if_remainder)}|{words_source(otherwise)}]{words_source(after)}"
}

fn words_source(words: [Word]) -> Text { words.map(word_source).join("") }

fn word_source(word: Word) -> Text {
  (letter, target) = match word {
    :text(letters) => return letters
    :quotient(to) => ("q", to)
    :remainder(to) => ("r", to)
    :whole(to) => ("n", to)
  }

  "<{letter} {target.set} {target.variant.map(name => "@{name}") else ""}>"
}

// Most tables that were uniformly random would loop on every number, so each set usually begins
// with a few rows of plain text. There are few letters, so that texts are often ambiguous.
pub fn random_table(seed: u64) -> List<Row> {
  var rng = random.new(seed), rows = List<Row>()
  for set in sets {
    var headings = Set<(Kind, Int)>()
    for start in 0..3 {
      if rng.below(8) > 0 { headings.add((:ordinary, start)) }
    }

    for _ in 0..rng.below(5) { headings.add((:ordinary, 3 + rng.below(highest_start - 2))) }
    for _ in 0..rng.below(3) { headings.add((:exception, rng.below(20) - 5)) }
    if rng.below(2) == 0 { headings.add((:negative, 0)) }

    var shuffled = headings.keys()
    rng.shuffle(edit shuffled)
    for (kind, start) in shuffled {
      is_leaf = kind == :ordinary and start < 3 and rng.below(12) > 0
      var others = Map<Text, Wording?>()
      if rng.below(3) == 0 { others["f"] = random_wording(edit rng, is_leaf) }
      divisor = 2 + rng.below(max(start, 3))
      rows.push(Row {
        set,
        kind,
        start,
        divisor,
        plain: random_wording(edit rng, is_leaf),
        variants: others,
      })
    }
  }

  rows
}

fn random_wording(edit rng: Rng, is_leaf: Bool) -> Wording? {
  if rng.below(30) == 0 { return none }
  Wording {
    before: random_words(edit rng, 2, if is_leaf { 0 } else { 3 }),
    if_remainder: random_words(edit rng, 1, if is_leaf { 0 } else { 2 }),
    otherwise: random_words(edit rng, 1, if is_leaf { 0 } else { 2 }),
    after: random_words(edit rng, 1, if is_leaf { 0 } else { 3 }),
  }
}

// `operands` is how many of the quotient, the remainder and the whole number may be handed on.
fn random_words(edit rng: Rng, max_count: Int, operands: Int) -> List<Word> {
  var words = List<Word>()
  for _ in 0..rng.below(max_count + 1) {
    set = if rng.below(150) == 0 { "absent" } else { sets[rng.below(sets.size)] }
    variant = if rng.below(4) == 0 { some(variants[rng.below(variants.size)]) } else { none }
    target = Target { set, variant }
    words.push(match rng.below(8) {
      0..=2 if operands > 0 => :quotient(target)
      3..=4 if operands > 1 => :remainder(target)
      5 if operands > 2 => :whole(target)
      else => :text(["x", "y", "é", "xy"][rng.below(4)])
    })
  }

  words
}
