// The wording of a row, such as "<q> hundred[ and <r>]", and its parser.

import scan { Scanner }
import unicode

// What a handoff passes on: the number divided by the row's divisor, what that leaves, or the
// number itself.
pub type Operand = quotient | remainder | whole

// `is_marked` says that it ends with ^, so its text begins with a capital.
pub data Handoff { operand: Operand, set: Text, variant: Text? = none, is_marked: Bool = false }
pub type Piece = literal(Text) | handoff(Handoff)

// Brackets are resolved as a template is parsed, which leaves one list of pieces for the numbers
// that have a remainder, and one for those that don't.
pub type Template = refusal | wording(List<Piece>, List<Piece>)

pub data Malformed { message: Text }

// A handoff that names no variant keeps the one that its row was asked for.
pub fn Handoff.variant_from(self, current: Str) -> Str {
  if @variant is some(named) { named } else { current }
}

// Returns none if the template refuses to spell its numbers.
pub fn Template.pieces(self, has_remainder: Bool) -> [Piece]? {
  :wording(with_remainder, without) = self else return none
  if has_remainder { with_remainder[..] } else { without[..] }
}

// Returns the handoffs of both wordings, so those outside brackets come twice.
pub fn Template.handoffs(self) -> List<Handoff> {
  :wording(with_remainder, without) = self else return []
  handoffs_in(with_remainder) + handoffs_in(without)
}

pub fn handoffs_in(pieces: [Piece]) -> List<Handoff> {
  pieces.filter_map(piece => if piece is :handoff(to) { some(to) } else { none })
}

// Where the parser is, in "outside[with remainder|without remainder]".
type Branch = outside | with_remainder | without_remainder

const special = ascii_set(`<>[]|\"`)

// Parses all that follows a line's colon. A handoff that names no set goes to `own_set`.
pub fn parse(source: Str, own_set: Str) -> Template fails Malformed {
  if has_comment(source) {
    fail Malformed {
      message: "a comment needs its own line: put quotes around the whole wording to keep a #",
    }
  }

  if source.trim() == "<none>" { return :refusal }

  var input = scan.new(source.trim()), branch = Branch.outside
  var with_remainder = List<Piece>(), without = List<Piece>()
  is_quoted = input.eat(`"`)
  while not input.is_at_end() and not (is_quoted and input.rest == `"`) {
    decreases input.remaining()

    if branch is :outside and input.eat("[") {
      branch = :with_remainder
    } else if branch is :with_remainder and input.eat("|") {
      branch = :without_remainder
    } else if branch is not :outside and input.eat("]") {
      branch = :outside
    } else {
      piece = parse_piece(edit input, own_set)

      // Whether such a handoff loops would depend on what divides the number. The check for loops
      // could then no longer be exact by trying one number from each row's range.
      if branch is not :outside and piece is :handoff(Handoff { operand: :whole, .. }) {
        fail Malformed { message: "<n> can't be inside brackets" }
      }

      if branch is not :without_remainder { append(edit with_remainder, piece) }
      if branch is not :with_remainder { append(edit without, piece) }
    }
  }

  if branch is not :outside { fail Malformed { message: "[ has no closing ]" } }
  if is_quoted and input.is_at_end() { fail Malformed { message: "the closing quote is missing" } }
  :wording(with_remainder, without)
}

const blanks = ascii_set(" \t")

// A # that stands alone outside quotes was probably meant as a comment, and would be spelled.
fn has_comment(source: Str) -> Bool {
  if not source.has('#') { return false }
  wording = source.trim()
  if wording.starts_with(`"`) and wording.ends_with(`"`) { return false }
  source.split_in(blanks)[1..].has("#")
}

fn parse_piece(edit input: Scanner, own_set: Str) -> Piece fails Malformed {
  claim if succeeds { input.remaining() < (old input).remaining() }

  if input.eat("<") {
    inside = input.eat_until('>')
    if not input.eat(">") { fail Malformed { message: "< has no closing >" } }
    return :handoff(parse_handoff(inside, own_set))
  }

  is_escaped = input.eat(`\`)
  start = input.offset()
  next = input.next() else fail Malformed { message: `\ has nothing after it` }
  is_special = next is '<' | '>' | '[' | ']' | '|' | '\\' | '"'
  if is_special and not is_escaped {
    fail Malformed { message: "unexpected {next}: write \\{next} for the character itself" }
  }

  // Someone who writes \n or \u would otherwise silently get the letter.
  if is_escaped and not is_special { fail Malformed { message: "\\{next} isn't an escape" } }

  _ = input.eat_until_one_of(special)
  :literal(input.text_since(start))
}

fn parse_handoff(inside: Str, own_set: Str) -> Handoff fails Malformed {
  var words = inside.words().list()
  is_marked = words.last() == "^"
  if is_marked { _ = words.pop() }
  if words.any(word => word.has('^')) {
    fail Malformed { message: "<{inside}> can have ^ only at its end, as a word of its own" }
  }

  operand: Operand = match words {
    ["q", ..] => :quotient
    ["r", ..] => :remainder
    ["n", ..] => :whole
    ["none"] => fail Malformed { message: "<none> has to be the whole wording" }
    else => fail Malformed { message: "<{inside}> has to begin with q, r or n" }
  }

  match words[1..] {
    [] => Handoff { operand, set: own_set, is_marked }
    [variant] if variant.starts_with("@") => {
      Handoff { operand, set: own_set, variant: parse_variant(variant), is_marked }
    }
    [set] => Handoff { operand, set: parse_name(set), is_marked }
    [set, variant] => {
      Handoff { operand, set: parse_name(set), variant: parse_variant(variant), is_marked }
    }
    else => fail Malformed { message: "<{inside}> can name only one set and one variant" }
  }
}

pub fn parse_variant(word: Str) -> Text fails Malformed {
  name = word.strip_prefix("@") else fail Malformed { message: "expected @VARIANT, not {word}" }
  parse_name(name)
}

// Each handoff and each step keeps its own copy of a name, so without a limit a table of a few
// kilobytes could fill the memory.
const max_name_size = 255

pub fn parse_name(word: Str) -> Text fails Malformed {
  if word.size > max_name_size {
    fail Malformed { message: "a name can't be longer than {max_name_size} bytes" }
  }

  if word.is_empty() or not word.chars.all(fits_in_name) {
    fail Malformed { message: "\"{word}\" isn't a name: use letters, digits, - and _" }
  }

  word
}

// A space or an invisible character would make a second name that looks just like the first. Many
// scripts need marks to write their letters.
fn fits_in_name(character: Char) -> Bool {
  is_letter_mark_or_number = unicode.category(character).label[0] is 'L' | 'M' | 'N'
  character is '-' | '_'
    or (is_letter_mark_or_number and not unicode.is_default_ignorable(character))
}

// Joins neighboring literals, so that a derivation doesn't show where brackets and escapes were.
fn append(edit pieces: List<Piece>, piece: Piece) {
  if piece is :literal(more) and edit pieces.last() is some(:literal(text)) {
    text.add(more)
  } else {
    pieces.push(piece)
  }
}
