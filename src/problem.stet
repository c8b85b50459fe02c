// What can go wrong with a table that has been parsed.

import ./rule_set { Number, Table }

pub type Problem =
  | missing_set(Missing)
  | missing_variant(Missing)
  | circular(Loop)
  | no_spelling(Unspelled)
  | unreadable
  | ambiguous(Int, Int)
  | too_many_steps(Int)
  | too_deep
  | not_understood(Text)

// `line` is where the table uses the name. It's none if the name came from the caller.
pub data Missing { name: Text, line: Int? }

// Each link hands `number` to the next, and the last hands it back to the first.
pub data Loop { number: Number, links: List<Link> } where not links.is_empty()
pub data Link { set: Text, variant: Text, line: Int }

// The set has no row for the number, or the row says <none>.
pub data Unspelled { set: Text, variant: Text, number: Number }

// This keeps recursion within the stack, even Wasm's. The largest number in binary needs 64 levels.
pub const max_nesting = 1000

Problem is Shown {
  fn text(self) -> Text {
    match self {
      :missing_set(missing) => missing.describe("set")
      :missing_variant(missing) => missing.describe("variant")
      :circular(found) => found.describe()
      :no_spelling(Unspelled { set, variant, number }) => {
        "{rule_set.label(set, variant)} has no spelling for {number}"
      }
      :unreadable => "no number is spelled that way"
      :ambiguous(first, second) => "that could be {first} or {second}"
      :too_many_steps(limit) => "this takes more than {limit} steps, which is max_steps"
      :too_deep => "handoffs are nested more than {max_nesting} deep"
      :not_understood(part) => "\"{part}\" isn't understood"
    }
  }
}

// Starts the loop at its first line, so that it has the same name wherever it was entered. A line
// can be on a loop once for each variant.
pub fn Loop.new(number: Number, links: [Link]) -> Loop {
  claim result.number == number
  claim any first in 0..links.size { result.links == links[first..] + links[..first] }
  claim every link in links { result.links.has(link) }
  claim every link in result.links { result.links[0].line <= link.line }

  first = links.find_min_by(link => (link.line, link.variant[..])) else panic("a loop has a link")
  Loop { number, links: links[first..] + links[..first] }
}

fn Missing.describe(self, kind: Str) -> Text {
  place = if @line is some(line) { "line {line}: " } else { "" }
  "{place}there's no {kind} named {@name}"
}

fn Loop.describe(self) -> Text {
  path = @links.map(link => "{link.label()} (line {link.line}) -> ").join("")
  "circular rules for {@number}: {path}{@links[0].label()}"
}

fn Link.label(self) -> Text { rule_set.label(@set, @variant) }

// Returns the problem if the table lacks a set or a variant. A variant that no row has is probably
// misspelled, and would silently give the plain wording.
pub fn missing_name(table: Table, set: Str, variant: Str, line: Int?) -> Problem? {
  if not table.sets.has(set) { return :missing_set(Missing { name: set, line }) }
  if not table.variants.has(variant) { return :missing_variant(Missing { name: variant, line }) }
  none
}

// Text counts as work too, so that max_steps limits time and memory even if a row's wording is
// long.
pub const bytes_per_step = 100

// Counts work, since a few rows such as "2/2: <q><q>" can ask for an astronomical amount.
pub type Budget { pub readonly limit: Int, pub readonly used: Int }

pub fn Budget.new(max_steps: Int) -> Budget { Budget { limit: max_steps, used: 0 } }

// The searches are proved to end because this falls.
pub spec fn Budget.left(self) -> Int { max(@limit - @used, 0) }

pub fn Budget.spend(edit self, steps: Size = 1) fails Problem {
  if i128(@used) + steps > @limit { fail :too_many_steps(@limit) }
  @used += steps
}
