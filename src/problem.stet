// What can go wrong with a table that has been parsed.

import ./rule_set { Number }

pub type Problem =
  | missing_set(Missing)
  | circular(Loop)
  | no_spelling(Unspelled)
  | too_many_steps(Int)
  | too_deep

// `line` is where the table uses the name. It's none if the name came from the caller.
pub data Missing { name: Text, line: Int? }

// Each link hands `number` to the next, and the last hands it back to the first.
pub data Loop { number: Number, links: List<Link> }
pub data Link { set: Text, line: Int }

// The set has no row for the number, or the row says <none>.
pub data Unspelled { set: Text, number: Number }

// This keeps recursion within the stack. The largest number in binary needs 64 levels.
pub const max_nesting = 1000

Problem is Shown {
  fn text(self) -> Text {
    match self {
      :missing_set(missing) => missing.describe("set")
      :circular(found) => found.describe()
      :no_spelling(Unspelled { set, number }) => "the set {set} has no spelling for {number}"
      :too_many_steps(limit) => "this takes more than {limit} steps, which is max_steps"
      :too_deep => "handoffs are nested more than {max_nesting} deep"
    }
  }
}

fn Missing.describe(self, kind: Str) -> Text {
  place = if @line is some(line) { "line {line}: " } else { "" }
  "{place}there's no {kind} named {@name}"
}

fn Loop.describe(self) -> Text {
  path = @links.map(link => "{link.set} (line {link.line}) -> ").join("")
  "circular rules for {@number}: {path}{@links[0].set}"
}

// Counts work, since a few rows such as "2/2: <q><q>" can ask for an astronomical amount.
pub type Budget { limit: Int, used: Int }

pub fn Budget.new(max_steps: Int) -> Budget { Budget { limit: max_steps, used: 0 } }

pub fn Budget.spend(edit self) fails Problem {
  if @used >= @limit { fail :too_many_steps(@limit) }
  @used += 1
}
