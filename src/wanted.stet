// The text that matching looks for, and how a wording's literals are compared with it.

import ./alike { Typed }
import ./capitals
import ./problem { Budget }
import ./template { Piece }

// What a number's text has to be. Offsets are into the text, or are those that Typed gives.
pub type Wanted = exactly(Str) | alike(read Typed) | any_spelling

// A capital is due from the start of a handoff that has a ^, until that has some text or ends. The
// offset can't tell, since white space may be alike without moving it.
pub data Position { offset: Size, is_capital_due: Bool = false }

pub fn Wanted.counts_also_lines(self) -> Bool { self is :alike(_) }

// Where any spelling will do, a capital would only split the matches for nothing.
pub fn Wanted.minds_capitals(self) -> Bool { self is not :any_spelling }

// Returns false if the pieces begin with a literal that can't come at this position.
pub inline fn Wanted.may_match(
  self,
  pieces: [Piece],
  start: Position,
  edit budget: Budget,
) -> Bool {
  [:literal(words), ..] = pieces else return true
  @after(words, start, edit budget) is not none
}

// Returns the position after a literal, if it matches at this one. No literal is empty.
pub inline fn Wanted.after(self, words: Str, start: Position, edit budget: Budget) -> Position? {
  end = if start.is_capital_due {
    @offset_after_capitalized(words, start.offset, edit budget)
  } else {
    @offset_after(words, start.offset, edit budget)
  }

  Position { offset: try end }
}

// The capital matters even to a text that's alike, since ı isn't alike with its capital, I.
fn Wanted.offset_after_capitalized(self, words: Str, offset: Size, edit budget: Budget) -> Size? {
  (capital, rest) = capitals.split_off_capital(words)
  after_capital = try @offset_after(capital, offset, edit budget)
  @offset_after(rest, after_capital, edit budget)
}

inline fn Wanted.offset_after(self, words: Str, offset: Size, edit budget: Budget) -> Size? {
  match self {
    :exactly(text) => {
      if words.size > text.size - offset { return none }
      budget.spend(words.size / problem.bytes_per_step)
      if text.bytes[offset..].starts_with(words) { offset + words.size } else { none }
    }
    :alike(typed) => typed.after(words, offset, edit budget)
    :any_spelling => offset
  }
}
