// Compares texts as people write them, without regard to capitals or to how a kind of gap is typed.

import unicode
import ./problem { Budget, Problem }

// A text that someone typed, ready to be compared with a wording's pieces one after another.
//
// `folded` has no capitals. It has each gap's marks in place of the gap, and one more " " follows
// the end.
pub type Typed { pub readonly trimmed: Str, folded: Text }

// A gap only moves down this table as it grows, and each row's marks begin the next row's. So an
// offset among a typed gap's marks says what a wording's gap is so far. White space alone is
// `blank` until a word makes it a join, because it's dropped if it turns out to end the whole text.
table Gap | marks: Str {
  absent  | ""
  blank   | " "
  join    | " -"
  dash    | " --"
  pause   | " --,"
}

fn is_in_gap(character: Char) -> Bool { character.is_space() or character is '-' | ',' }

// Returns what the gap is once this character has been added to it, or has ended it.
fn Gap.followed_by(self, character: Char) -> Gap {
  match (self, character) {
    (:pause, _) | (_, ',') => :pause
    (:absent, '-') => :join
    (_, '-') => :dash
    (:absent, _) if character.is_space() => :blank
    (:blank, _) if not character.is_space() => :join
    else => self
  }
}

fn fold(text: Str) -> Text {
  var folded = "", gap = Gap.absent
  for character in unicode.trim(text).chars {
    gap = gap.followed_by(character)
    if is_in_gap(character) { continue }
    folded.add(gap.marks)
    folded.push_char(unicode.fold_char(character))
    gap = :absent
  }

  folded + gap.marks
}

pub fn are_alike(one: Str, other: Str) -> Bool { fold(one) == fold(other) }

pub fn Typed.new(text: Str) -> Typed {
  Typed { trimmed: unicode.trim(text), folded: fold(text) + " " }
}

// Returns the offset after some words, if they can come at this offset. The first offset is 0.
pub fn Typed.after(self, words: Str, offset: Size, edit budget: Budget) -> Size? fails Problem {
  var at = offset, unpaid = 0
  for character in words.chars {
    // Any amount of a wording may fit in one gap, so sizes don't tell how much will be compared.
    unpaid += character.utf8_size()
    if unpaid >= problem.bytes_per_step {
      budget.spend()
      unpaid -= problem.bytes_per_step
    }

    if at == 0 and character.is_space() { continue }
    gap = @gap_before(at)
    grown = gap.followed_by(character)
    if grown != gap {
      marks = grown.marks[gap.marks.size..]
      if not @folded.bytes[at..].starts_with(marks) { return none }
      at += marks.size
    }

    if not is_in_gap(character) { at = try @after_char(unicode.fold_char(character), at) }
  }

  at
}

fn Typed.gap_before(self, offset: Size) -> Gap {
  match @folded.bytes[..offset] {
    [.., ' '] => :blank
    [.., ' ', '-'] => :join
    [.., '-'] => :dash
    [.., ','] => :pause
    else => :absent
  }
}

fn Typed.after_char(self, expected: Char, offset: Size) -> Size? {
  (found, size) = try @folded.bytes.decode_char(offset)
  if found == expected { offset + size } else { none }
}

// Returns how much of the text is alike with an accepted text that ends at this offset. That has to
// be the whole, or a beginning that ends just before a gap.
pub fn Typed.extent(self, end: Size) -> Size? {
  if @gap_before(end) is :blank { return end - 1 }
  if @folded.get(end) == ' ' { end } else { none }
}

pub fn Typed.whole_extent(self) -> Size { @folded.size - 1 }

// Returns what was typed after the gap that follows a beginning, or the gap if nothing was.
pub fn Typed.rest(self, extent: Size) -> Str {
  var from_gap = without_word(@trimmed)
  for _ in 0..@folded.bytes[..extent].count(byte => byte == ' ') {
    from_gap = without_word(without_gap(from_gap))
  }

  after_gap = without_gap(from_gap)
  if after_gap.is_empty() { from_gap } else { after_gap }
}

fn without_word(text: Str) -> Str {
  unicode.split_prefix_where(text, each => not is_in_gap(each)).1
}

fn without_gap(text: Str) -> Str { unicode.split_prefix_where(text, is_in_gap).1 }
