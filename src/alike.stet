// Compares texts as people write them, without regard to capitals or to what a gap is made of.

import unicode
import ./problem { Budget, Problem }

// A text that someone typed, ready to be compared with a wording's pieces one after another.
//
// `folded` has no capitals. Each gap there is " -", and one more " " follows the end. White space
// in a wording only gets halfway through a gap, to after the " ", because it's dropped if it turns
// out to end the whole text. A hyphen, a comma or the next word takes it the rest of the way.
pub type Typed { pub readonly trimmed: Str, folded: Text }

fn is_in_gap(character: Char) -> Bool { character.is_space() or character is '-' | ',' }

fn fold(text: Str) -> Text {
  var folded = ""
  for character in unicode.trim(text).chars {
    if not is_in_gap(character) {
      folded.push_char(unicode.fold_char(character))
    } else if not folded.ends_with("-") {
      folded.add(" -")
    }
  }

  folded
}

pub fn are_alike(one: Str, other: Str) -> Bool { fold(one) == fold(other) }

pub fn Typed.new(text: Str) -> Typed {
  Typed { trimmed: unicode.trim(text), folded: fold(text) + " " }
}

// Returns the offset after some words, if they can come at this offset. The first offset is 0.
pub fn Typed.after(self, words: Str, offset: Size, edit budget: Budget) -> Size? fails Problem {
  var at = offset, unpaid = 0
  for character in words.chars {
    // Any amount of a wording may fit in one gap, so sizes don't tell how much will be compared.
    unpaid += character.utf8_size()
    if unpaid >= problem.bytes_per_step {
      budget.spend()
      unpaid -= problem.bytes_per_step
    }

    is_in_a_gap = @follows(' ', at) or @follows('-', at)
    if character.is_space() {
      if at > 0 and not is_in_a_gap { at = try @after_char(' ', at) }
      continue
    }

    if is_in_gap(character) and not is_in_a_gap { at = try @after_char(' ', at) }
    if @follows(' ', at) { at = try @after_char('-', at) }
    if not is_in_gap(character) { at = try @after_char(unicode.fold_char(character), at) }
  }

  at
}

fn Typed.follows(self, byte: u8, offset: Size) -> Bool { @folded.get(offset - 1) == byte }

fn Typed.after_char(self, expected: Char, offset: Size) -> Size? {
  (found, size) = try @folded.bytes.decode_char(offset)
  if found == expected { offset + size } else { none }
}

// Returns how much of the text is alike with an accepted text that ends at this offset. That has to
// be the whole, or a beginning that ends just before a gap.
pub fn Typed.extent(self, end: Size) -> Size? {
  if @follows(' ', end) { return end - 1 }
  if @folded.get(end) == ' ' { end } else { none }
}

pub fn Typed.whole_extent(self) -> Size { @folded.size - 1 }

// Returns what was typed after the gap that follows a beginning, or the gap if nothing was.
pub fn Typed.rest(self, extent: Size) -> Str {
  var from_gap = without_word(@trimmed)
  for _ in 0..@folded.bytes[..extent].count(byte => byte == '-') {
    from_gap = without_word(without_gap(from_gap))
  }

  after_gap = without_gap(from_gap)
  if after_gap.is_empty() { from_gap } else { after_gap }
}

fn without_word(text: Str) -> Str {
  unicode.split_prefix_where(text, each => not is_in_gap(each)).1
}

fn without_gap(text: Str) -> Str { unicode.split_prefix_where(text, is_in_gap).1 }
