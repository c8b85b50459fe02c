// The tables that several test files use.

import spellout { Rules }

pub const chinese: Str = embed "../../tables/chinese.rules"
pub const english: Str = embed "../../tables/english.rules"
pub const roman: Str = embed "../../tables/roman.rules"
pub const russian: Str = embed "../../tables/russian.rules"
pub const spanish: Str = embed "../../tables/spanish.rules"

// Parses a table that has " / " for each line break.
pub fn small(source: Str) -> Rules { spellout.parse(source.replace(" / ", "\n")) }

pub fn lines(count: Size, line: fn(Int) -> Text) -> Text {
  List.filled_by(count, line).join("\n") + "\n"
}

// Returns the text of sets named s0, s1 and so on. The last has `last_rows`. Each of the others has
// `link`, in which NEXT stands for the name of the set after it.
pub fn chain(sets: Size, last_rows: Str, link: Str = "0: <n NEXT>") -> Text {
  links = List.filled_by(sets - 1, n => "set s{n}\n{link.replace("NEXT", "s{n + 1}")}\n")
  "{links.join("")}set s{sets - 1}\n{last_rows}\n"
}
