import unicode

test "the first character becomes its simple title case" {
  (text, expected) = each(
    ("twenty-one", "Twenty-one"),
    ("mIX", "MIX"),
    ("ǆa", "ǅa"),
    ("Ǆa", "ǅa"),
    ("iki", "Iki"),
    ("ijs", "Ijs"),
    ("ılık", "Ilık"),
    ("ɐa", "Ɐa"),
    ("ⅻ", "Ⅻ"),
    ("𐐨𐐨", "𐐀𐐨"),
    ("e\u{301}a", "E\u{301}a"),
  )

  expect capitalized(text) == expected
}

test "a first character with no capital leaves the text as it is" {
  text = each("", " a", "'t", "2nd", "ßa", "ﬁve", "ერთი", "\u{301}a")
  expect capitalized(text) == text
}

// Where several marks fall on one character, it's only made a capital once.
test "a capital is its own capital" {
  for code in 0..0x11_0000 {
    capital = unicode.title_char(Char.of(u32(code)) else continue)
    expect unicode.title_char(capital) == capital
  }
}

test "only the dotless ı isn't alike with its capital" {
  for code in 0..0x11_0000 {
    letter = Char.of(u32(code)) else continue
    is_alike = unicode.fold_char(unicode.title_char(letter)) == unicode.fold_char(letter)
    expect is_alike == (letter != 'ı')
  }
}
