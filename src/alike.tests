test "texts are alike if they differ only in capitals, gaps of one kind and white space at the ends" {
  (one, other) = each(
    ("twenty-one", "  TWENTY  ONE "),
    ("a b", "a-\u{a0}\t\nb\u{3000}"),
    ("a--b", "a\u{a0}-b"),
    ("a,b", "a -\t,,\n-b"),
    ("двадцать одна", "ДВАДЦАТЬ ОДНА"),
    ("τρεις", "ΤΡΕΙΣ"),
    ("ⅻ k", "Ⅻ \u{212a}"),
    ("-a,", " - a -, "),
    ("", " "),
  )

  expect are_alike(one, other)
}

test "a join, a dash and a pause aren't alike, wherever they are" {
  joins = ["-", "-  "]
  dashes = ["--", "- - "]
  pauses = [",", "--, "]
  place = each("a?b", "?a", "a?", "?")
  (ones, others) = each((joins, dashes), (joins, pauses), (dashes, pauses))
  expect not are_alike(place.replace("?", ones[each(0, 1)]), place.replace("?", others[each(0, 1)]))
}

test "a gap can't be left out or added, and a capital is one character for one" {
  (one, other) = each(
    ("twenty-one", "twentyone"),
    ("five", "-five"),
    ("five", "five,"),
    ("", "-"),
    ("a b", "a\u{2013}b"),
    ("dreißig", "DREISSIG"),
    ("altı", "ALTI"),
    ("é", "e\u{301}"),
  )

  expect not are_alike(one, other)
}

table Sign | written: Str {
  small    | "é"
  capital  | "É"
  other    | "x"
  space    | " "
  hyphen   | "-"
  comma    | ","
}

// Returns every text of up to this many signs.
fn all_texts(max_size: Int) -> List<Text> {
  if max_size == 0 { return [""] }
  [Text("")] + all_texts(max_size - 1).flat_map(text => Sign.all.map(sign => text + sign.written))
}

test "following a text's pieces, however it's divided, agrees with comparing it whole" {
  set_time_limit(120s)
  texts = all_texts(4)
  var budget = Budget.new(0)
  for text in texts {
    typed = Typed.new(text)
    for accepted in texts {
      var at: Size? = 0
      for character in accepted.chars {
        at = typed.after("{character}", at else break, edit budget)
      }

      expect at == typed.after(accepted, 0, edit budget)
      is_whole = at is some(end) and typed.extent(end) == typed.whole_extent()
      expect is_whole == are_alike(text, accepted)
    }
  }
}

fn rest_after(accepted: Str, text: Str) -> Text? {
  typed = Typed.new(text)
  var budget = Budget.new(0)
  Text(typed.rest(try typed.extent(try typed.after(accepted, 0, edit budget))))
}

test "the rest of a text is what was typed after the gap that follows a beginning" {
  expect rest_after(each("k,b", " k-, b "), " \u{212a} ,, B - Fourty,  five ") == "Fourty,  five"
  expect rest_after("a--b c", "a - b-c--d") == "d"
  expect rest_after("five", "five , ") == " ,"
  expect rest_after("", "-five") == "five"
  expect rest_after(each("fi", "five,"), "five, six") is none
}
