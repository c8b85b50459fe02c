const in_words = """
  set words
    negative: minus <n>
    1: one
    2: two
    3: many
    20: twenty[-<r>]
    100: <q> hundred[ and <r>]
    1000: <none>
    =22: two little ducks
    30: <none>
  set loud
    0: <n words>!
  """

test "quotients and remainders are spelled in turn" {
  rules = parse(in_words)
  expect rules.sets() == ["words", "loud"]
  expect rules.spell("words", 221).text == "two hundred and twenty-one"
  expect rules.spell("words", 200).text == "two hundred"
  expect rules.spell("words", -20).text == "minus twenty"
  expect rules.spell("loud", 19).text == "many!"
}

test "an exception applies to its own number, wherever that comes up" {
  rules = parse(in_words)
  expect rules.spell("words", 122).text == "one hundred and two little ducks"
  expect rules.spell("words", 23).text == "twenty-many"
}

test "a derivation shows each row that was used" {
  expect parse(in_words).spell("words", -122).explain() == """
    -122 by words, row negative (line 2): "minus one hundred and two little ducks"
      whole 122 by words, row 100 (line 7): "one hundred and two little ducks"
        quotient 1 by words, row 1 (line 3): "one"
        remainder 22 by words, exception 22 (line 9): "two little ducks"
    """
}

test "a start, an exception and a divisor can have underscores between their digits" {
  rules = parse("set s\n=-1_000: x\n1_0/1_0: y")
  expect rules.spell("s", -1000).text == "x" and rules.spell("s", 10).text == "y"
}

test "the smallest Int can be spelled" {
  rules = parse("set a\nnegative: -<n>\n0: small\n10: <q>.\n=9: nine")
  expect rules.spell("a", Int.min_value()).text == "-nine" + ".".repeat(18)
}

test "a number with no row, or whose row refuses it, has no spelling" {
  number = each(0, 1000)
  expect parse(in_words).spell("loud", number) fails :no_spelling(Unspelled {
    set: "words",
    variant: plain,
    number,
  })
}

test "a missing set is named, with the line that wanted it" {
  rules = parse("set a\n0: zero\n1: <n b>")
  expect rules.spell("a", 0).text == "zero"
  expect rules.spell("a", 1) fails :missing_set(Missing { name: "b", line: 3 })
  expect rules.spell("c", 1) fails :missing_set(Missing { name: "c", line: none })
}

fn failure_text(rules: Rules, set: Str, number: Int) -> Text {
  rules.spell(set, number).text catch failure { "{failure}" }
}

test "a loop is named, without the rows that only lead to it" {
  rules = parse("set a\n0: <r b>\nset b\n0: x\n5: <n c>\nset c\n0: y<r b>")
  expect rules.spell("a", 14).text == "x"
  expect failure_text(rules, "a", 17) == "circular rules for 7: b (line 5) -> c (line 7) -> b"
  expect failure_text(parse("set a\n0: <q>"), "a", 7) == "circular rules for 0: a (line 2) -> a"
}

test "using a set twice for the same number isn't a loop" {
  expect parse("set a\n0: <n b><n b>\nset b\n0: x").spell("a", 1).text == "xx"
}

test "rules that double their work at each level run out of steps" {
  rules = parse("set a\n0: x\n2/2: <q><q>")
  expect rules.spell("a", 8, max_steps: 15).text == "xxxxxxxx"
  expect rules.spell("a", 8, max_steps: 14) fails :too_many_steps(14)
  expect rules.spell("a", 1 << 62, max_steps: 5000) fails :too_many_steps(5000)
}

test "a long text counts toward the steps" {
  rules = parse("set a\n0: {"x".repeat(1000)}\n2/2: <q><q>")
  expect rules.spell("a", 1, max_steps: 11).text.size == 1000
  expect rules.spell("a", 8, max_steps: 100) fails :too_many_steps(100)
}

test "with no steps to spend, each call names its limit, but a check that needs none passes" {
  rules = parse("set s\n=1: a")
  max_steps = each(0, -1)
  expect rules.spell("s", 1, plain, max_steps) fails :too_many_steps(max_steps)
  expect rules.read("s", "a", plain, max_steps) fails :too_many_steps(max_steps)
  expect rules.interpret("s", "A", plain, max_steps) fails :too_many_steps(max_steps)
  expect rules.check(max_steps).is_empty()
}

test "a table that passes the check may leave a number unspelled, or spell two alike" {
  rules = parse("set s\n0: x\n100: <q t> hundred\nset t\n5: five")
  expect rules.check().is_empty()
  expect failure_text(rules, "s", 100) == "t has no spelling for 1"
  expect rules.spell("s", 500).text == "five hundred"
  expect rules.read("s", "five hundred") fails problem and "{problem}" == "that could be 500 or 501"
}

const gendered = """
  set words
    1: uno
      @feminine: una
      @short @clipped: un
    2: dos
    200: doscientos[ <r>]
      @feminine: doscientas[ <r>]
    1_000_000: <q @short> millones[ <r>]
    300: <none>
  set label
    0: número <n words @plain>
  """

test "a variant follows handoffs, until one names another" {
  rules = parse(gendered)
  expect rules.variants() == ["plain", "feminine", "short", "clipped"]
  expect rules.spell("words", 201).text == "doscientos uno"
  expect rules.spell("words", 201, each("short", "clipped")).text == "doscientos un"
  expect rules.spell("label", 201, "feminine").text == "número doscientos uno"
  expect rules.spell("words", 201_000_001, "feminine").explain() == """
    201000001 by words @feminine, row 1000000 (line 8): "doscientos un millones una"
      quotient 201 by words @short, row 200 (line 6): "doscientos un"
        remainder 1 by words @short, row 1 (line 4): "un"
      remainder 1 by words @feminine, row 1 (line 3): "una"
    """
}

test "a variant that no row has is an error" {
  expect parse(gendered).spell("words", 1, "femenine") fails :missing_variant(Missing {
    name: "femenine",
    line: none,
  })

  expect failure_text(parse("set a\n0: x\n1: <q @b>"), "a", 1)
    == "line 3: there's no variant named b"
}

test "the same number in another variant is a loop only if it comes back" {
  rules = parse("set a\n0: <n @f>s\n@f: x\n1: <n @f>\n@f: <n @plain>")
  expect rules.spell("a", 0).text == "xs"
  expect failure_text(rules, "a", 1) == "circular rules for 1: a (line 4) -> a @f (line 5) -> a"
}

test "a loop that passes its first line twice has one name, wherever it's entered" {
  rules = parse("set a\n0: <n b>\nset b\n0: <n a @f>\n@f: <n a @plain>")
  expect rules.spell(each("a", "b"), 0, each("plain", "f")) fails failure
    and rules.check() == [failure]
    and "{failure}"
      == "circular rules for 0: a @f (line 2) -> b @f (line 5) -> a (line 2) -> b (line 4) -> a @f"
}

test "only the exact spelling is read back" {
  rules = parse(in_words)
  expect rules.read("words", "minus two hundred and twenty-one") == -221

  // The rows alone would give the first two, but 22 is an exception and 200 has no remainder.
  text =
    each("twenty-two", "two hundred and ", "One", "one ", "twenty-twenty", "minus minus one", "")
  expect rules.read("words", text) fails :unreadable
}

test "a text is read in the variant that's asked for" {
  rules = parse(gendered)
  expect rules.read("words", "doscientas una", "feminine") == 201
  expect rules.read("words", "doscientas una") fails :unreadable
}

test "a text that several numbers share isn't guessed at" {
  rules = parse("set a\nnegative: <n>\n0: none\n1: one\n2: few\n5: many\n=6: six")
  expect rules.read("a", "many") fails :ambiguous(5, 7)
  expect rules.read("a", "one") fails :ambiguous(1, -1)
  expect rules.read_all("a", "few", 5) == [2, 3, 4, -2, -3]
  expect rules.read_all("a", "lots", 5).is_empty()
}

test "reading names a loop or a missing name, unless it finds a number" {
  rules = parse("set a\n0: zero\n1: <n b>\nset b\n0: <n a>")
  expect rules.read("a", "zero") == 0
  expect rules.read_all("a", "one", 1) fails :circular(_)
  expect rules.read_all("a", each("zero", "one"), 0).is_empty()
  expect rules.read("a", "one") fails :circular(Loop {
    number: 1,
    links: [Link { set: "a", variant: plain, line: 3 }, Link { set: "b", variant: plain, line: 5 }],
  })

  expect rules.read("c", "") fails :missing_set(Missing { name: "c", line: none })
  expect rules.read("a", "zero", "f") fails :missing_variant(Missing { name: "f", line: none })
  expect parse("set a\n0: <n b>").read("a", "x") fails :missing_set(Missing { name: "b", line: 2 })
}

test "a large table is usable, whatever the order of its rows" {
  var source = "set a\n"
  for n in reverse 0..50_000 { source.add("={n}: w{n}\n") }
  rules = parse(source)
  expect rules.check().is_empty() and rules.read("a", "w777") == 777
}

test "a negative row's quotient and remainder are read back" {
  rules = parse("set a\nnegative/3: <q b>.<r b>\n=-4: four\nset b\n0: 0\n1: 1\n2/2: <q><r>")
  number = each(-1, -3, -4, -5, Int.min_value())
  expect rules.read("a", rules.spell("a", number).text) == number
  expect rules.read("a", each("1.1", "0.0", "0.11")) fails :unreadable
}

test "a search with no end in sight runs out of steps" {
  rules = parse("set a\n0: <n parity><n parity>\nset parity\n0/2: [odd|even]")
  expect rules.read_all("a", "oddodd", 3) == [1, 3, 5]
  expect rules.read("a", "oddeven", max_steps: 5000) fails :too_many_steps(5000)
}

test "a row for two numbers doesn't search the remainders between theirs" {
  rules = parse("""
    set a
      =5: oddeven
      99_999_999/100_000_000: <r twice>
      100_000_001: <none>
    set twice
      0: <n parity><n parity>
    set parity
      0/2: [odd|even]
    """)

  expect rules.read("a", "oddeven", max_steps: 1000) == 5
}
