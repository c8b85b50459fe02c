test "a table has sets, rows, exceptions and comments" {
  table = parse("""
    # French, in part.
    set cardinal
      80/20: quatre-vingt[-<r>|s]
      1_000: mille

      = 71 : soixante et onze
      negative: moins <n>
    set empty
    """)

  expect table.sets.keys() == ["cardinal", "empty"]
  cardinal = table.sets["cardinal"]
  expect cardinal.rows.map(row => (row.start(), Int(row.divisor), row.plain.line))
    == [(80, 20, 3), (1000, 1000, 4)]
  expect cardinal.exceptions.map(row => (row.start(), row.plain.line)) == [(71, 6)]
  expect cardinal.negative?.plain.line == 7
}

test "an also line belongs to the nearest wording above it, and may have its own divisor" {
  table = parse("""
    set also
      20/5: a
        also: b
        # A comment doesn't come between them.
        also / 1_00 : c
        @f @g: d
        also: e
      30: <none>
        @f: f
        also: g
    """)

  lines =
    table.also.map((above, rows) => (above, rows.map(row => (row.plain.line, Int(row.divisor)))))
  expect lines == [(2, [(3, 5), (5, 100)]), (6, [(7, 5)]), (9, [(10, 10)])]
}

test "a file from Windows is read the same" {
  expect parse("\u{feff}set a\r\n0: x\r\n").sets["a"].rows == parse("set a\n0: x").sets["a"].rows
}

test "a colon or a # in the wording is plain text" {
  expect parse("set a\n0: #1: x").sets["a"].rows[0].plain.template.pieces(true)
    == [:literal("#1: x")]
}

test "a line can't belong to one that's commented out" {
  below = each("# =2: b\n@f: c", "## 20/20: b\nalso: c", "# @f: b\nalso: c")
  message = "this would belong to line 3, which is commented out"
  expect parse("set s\n=1: a\n{below}") fails SyntaxError { line: 4, message }
}

test "other comments can come between a row and its lines" {
  table = parse("set s\n=1: a\n# Note: for nouns\n# @f: b\n@g: c\n# =2: d\n# @g: e\n=3: f")
  expect table.sets["s"].exceptions[0].form("g").template.pieces(true) == [:literal("c")]
}

test "a comment is only a commented-out line if it's valid up to its colon" {
  comment = each("2", "2 b: c", "-2: b", "2/1: b", "@f", "@f g: b", "@plain: b", "also: b", "set t")
  expect parse("set s\n=1: a\n# {comment}\nalso: c\n@g: d") succeeds
  head = each("negative:", "= -2 / 3 :", "@f @g:")
  expect parse("set s\n=1: a\n# {head} <\n\n# a note\nalso: c") fails SyntaxError { line: 6, .. }
}

test "a comment can't follow a wording" {
  (rows, line) = each(
    ("1: one  # the unit", 2),
    ("1: one #", 2),
    ("1: one\n@f: una # hers", 3),
    ("1: # empty", 2),
  )

  expect parse("set s\n{rows}") fails SyntaxError {
    line,
    message: "a comment needs its own line: put quotes around the whole wording to keep a #",
  }
}

test "a # is kept in quotes, or next to another character" {
  rows = parse("set s\n=1: \"one # two\"\n=2: No. #2\n=3: C# major\n=4:# 4").sets["s"].exceptions
  (at, text) = each((0, "one # two"), (1, "No. #2"), (2, "C# major"), (3, "# 4"))
  expect rows[at].plain.template.pieces(true) == [:literal(text)]
}

test "the default divisor is a power of ten" {
  expect default_divisor(:starts_at(each(0, 9, 10, 99))) == 10
  expect default_divisor(:negative) == 10
  expect default_divisor(:exactly(each(100, 999))) == 100
  expect default_divisor(:starts_at(Int.max_value())) == 1_000_000_000_000_000_000
}

test "a mistake is reported with its line" {
  (source, line, message) = each(
    ("0: zero", 1, `expected "set NAME"`),
    ("set a\nzero", 2, `expected "set NAME" or "START: WORDING"`),
    ("set a<b", 1, `"a<b" isn't a name: use letters, digits, - and _`),
    ("set a\n\nset a", 3, "there's already a set named a"),
    ("set a\n1: x\n1/5: y", 3, "line 2 already has a row with this start"),
    ("set a\n=1: x\n1: y\n=1: z", 4, "line 2 already has an exception for this number"),
    ("set a\nnegative: x\nnegative: y", 3, "line 2 already has a row for negative numbers"),
    ("set a\n-5: x", 2, `a row can't start below 0: use "negative"`),
    ("set a\n1.5: x", 2, `"1.5" isn't a whole number that fits in 64 bits`),
    ("set a\n=negative: x", 2, `"negative" isn't a whole number that fits in 64 bits`),
    (
      "set a\n9223372036854775808: x",
      2,
      `"9223372036854775808" isn't a whole number that fits in 64 bits`,
    ),
    ("set a\n5/1: x", 2, "a divisor has to be at least 2"),
    ("set a\n5/0: x", 2, "a divisor has to be at least 2"),
    ("@f: x", 1, "a variant has to follow a row"),
    ("set a\n0: x\nset b\n@f: x", 4, "a variant has to follow a row"),
    ("set a\n0: x\n@f x", 3, `expected "@VARIANT: WORDING"`),
    ("set a\n0: x\n@f g: x", 3, "expected @VARIANT, not g"),
    ("set a\n0: x\n@f: y\n@g @f: z", 4, "line 3 already has the f wording"),
    ("set a\n0: x\n@plain: y", 3, "line 2 already has the plain wording"),
    ("set a\n5: [x", 2, "[ has no closing ]"),
    ("also: x", 1, "an also line has to follow a row"),
    ("set s\nalso: x", 2, "an also line has to follow a row"),
    ("set a\n0: x\nset b\nalso: x", 4, "an also line has to follow a row"),
    ("set s\n0: <none>\nalso: x", 3, "an also line can't be under a <none>"),
    ("set s\n0: x\n@f: <none>\nalso: x", 4, "an also line can't be under a <none>"),
    ("set s\n0: x\nalso: <none>", 3, "an also line can't be <none>"),
    ("set s\n0: x\nalso/1: y", 3, "a divisor has to be at least 2"),
    ("set s\n0: x\nalso", 3, `expected "also: WORDING"`),
    ("set s\n0: x\nalso: [y", 3, "[ has no closing ]"),
  )

  expect parse(source) fails SyntaxError { line, message }
}

test "an underscore has to be between digits" {
  (rows, line, number) = each(
    ("1_: x", 2, "1_"),
    ("_1: x", 2, "_1"),
    ("1__0: x", 2, "1__0"),
    ("=-_1: x", 2, "-_1"),
    ("10/2_: x", 2, "2_"),
    ("10: x\nalso/1__0: y", 3, "1__0"),
  )

  message = "\"{number}\" can have _ only between digits"
  expect parse("set s\n{rows}") fails SyntaxError { line, message }
}

// Returns every text of up to this many of the characters that a number can have.
fn all_numerals(max_size: Int) -> List<Text> {
  if max_size == 0 { return [""] }
  [Text("")]
    + all_numerals(max_size - 1).flat_map(text => ["2", "_", "-", "+"].map(last => text + last))
}

test "wherever a table has a number, it's a sign and groups of digits, with one _ between groups" {
  (place, may_be_negative) =
    each(("N: x", false), ("=N: x", true), ("0/N: x", false), ("0: x\nalso/N: y", false))

  for numeral in all_numerals(6) {
    signed = if may_be_negative { numeral.strip_prefix("-") } else { none }
    groups = (signed else numeral.trim_prefix("+")).split('_').list()
    source = "set s\n{place.replace("N", numeral)}"
    if groups.all(group => group.parse_digits(10) is not none) {
      expect parse(source) == parse(source.replace("_", ""))
    } else {
      expect parse(source) fails SyntaxError { .. }
    }
  }
}

test "a name can have up to 255 bytes" {
  (source, line) = each(
    ("set NAME", 1),
    ("set a\n0: <n NAME>", 2),
    ("set a\n0: <n @NAME>", 2),
    ("set a\n0: x\n@NAME: y", 3),
  )
  expect parse(source.replace("NAME", "n".repeat(255))) succeeds
  expect parse(source.replace("NAME", "n".repeat(256))) fails SyntaxError {
    line,
    message: "a name can't be longer than 255 bytes",
  }
}

test "a no-break space before the colon doesn't become part of a variant's name" {
  expect parse("set a\n21: vingt et un\n@feminine\u{a0}: vingt et une") fails SyntaxError {
    line: 3,
    message: "\"feminine\u{a0}\" isn't a name: use letters, digits, - and _",
  }
}
