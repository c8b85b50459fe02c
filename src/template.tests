import unicode

fn to(operand: Operand, set: Str) -> Piece { :handoff(Handoff { operand, set }) }

test "brackets give one wording for a remainder, and another for none" {
  template = parse("<q cardinal> hundred[ and <r>|th]", "ordinal")
  hundreds = to(:quotient, "cardinal")
  expect template.pieces(true) == [hundreds, :literal(" hundred and "), to(:remainder, "ordinal")]
  expect template.pieces(false) == [hundreds, :literal(" hundredth")]
}

test "a handoff can pass on the whole number" {
  expect parse("< n  digits >.", "a").pieces(each(true, false))
    == [to(:whole, "digits"), :literal(".")]
}

test "a handoff can end with ^, which is an ordinary character outside one" {
  (source, set, variant) = each(
    ("^<q ^>^", "a", none),
    ("^<q b ^ >^", "b", none),
    ("^<q @f\t^>^", "a", some(Text("f"))),
    ("^<q b @f ^>^", "b", some(Text("f"))),
  )

  marked = Handoff { operand: :quotient, set, variant, is_marked: true }
  expect parse(source, "a").pieces(true) == [:literal("^"), :handoff(marked), :literal("^")]
}

test "spaces at the ends are kept only in quotes" {
  expect parse("  vingt et un ", "a").pieces(true) == [:literal("vingt et un")]
  expect parse(` " et " `, "a").pieces(true) == [:literal(" et ")]
  expect parse(each("", `""`), "a") == :wording([], [])
}

test "a backslash makes a special character plain" {
  expect parse(`\<\>\[\]\|\\\"é`, "a").pieces(true) == [:literal(`<>[]|\"é`)]
  expect parse(`"\""`, "a").pieces(true) == [:literal(`"`)]
}

expect parse("<none>", "a").pieces(true) is none

test "a malformed template is refused with its reason" {
  (source, message) = each(
    ("a[b", "[ has no closing ]"),
    ("<q", "< has no closing >"),
    (`"a`, "the closing quote is missing"),
    (`"a\"`, "the closing quote is missing"),
    (`a\`, `\ has nothing after it`),
    (`a\n`, `\n isn't an escape`),
    ("a]", `unexpected ]: write \] for the character itself`),
    ("a|b", `unexpected |: write \| for the character itself`),
    ("[[a]]", `unexpected [: write \[ for the character itself`),
    ("[a|b|c]", `unexpected |: write \| for the character itself`),
    ("<x>", "<x> has to begin with q, r or n"),
    ("a<none>", "<none> has to be the whole wording"),
    ("<q a b>", "expected @VARIANT, not b"),
    ("<q a @b @c>", "<q a @b @c> can name only one set and one variant"),
    ("<q a:b>", `"a:b" isn't a name: use letters, digits, - and _`),
    ("<^>", "<^> has to begin with q, r or n"),
    ("<q @f^>", "<q @f^> can have ^ only at its end, as a word of its own"),
    ("<q ^ @f>", "<q ^ @f> can have ^ only at its end, as a word of its own"),
    ("<none ^>", "<none> has to be the whole wording"),
    ("[<n ^>]", "<n> can't be inside brackets"),
    ("[<n b>]", "<n> can't be inside brackets"),
  )

  expect parse(source, "a") fails Malformed { message }
}

test "no name holds a space, punctuation, a symbol or an invisible character" {
  for code in 0..0x2_0000 {
    mark = Char.of(u32(code)) else continue
    is_unfit = mark.is_space()
      or not unicode.is_printable(mark)
      or unicode.is_default_ignorable(mark)
      or (unicode.is_punctuation_or_symbol(mark) and mark is not '-' | '_')
    if is_unfit { expect parse_name("a{mark}") fails Malformed { .. } }
  }
}

test "a name can be in any script" {
  name = each("féminin", "fe\u{301}minin", "женский", "स्त्रीलिंग", "مُؤَنَّث", "序数-二〇", "ゲーム_٣")
  expect parse_name(name) == name
}
