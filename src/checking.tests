import ./parser

fn report(source: Str) -> List<Text> {
  check(parser.parse(source), 1_000_000).map(found => "{found}")
}

test "each missing name is reported once for each line that uses it" {
  source = """
    set a
      =5: <q b>[<r b>|<r c>]
      0: x
        @f @g: <n d>
      negative: <n a @h>
    """

  expect report(source) == [
    "line 2: there's no set named b",
    "line 2: there's no set named c",
    "line 4: there's no set named d",
    "line 5: there's no variant named h",
  ]
}

test "a missing set doesn't hide a missing variant" {
  expect report("set a\n0: <n b @c>")
    == ["line 2: there's no set named b", "line 2: there's no variant named c"]
}

test "a loop is reported once, with the first number that goes round it" {
  source = """
    set a
      0: x
        @f: y
      1_000: <n b>
    set b
      0: z
      5_000: <n a>
      =5_000: z
    set c
      0: <q>
    """

  expect report(source) == [
    "circular rules for 5001: a (line 4) -> b (line 7) -> a",
    "circular rules for 0: c (line 10) -> c",
  ]
}

test "sets may hand on to each other, if no number comes back" {
  source = each(
    "set a\n0: x\n10: <n b>\nset b\n0: <n a>\n10: y",
    "set a\n0: x\n10: <n b>\nset b\n0: <q a><r a>",
    "set a\nnegative: <n>\n=-1: <n>\n0: x",
    "set a\n0: [<q>|x]",
    "set a\n0: <n @f>\n@f: x",
  )

  expect report(source).is_empty()
}

test "a remainder loops below its divisor" {
  expect report("set a\n0: x\n5: V[<r>]") == ["circular rules for 5: a (line 3) -> a"]
  expect report("set a\n0: [<r>|x]") == ["circular rules for 1: a (line 2) -> a"]
  expect report("set a\n0: x\n5/5: V[<r>]").is_empty()
}

test "two loops that only cross below a divisor are both reported" {
  expect report("set a\n0: <n><r b>\nset b\n0: <n><r a>")
    == ["circular rules for 0: a (line 2) -> a", "circular rules for 10: b (line 4) -> b"]
}

test "a loop may be in one variant, or pass through several" {
  expect report("set a\n0: x\n@f: <n>") == ["circular rules for 0: a @f (line 3) -> a @f"]
  expect report("set a\n0: <n @f>\n@f: <n @plain>")
    == ["circular rules for 0: a (line 2) -> a @f (line 3) -> a"]
}

test "a missing row or a refusal doesn't hide a loop" {
  expect report("set a\n0: <none>\n@f: <n>") == ["circular rules for 0: a @f (line 3) -> a @f"]
  expect report("set a\n0: <n b>\nset b\n7: <n a>")
    == ["circular rules for 7: a (line 2) -> b (line 4) -> a"]
  expect report("set a\n0: <n b><n>\nset b") == ["circular rules for 0: a (line 2) -> a"]
}

test "a loop is found at the largest number" {
  expect report("set a\n0: x\n=9223372036854775807: <n>")
    == ["circular rules for 9223372036854775807: a (line 3) -> a"]
}

test "a loop on the smallest Int's magnitude is found, if that's handed into it" {
  beyond = "set b\n9223372036854775807: <n>\n=9223372036854775807: x\nset c\n0: <n b>\nset a\n"
  expect report(beyond + each("negative: <n b>", "=-9223372036854775808: <n c>"))
    == ["circular rules for 9223372036854775808: b (line 2) -> b"]
  expect report(beyond + each("", "negative: <q b>", "negative: <n b>\n=-9223372036854775808: x"))
    .is_empty()
}

test "a set that can't loop isn't tried at every row in every variant" {
  rows = List.filled_by(20_000, n => "{n}: x\n@v{n}: y\n")
  expect report("set a\n" + rows.join("")).is_empty()
}

test "a long wording isn't copied for each variant that its line names" {
  names = List.filled_by(5000, n => "@v{n}").join(" ")
  expect report("set a\n0: x\n{names}: {"<q b>".repeat(5000)}")
    == ["line 3: there's no set named b"]
}

test "a check that runs out of steps says so, after what it had found" {
  table = parser.parse("set a\n0: <n>\n5: <n><n b>")

  // It tries 0, 1, 5 and 10, for two or three steps each, and lists two links, for ten each.
  (max_steps, count) = each((0, 1), (11, 1), (12, 2), (26, 2), (27, 3), (29, 3))
  all = check(table, 30)
  expect all is [:missing_set(_), :circular(_), :circular(_)]
  expect check(table, max_steps) == all[..count] + [Problem.too_many_steps(max_steps)]
}

test "an also line's missing names and loops are listed at its own line" {
  expect report("set s\n=0: x\nalso: <n t>\n=1: y\nalso: very <n>")
    == ["line 3: there's no set named t", "circular rules for 1: s (line 5) -> s"]
  expect report("set s\n0: x\n@f @g: y\nalso: <n @h>") == ["line 4: there's no variant named h"]
  expect report("set a\n0: <n b>\nset b\n0: x\n@f: y\nalso: z\nalso: <n a>")
    == ["circular rules for 0: a @f (line 2) -> b @f (line 7) -> a @f"]
}

test "an also line loops by its own divisor" {
  expect report("set a\n0: x\n20: y<r>\nalso/21: z<r>")
    == ["circular rules for 20: a (line 4) -> a"]
  expect report("set a\n0: x\n20: y<r>\nalso/20: z<r>").is_empty()
  expect report("set a\n0: x\nalso/50: <n><r b>\nset b\n0: x\nalso/50: <n><r a>")
    == ["circular rules for 0: a (line 3) -> a", "circular rules for 50: b (line 6) -> b"]
}

test "an also line doesn't loop in a variant that has its own wording" {
  expect report("set a\n0: x\nalso: <n @f>\n@f: y").is_empty()
}
