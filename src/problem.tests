test "each problem prints as a sentence" {
  (problem, sentence) = each(
    (Problem.missing_set(Missing { name: "a", line: none }), "there's no set named a"),
    (Problem.missing_variant(Missing { name: "f", line: 2 }), "line 2: there's no variant named f"),
    (
      Problem.no_spelling(Unspelled { set: "a", variant: "f", number: -3 }),
      "a @f has no spelling for -3",
    ),
    (Problem.unreadable, "no number is spelled that way"),
    (Problem.ambiguous(1, -1), "that could be 1 or -1"),
    (Problem.too_many_steps(9), "this takes more than 9 steps, which is max_steps"),
    (Problem.too_deep, "handoffs are nested more than 1000 deep"),
    (Problem.not_understood("Fourty  five"), `"Fourty  five" isn't understood`),
  )

  expect "{problem}" == sentence
}
