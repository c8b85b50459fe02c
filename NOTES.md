# Notes

## Open questions about the spec
- **Are negative numbers "whole numbers"?** They're spelled if a set has a row for them, and its handoffs work on the number without its sign.
- **What should reading return if several numbers spell to the same text?** `read` fails and names two of them, so that it never guesses. `read_all` lists them.
- **May a variant have rows of its own?** No. A variant only changes a row's wording, so the row that a number uses never depends on the variant.
- **Is a table with a loop or a missing set refused as a whole?** No. `check` lists its problems, and only the numbers that run into one fail.
- **How long may a name be?** 255 bytes. Each step copies its names, so with no limit a small table could use up the memory, against rule 3.
- **Should `check` have a limit on its work?** It has one, `max_steps`, since even the list of loops can grow with the cube of a table's size, against rule 3. A check that's cut short says so, and never passes. A ring of 200 sets in 200 variants needs more than the default.
- **Must reading cope with rules that double their text?** It gives up on them early, with `:too_many_steps`. Tally marks written as `2/2: <q><q>[I]` spell 24, but can't read it back by default. Doing better would take another way of matching.
- **Must a loop of more than 1,000 links be named by `spell` and `read`?** They fail with `:too_deep`, counting the handoffs that lead into the loop, and leave the naming to `check`. The limit keeps them within the stack.
- **Is the default `max_steps` low enough for tables from strangers?** It suits large honest tables. A hostile one, nested nearly 1,000 deep, can make `spell` take about 10 s and 700 MB, or `explain` take 2 GB. A lower `max_steps` cuts those in proportion.
- **Should a negative exception's usual divisor go by its size?** It's 10, so `=-100: <q>` hands on 10, where `=100: <q>` hands on 1.

## Rules that must always hold
1. A number uses its exact exception if it has one, and otherwise the row with the greatest starting value that doesn't exceed it, at every handoff.
2. The derivation is the truth: it shows the rows that were used and the numbers that were handed on, and its parts add up to the text.
3. Circular rules give an error that names the loop. No table or text makes a call hang or crash.
4. Any number returned by reading back spells to exactly the text given.
5. Reading never misses a number: it doesn't call a text unreadable if some number spells to it, or pick one number if two do.
6. A table that passes the check never runs into a missing set or a loop, and every loop that the check reports is real.

## Other rules
- A set name can be used once in a table, a heading once in a set, and a variant once in a row. A second is a syntax error, and never replaces the first.
- A line ends at LF or CR LF, and not at a CR alone. Only ASCII spaces are trimmed.
- A divisor is at least 2, and a row can't start below 0.
- A loop is named starting from its first line in the table, wherever it was entered. If it passes that line in several variants, it starts from the one whose name sorts first. `check` gives the smallest number for which it found that loop.
- Reading searches all numbers at once. So it can fail with `:too_deep` or `:too_many_steps` because of rows that the text's own number doesn't use.
- If reading finds no number, and met a loop or a missing name on the way, it fails with that problem, even in `read_all`, unless `max_count` is 0.
- Spelling stops at the first problem, from left to right. So `check` may list a loop that another problem keeps `spell` from reaching.
- In spelling, each row that's used is a step, and so is each 100 bytes of each of its parts.
- In reading, each 100 bytes of a wording that's compared with the text is a step too.
- In checking, only sets that could hand a number round cost steps: one for each number and variant that's tried, one for each handoff there, and ten for each link of a loop that's listed.
- `max_steps` applies once to reading's search, and again to spelling each number that it finds.
