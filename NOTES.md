# Notes

## Rules that must always hold
1. A number uses its exact exception if it has one, and otherwise the row with the greatest starting value that doesn't exceed it, at every handoff.
2. The derivation is the truth: it shows the rows that were used and the numbers that were handed on, and its parts add up to the text. `explain` leaves something out only past 500 MB, in every build, and it then says so.
3. Circular rules give an error that names the loop. No table or text makes a call hang or crash, in native, JavaScript or Wasm builds. That doesn't cover running out of memory because the table is itself too large for the host, or because the caller raised `max_steps` past what the host can hold.
4. Any number returned by reading back spells to exactly the text given.
5. Reading never misses a number: it doesn't call a text unreadable if some number spells to it, or pick one number if two do.
6. A table that passes the check never runs into a missing name or a loop, in spelling, reading or interpreting, and every loop that the check reports is real.
7. `interpret` never guesses or misses: a number that it gives fits the text, and no other does, unless the text is exactly that number's spelling. It never calls a text not understood if some number fits, and never takes one kind of gap for another.
8. No `also` line changes what spelling or reading answers, apart from line numbers.
9. A `^` changes only the first character of its handoff's text, and never which rows are used.

## Other rules
Tables
- A set name can be used once in a table, a heading once in a set, and a variant once in a row. A second is a syntax error, and never replaces the first.
- A line ends at LF or CR LF, and not at a CR alone. Only ASCII spaces are trimmed.
- A divisor is at least 2, and a row can't start below 0.
- An `also` line's own divisor decides its brackets too, and is the `divisor` in a derivation that uses the line.

Comments
- A comment is judged by itself, so `# 1: old` is a commented-out row even if the set has another row 1, and so is `# 2024: revised`. `# @plain: x` isn't one, since no table can have that line.
- The space after a line's colon counts as one before a `#`, so `0: # nothing` and `1: #` are syntax errors. The other slips with comments, which README.md gives, aren't refused.

Loops and missing names
- A loop is named starting from its first line in the table, wherever it was entered. If it passes that line in several variants, it starts from the one whose name sorts first. `check` gives the smallest number for which it found that loop.
- `check` and the other calls needn't name the same loops. Spelling stops at the first problem from left to right, which may come before a loop. Loops through different wordings of one row cross there, so `check` may list only one. And only `check` names a loop of more than 1,000 links, counting the handoffs that lead into it, where the others fail with `:too_deep`.
- If reading or interpreting finds no number, and met a loop or a missing name on the way, it fails with that problem. `read_all` does too, unless `max_count` is 0. For `interpret`, that includes one that it met in spelling a number whose `also` line matched.

Interpreting
- The beginning that `interpret` understands never ends inside a gap. It may be empty, if the text starts with a gap and some number has an empty text. The part not understood in "-five" is then "five".
- The numbers that an `also` line hands on need only accepted texts. It's the number that `interpret` gives that needs a spelling.

Steps
- In spelling, each row that's used is a step, and so is each 100 bytes of each of its parts. In reading, so is each 100 bytes of a wording that's compared with the text. In interpreting, so is each `also` line that's tried, and a long chain of sets that hand a number on unchanged costs a step for each ten of them, at each link.
- In checking, only sets that could hand a number round cost steps: one for each number and variant that's tried, one for each `also` line and each handoff there, and ten for each link of a loop that's listed. A ring of 200 sets in 200 variants needs more than the default, and a check that's cut short never passes.
- In reading, `max_steps` applies once to the search, and again to spelling each number that it finds. In `interpret`, it applies once to the whole call, which begins by reading.
- Reading and interpreting search all numbers at once, so they can fail with `:too_deep` or `:too_many_steps` where spelling doesn't, even because of rows that the text's own number doesn't use. Tally marks written as `2/2: <q><q>[I]` spell 24, but can't read it back by default.
- The default `max_steps` suits large honest tables. A hostile one, nested nearly 1,000 deep, can make `spell` take about 10 s and 700 MB, or `explain` take 600 MB. A lower `max_steps` cuts those in proportion.
