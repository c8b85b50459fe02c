# Notes

## Rules that must always hold
1. A number uses its exact exception if it has one, and otherwise the row with the greatest starting value that doesn't exceed it, at every handoff.
2. The derivation is the truth: it shows the rows that were used and the numbers that were handed on, and its parts add up to the text. `explain` leaves something out only past 500 MB, in every build, and it then says so.
3. Circular rules give an error that names the loop. No table or text makes a call hang or crash, in native, JavaScript or Wasm builds. That doesn't cover running out of memory because the table is itself too large for the host, or because the caller raised `max_steps` past what the host can hold.
4. Any number returned by reading back spells to exactly the text given.
5. Reading never misses a number: it doesn't call a text unreadable if some number spells to it, or pick one number if two do.
6. A table that passes the check never runs into a missing name or a loop, in spelling, reading or interpreting, and every loop that the check reports is real.
7. `interpret` never guesses or misses: a number that it gives fits the text, and no other does, unless the text is exactly that number's spelling. It never calls a text not understood if some number fits, and never takes one kind of gap for another.
8. No `also` line changes what spelling or reading answers, apart from line numbers.
9. A `^` changes only the first character of its handoff's text, and never which rows are used.

## Other rules
Tables
- Negative numbers are spelled if a set has a row for them, and its handoffs work on the number without its sign.
- A variant has no rows of its own. It only changes a row's wording, so the row that a number uses never depends on the variant.
- A table with a loop or a missing set isn't refused as a whole. `check` lists its problems, and only the numbers that run into one fail.
- A name has at most 255 bytes. Each step copies its names, so with no limit a small table could use up the memory, against rule 3.
- A set name can be used once in a table, a heading once in a set, and a variant once in a row. A second is a syntax error, and never replaces the first.
- A line ends at LF or CR LF, and not at a CR alone. Only ASCII spaces are trimmed.
- A comment is judged by itself, so `# 1: old` is a commented-out row even if the set has another row 1, and so is `# 2024: revised`. `# @plain: x` isn't one, since no table can have that line.
- The space after a line's colon counts as one before a `#`, so `0: # nothing` and `1: #` are syntax errors.
- The slips with comments that README.md lists as not refused stay so. No other use of `#` is an error than those that it gives.
- A divisor is at least 2, and a row can't start below 0.
- A negative exception's usual divisor is 10, so `=-100: <q>` hands on 10, where `=100: <q>` hands on 1.
- An `also` line's own divisor decides its brackets too, and is the `divisor` in a derivation that uses the line.

Capitals
- A derivation shows a `^`'s capital in the handoff's own derivation, and in each one inside it down to the literal that has the character. So in "Chapter One", the row `1: one` has the text "One". That keeps rule 2 at every level.
- An accepted text has the capitals of its `^` marks. That only changes what fits for the dotless ı, whose capital I is alike with i and not with ı. If `^` turns "ılık" into "Ilık", `interpret` accepts "ilık", and not "ılık".

Loops and missing names
- A loop is named starting from its first line in the table, wherever it was entered. If it passes that line in several variants, it starts from the one whose name sorts first. `check` gives the smallest number for which it found that loop.
- A loop of more than 1,000 links is only named by `check`. The other calls fail with `:too_deep`, counting the handoffs that lead into the loop, which keeps them within the stack.
- Spelling stops at the first problem, from left to right. So `check` may list a loop that another problem keeps `spell` from reaching.
- Loops through different wordings of one row cross there, so `check` may list only one of them.
- If reading finds no number, and met a loop or a missing name on the way, it fails with that problem, even in `read_all`, unless `max_count` is 0.
- `interpret` does the same if no number fits. That includes a loop or a missing name that it met in spelling a number whose `also` line matched.

Reading and interpreting
- If several numbers spell to the same text, `read` fails and names two of them, so that it never guesses. `read_all` lists them.
- Both search all numbers at once. So they can fail with `:too_deep` or `:too_many_steps` because of rows that the text's own number doesn't use.
- Both give up early on rules that double their text, with `:too_many_steps`. Tally marks written as `2/2: <q><q>[I]` spell 24, but can't read it back by default.
- The beginning that `interpret` understands may be empty, if the text starts with a gap and some number has an empty text. The part not understood in "-five" is then "five". A gap is the whole run, so a beginning never ends inside one.
- The numbers that an `also` line hands on need only accepted texts. It's the number that `interpret` gives that needs a spelling.
- In the English table, no cardinal or ordinal text fits two numbers.

Steps
- The default `max_steps` suits large honest tables. A hostile one, nested nearly 1,000 deep, can make `spell` take about 10 s and 700 MB, or `explain` take 600 MB. A lower `max_steps` cuts those in proportion.
- `check` has a `max_steps` of its own, since even the list of loops can grow with the cube of a table's size, against rule 3. A check that's cut short says so, and never passes. A ring of 200 sets in 200 variants needs more than the default.
- In spelling, each row that's used is a step, and so is each 100 bytes of each of its parts.
- In reading, each 100 bytes of a wording that's compared with the text is a step too. In interpreting, so is each `also` line that's tried, and a long chain of sets that hand a number on unchanged costs a step for each ten of them, at each link.
- In checking, only sets that could hand a number round cost steps: one for each number and variant that's tried, one for each `also` line and each handoff there, and ten for each link of a loop that's listed.
- In reading, `max_steps` applies once to the search, and again to spelling each number that it finds. In `interpret`, it applies once to the whole call, which begins by reading.
