# spellout
spellout is a Stet package that spells whole numbers in words, as ordinals or in traditional numerals. The rules differ in every language, so you give them to it as a table of text. It shows how it got each spelling, reads a spelling back, interprets numbers as people write them, and checks your table for mistakes.

## A first program
Add the package to your project with `stet add PATH/TO/spellout local/spellout`. This program then spells a few numbers in Spanish, and prints what its comments show.

```stet
import local/spellout

const source = """
  set cardinal
    1: uno
      @feminine: una
    2: dos
      also: un par
    3: <none>
    100: ciento <r>
    =100: cien
    200: <q>cientos[ <r>]
      @feminine: <q>cientas[ <r>]
    300: <none>
  """

fn main() {
  rules = spellout.parse(source)
  for problem in rules.check() { Console.print("{problem}") }  // There are none.

  Console.print(rules.spell("cardinal", 100).text)              // cien
  Console.print(rules.spell("cardinal", 201, "feminine").text)  // doscientas una
  Console.print("{rules.read("cardinal", "ciento dos")}")       // 102
  Console.print(rules.interpret("cardinal", "Un Par").spelling) // dos

  Console.print(rules.spell("cardinal", 202).explain())
  // 202 by cardinal, row 200 (line 9): "doscientos dos"
  //   quotient 2 by cardinal, row 2 (line 4): "dos"
  //   remainder 2 by cardinal, row 2 (line 4): "dos"
}
```

A table has named *sets* of *rows*. A number uses the row with the greatest start that doesn't exceed it, unless it has an exact exception such as `=100`. A row's *wording* can hand the quotient `<q>` or the remainder `<r>` on to be spelled in turn, which is called a *handoff*. So 202 uses the row for 200, which divides it by 100 and hands on 2 and 2.

You may not need to write a table, since tables/ has English, Spanish, Russian, Chinese and Roman ones to start from. demo/main.stet is a longer tour that uses them.

## Calls
| Call | What it returns |
|-|-|
| `parse(source)` | The table's `Rules`. |
| `rules.spell(set, number, variant)` | The number's `Derivation`, which has its `text`. |
| `rules.read(set, text, variant)` | The one number that spells to exactly that text. |
| `rules.read_all(set, text, max_count, variant)` | The first few numbers that do. |
| `rules.interpret(set, text, variant)` | An `Interpretation` of a text as people write it. |
| `rules.check()` | The table's missing names and loops. |
| `rules.sets()`, `rules.variants()` | The names that the table has. |

A number is any Int. A *variant* is a grammatical form such as `feminine`, and you can leave that argument out.

Besides the `text`, a `Derivation` has the `heading` and `line` of the row that was used, and `parts` that are literals or further derivations. Its `explain()` describes it as in the example.

Reading needs the same capitals and spaces as the spelling has. If several numbers share a text, `read` fails and names two of them. `read_all` lists them from 0 upward, and then from -1 downward.

Call `check` on each new table. It lists each missing set or variant, and the loops, including those of `also` lines. Where loops cross, it may show only one until that's mended. It doesn't look for numbers that have no row, or for two numbers that have the same text. You can still use a table that has problems, and only the numbers that run into one fail.

### When a call fails
`parse` fails with a `SyntaxError`, which has a line and a message. Spelling, reading and interpreting fail with a `Problem`, which prints as a sentence.

| Problem | What happened |
|-|-|
| `:missing_set` | You or a handoff named a set that doesn't exist. |
| `:missing_variant` | You or a handoff named a variant that no row has. |
| `:circular` | A number came back to the same set and variant. |
| `:no_spelling` | A set has no row for a number, or the row says `<none>`. |
| `:unreadable` | `read` found no number. |
| `:not_understood` | `interpret` found no number. |
| `:ambiguous` | `read` or `interpret` found more than one. |
| `:too_many_steps` | The work passed `max_steps`. See [Limits](#limits). |
| `:too_deep` | Handoffs were nested more than 1,000 deep. |

For example, a loop prints as `circular rules for 10: cardinal (line 3) -> teens (line 5) -> cardinal`, and an ambiguous text as `that could be 1 or 2`.

## Writing a table
A table is a text of lines. Indentation doesn't matter, and nor does the order of sets or rows. Names have letters and digits of any script, `-` and `_`, up to 255 bytes, and a number may have `_` between its digits.

| Line | What it is |
|-|-|
| `set cardinal` | The start of a set. |
| `20: WORDING` | A row, which governs from 20 until the next row starts. |
| `=100: WORDING` | An exception, which governs only 100. It may be negative. |
| `negative: WORDING` | The row for numbers below zero. |
| `80/20: WORDING` | A row with a divisor of 20. |
| `@feminine: WORDING` | The wording of the row above in a variant. |
| `also: WORDING` | Another wording, which only `interpret` accepts. |
| `also/100: WORDING` | The same, with a divisor of its own in place of its row's. |
| `# a note` | A comment, which needs its own line. |

If a row doesn't give a divisor, it has the greatest power of ten that doesn't exceed its number, but at least 10. So `=100: <q>` hands on 1, and `=-100: <q>` hands on 10.

A variant changes a row's wording, and never which row a number uses. One line can name several variants. A row that lacks a variant uses its own wording, which is the variant named `plain`.

| In a wording | What it means |
|-|-|
| `<q>`, `<r>`, `<n>` | Spell the quotient, the remainder or the number itself. |
| `<q cardinal>` | Spell it by another set. |
| `<q @short>`, `<q cardinal @plain>` | Spell it in a named variant. |
| `<q ^>`, `<r cardinal @feminine ^>` | Spell it, and make its first character a capital. |
| `[ and <r>]` | Leave this out if the remainder is zero. |
| `[ <r>\|th]` | Use the first part if there's a remainder, and otherwise the second. |
| `<none>` | These numbers have no spelling. |
| `" and "` | Keep the spaces at the ends of the whole wording. |
| `\<` | Write the character itself. |

A handoff drops a negative number's sign first, and passes on the current variant unless it names one. A wording can hand on the same value twice, which is how a word agrees with a number: `<n digits><n suffix>` gives "22nd". Brackets can't be nested, or hold an `<n>`.

`<none>` has to be the whole wording. Use it to end a set, as Roman numerals end at 3999. The characters that need a backslash are `<`, `>`, `[`, `]`, `|`, `"` and `\`.

An `also` line is never spelled or read back. It belongs to the nearest row or variant line above it, and counts wherever that line's wording would be used. A wording may have several. An `also` line can't be `<none>`, or be under one.

## Interpreting
Reading back is exact. `interpret` is for text from cheques, forms and transcripts, such as "Twenty one" or "twelve hundred and five". Its `Interpretation` has the `number`, its proper `spelling`, and the `derivation` of the text that was accepted.

A number's *accepted texts* are made by choosing, at each use of a row, its wording or one of that wording's `also` lines, without going round a loop. They have the capitals that each `^` asks for. A text *fits* a number if that number has a spelling, and one of its accepted texts is alike with it.

Two texts are *alike* if, once white space is dropped from their ends, they differ only in capitals and in how each gap is typed. A *gap* is a whole run of white space, hyphens (`-`) and commas, however the rows divide it up. It can't be left out, added or changed to another of these kinds:

| Kind | What the gap has | Examples |
|-|-|-|
| A *pause* | A comma | ", " |
| A *dash* | No comma, and a hyphen after its first character | " - " and "--" |
| A *join* | Anything else | " ", "-" and "- " |

If the text is exactly some number's spelling, `interpret` answers as `read` does. Otherwise it gives the one number that fits, or fails as `:ambiguous` with the first two in `read_all`'s order. The derivation is the spelling's own if that's alike, and otherwise any that fits.

If no number fits, a loop or a missing name that was met gets the blame. Otherwise `:not_understood` holds a part of the text, as it was typed. That's what follows the longest beginning that ends just before a gap and fits some number: "Fourty five" in "two hundred Fourty five". It's the gap if nothing follows, and the whole text if there's no such beginning.

### The English table
Its `cardinal` and `ordinal` sets accept "and" after "hundred", "thousand" and the larger names, and "eleven hundred" to "ninety-nine hundred" with any remainder. They also accept a pause before the remainder after "thousand" and the larger names, with or without "and". They accept no other pause, and no dash, so the range "fifty - one hundred" and the list "twenty, five hundred" aren't understood.

No text fits two numbers in those sets. But a text can't always tell a range or a list from a number: "one thousand, five" is 1,005, and "fifty-one hundred" is 5,100.

The `sentence` set spells as `cardinal` does, with a capital, as in "Twenty-one" and "Minus five".

## What's proved, and what's tested
In short, the answers that `spell` gives are proved right. The numbers that `read` and `interpret` give are checked on every call, but it's only tested that they miss none. What `parse` and `check` answer is only tested.

The proofs hold for every parsed table and every number. The tests use examples, and compare the package with a slow, plain model on random tables that use the whole format and have rows up to the ends of Int.

### Parsing
The proofs start from a table's rows, so it's only tested that its text gives the rows and lines that it describes. It's also tested that commenting out some of a row's lines removes just those or is refused, and that a comment at the end of one is refused. It's proved that putting a set's rows in order loses none and adds none.

### Spelling
It's proved that every number in a derivation used the right row. That's its exact exception if it has one. Otherwise it's the `negative` row for a number below zero, or else the row with the greatest start that doesn't exceed it. Each row used the variant's wording and handed on the right values to the right sets, and the text is its parts joined together.

It's proved that the first character of each handoff with a `^` is in title case, and that every other character is as its wording has it. A handoff uses the same rows with a `^` as without, and its text differs at most by that capital. That several marks on one character give the same capital as one does is only tested, though on every character.

It's proved that if the table has a spelling for a number, `spell` returns it, unless it takes more than `max_steps` or is nested more than 1,000 deep. It never returns one that takes more than `max_steps`.

The problems that `spell` reports are proved to be true. Your number does lead to the missing name, the number with no spelling or the loop, and a missing name comes with the line that uses it. Each link of a loop hands its number to the next from the line that's shown, no link is there twice, and the first has the earliest line. `:too_deep` only comes after 1,000 nested handoffs that haven't come back round.

It's only tested which problem `spell` reports for a number that has several, and that it names one at all. It's proved to fail for a number with no spelling, but the proofs would also allow `:too_many_steps`.

### Reading
Any number that `read` or `read_all` returns spells to exactly the text given. That's checked on every call, by spelling the number again, and it's proved that none skips the check. If the check failed, the call would panic and not give a wrong number.

It's proved that `read_all` returns at most `max_count` numbers, in its order and with no repeats. `read` returns a number exactly when `read_all`, asked for two, finds just that one.

It's only tested that reading misses no number, whether small, large or negative. So it isn't proved that `read` notices each ambiguous text, or that `read_all` only returns fewer than `max_count` if there are no more. Searches that run out of steps aren't compared with the model, and are under 2% of a fixed sample. It's also only tested that a loop or a missing name that reading reports is real, and that no `also` line changes what spelling or reading answers.

### Interpreting a text
It's proved that the `spelling` which `interpret` returns is that of its number. If that spelling is alike with your text, the derivation is the spelling's own. Otherwise the derivation is true in the same way as `spell`'s, except that a row may use one of its wording's `also` lines.

It's checked on every call that the derivation is alike with your text and goes round no loop, so the number fits. Here too a failed check would panic. The code that decides whether two texts are alike is only tested.

The proofs would allow `interpret` to fail on every text. It's only tested that it puts an exact spelling first, misses no number, never takes one kind of gap for another, gives none if two fit, and names the right part as not understood. The tests also expect it to blame only a missing name that `check` lists, or a loop if `check` lists one. Searches that run out of steps aren't compared. They're under 2% of a fixed sample of small tables, and at most 10% of one of large tables.

What this page says of the English table is only tested.

### Checking
It's only tested that `check` lists exactly the missing sets and variants, that each loop that it lists is real, and that it says so if it runs out of steps. The tests also expect it to list, for each number, one loop from each group of loops that cross.

### Time, memory and crashes
It's proved that `parse`, `check`, `spell`, `read`, `read_all` and `interpret` never run forever, and that an explanation is never too long for a string in node or Chrome.

How soon the calls end is only tested. `check` takes modest time and memory on tables with thousands of sets, rows, variants and handoffs. So does `read` on very long wordings and loops, and `interpret` on long chains and knots of `also` lines.

It's only tested that nothing panics. For that, the sample tables and their spellings are damaged at random, and a table that still parses is used in every kind of call. Under node, JavaScript and Wasm builds are tested to give the same answers as a native one, on tables nested up to the limit and past it. Browsers aren't tested.

## Finer points
### Limits
`spell`, `read`, `read_all` and `interpret` take an optional last argument, `max_steps`, which is a million by default. Reading the longest English number takes about 2,000 steps, and interpreting it about 3,000. A set of some hundred thousand rows may need more than the default. So may odd rules, such as those that double their text at each level, whose text never narrows down a number's size, or whose `also` lines make many loops that cross.

`check` has a `max_steps` of its own, which is ten million by default. Hundreds of sets that hand numbers round in hundreds of variants can need more. A check that runs out doesn't fail. Its list ends with `:too_many_steps`, and may lack some loops.

Handoffs can be nested 1,000 deep, in native, JavaScript and Wasm builds alike. A table at that limit takes up to 85% of Wasm's stack, so don't use one from deep inside a recursion of your own.

A JavaScript string can't be much over 500 MB. So in every build an explanation stops there, with a last line that says so.

### Comments
In a wording without quotes around it, a `#` with a space or tab before it, and one after it or the line's end, is a syntax error. So write `"one # two"` to keep it. `No. #2` and `C# major` need no quotes.

To comment out a row or a variant line, comment out the lines that belong to it too. A variant or `also` line is a syntax error if it would belong to a commented-out line, were that restored. A comment counts as such a line if, after its leading `#` marks and spaces, it's a valid row or variant line up to its first colon.

Two slips with comments aren't refused. Commenting out a `set` line hands its rows to the set above. And `1: one #the unit` and `1: one ## the unit` keep those words in the spelling.

### Capitals
A `^` has to be its handoff's last word, and is a syntax error anywhere else in one. Outside a handoff it's an ordinary character.

Its capital is Unicode's simple title case, which takes one character to one, in the same way for every language. So é becomes É, and ǆ becomes ǅ. But ß, the ligature ﬁ and Georgian letters stay as they are, Dutch "ij" becomes "Ij", and Turkish i becomes I and not İ. Write such a word out in a row of its own.

If the first character has no capital, as in "2nd" or "(a)", or the text is empty, nothing changes, and the capital never moves on to a later character. `read` needs the capital in the text. A derivation shows it in each part that has that character, so in "Chapter One" the row `1: one` has the text "One".

`interpret` compares capitals by Unicode's simple case folding, which also takes one character to one. So Д matches д, and Σ matches both σ and ς. But ß doesn't match SS, and Turkish ı and İ don't match I and i. If a `^` turns "ılık" into "Ilık", `interpret` accepts "ilık", and not "ılık".

Accents count, and é doesn't match an e with a combining accent. White space is all that Unicode calls so, but other dashes and commas, such as – and ，, aren't gaps. An `also` line can accept any of these.
