# spellout
A Stet package that spells whole numbers by rule sets that you write: in words, as ordinals, or in traditional numerals. It shows how it got each text, reads text back, interprets numbers as people write them, and checks a table for missing sets and circular handoffs.

Add it to your project with `stet add PATH/TO/spellout local/spellout`, and then:

```stet
import local/spellout

const source = """
  set cardinal
    1: uno
      @feminine: una
    2: dos
      also: un par
    3: <none>
    100: ciento <r>
    =100: cien
    200: <q>cientos[ <r>]
      @feminine: <q>cientas[ <r>]
    300: <none>
  """

fn main() {
  rules = spellout.parse(source)
  for problem in rules.check() { Console.print("{problem}") }  // There are none.

  Console.print(rules.spell("cardinal", 100).text)              // cien
  Console.print(rules.spell("cardinal", 201, "feminine").text)  // doscientas una
  Console.print("{rules.read("cardinal", "ciento dos")}")       // 102
  Console.print(rules.interpret("cardinal", "Un Par").spelling) // dos

  Console.print(rules.spell("cardinal", 202).explain())
  // 202 by cardinal, row 200 (line 9): "doscientos dos"
  //   quotient 2 by cardinal, row 2 (line 4): "dos"
  //   remainder 2 by cardinal, row 2 (line 4): "dos"
}
```

demo/main.stet is a longer tour. tables/ has English, Spanish, Russian, Chinese and Roman tables to start from.

## Writing a table
A table is a text of lines. Indentation doesn't matter, and nor does the order of sets or rows. A line that begins with `#` is a comment. Names have letters and digits of any script, `-` and `_`, up to 255 bytes, and a number may have `_` between its digits.

| Line | What it means |
|-|-|
| `set cardinal` | Begins a rule set. |
| `20: WORDING` | A row, which governs from 20 until the next row starts. |
| `=100: WORDING` | An exception, which governs only 100, and comes before any row. It may be negative. |
| `negative: WORDING` | The row for numbers below zero. |
| `80/20: WORDING` | A row with a divisor of 20. Otherwise the divisor is the greatest power of ten that doesn't exceed the row's number, but at least 10. |
| `@feminine: WORDING` | The wording of the row above in a variant. One line can name several variants. A row that lacks a variant uses its own wording. |
| `also: WORDING` | A wording that `interpret` accepts, and that's never spelled or read back. It belongs to the nearest row or variant line above it, and counts wherever that line's wording would be used. There may be several. It can't be `<none>`, or be under one. |
| `also/100: WORDING` | The same, with a divisor of its own in place of its row's. |

| In a wording | What it means |
|-|-|
| `<q>`, `<r>`, `<n>` | Spells the quotient, the remainder or the number itself. A negative number's sign is dropped first. |
| `<q cardinal>` | The same, by another set. |
| `<q @short>`, `<q cardinal @plain>` | The same, in a named variant. Otherwise the current variant is passed on. `plain` is each row's own wording. |
| `<q ^>`, `<n cardinal ^>`, `<r cardinal @feminine ^>` | The same, and then the first character of that text becomes a capital. The `^` is the handoff's last word, and is a syntax error anywhere else in one. Outside a handoff it's an ordinary character. |
| `[ and <r>]` | Left out if the remainder is zero. Brackets can't be nested, or hold an `<n>`. |
| `[ <r>\|th]` | The first part if there's a remainder, and otherwise the second. |
| `<none>` | As the whole wording: these numbers have no spelling. Use it to end a set, as Roman numerals end at 3999. |
| `" and "` | Quotes around the whole wording keep the spaces at its ends. |
| `\<` | The character itself. This is needed for `<`, `>`, `[`, `]`, `\|`, `"` and `\`. |

**A comment needs its own line.** In a wording without quotes around it, a `#` with a space or tab before it, and one after it or the line's end, is a syntax error. So write `"one # two"` to keep it. `No. #2` and `C# major` need no quotes.

**To comment out a row or a variant line,** comment out the lines that belong to it too. A variant or `also` line is a syntax error if it would belong to a commented-out line, were that restored. A comment counts as such a line if, after its leading `#` marks and spaces, it's a valid row or variant line up to its first colon.

**Two slips with comments aren't refused.** Commenting out a `set` line hands its rows to the set above. And `1: one #the unit` and `1: one ## the unit` keep those words in the spelling.

A wording can hand on the same value twice, which is how a word agrees with a number: `<n digits><n suffix>` gives "22nd".

**A `^`'s capital** is Unicode's simple title case, which takes one character to one, in the same way for every language. So é becomes É, and ǆ becomes ǅ. But ß, the ligature ﬁ and Georgian letters stay as they are, Dutch "ij" becomes "Ij", and Turkish i becomes I and not İ. Write such a word out in a row of its own. If the first character has no capital, as in "2nd" or "(a)", or the text is empty, nothing changes, and the capital never moves on to a later character. A derivation shows the capital in each part that has that character, and `read` needs it in the text.

The English table's `sentence` set spells as `cardinal` does, with a capital: "Twenty-one", "Minus five".

## Calls
| Call | What it does |
|-|-|
| `parse(source)` | Returns the `Rules`, or fails with a `SyntaxError` that has a line and a message. |
| `rules.check()` | Lists each missing set or variant, and the loops, including those of `also` lines. Where loops cross, it may show only one until that's mended. It doesn't look for numbers that have no row. If it runs out of steps, the list ends with `:too_many_steps`, and may lack some loops. Its `max_steps` is ten million by default, which hundreds of sets that hand numbers round in hundreds of variants can pass. |
| `rules.spell(set, number, variant)` | Returns a `Derivation`, which has the `text`, the row's `heading` and `line`, and `parts` that are literals or further derivations. `explain()` prints it. A JavaScript string can't be much over 500 MB, so in every build an explanation stops there, with a last line that says so. |
| `rules.read(set, text, variant)` | Returns the one number that spells to exactly that text, with the same case and spaces. |
| `rules.read_all(set, text, max_count, variant)` | Lists the numbers that do, from 0 upward and then from -1 downward. |
| `rules.interpret(set, text, variant)` | Returns an `Interpretation` of a text as people write it, which has the `number`, its proper `spelling`, and the `derivation` of the text that was accepted. See below. |
| `rules.sets()`, `rules.variants()` | List the names. |

The variant can be left out. A number is any Int. Spelling, reading and interpreting fail with a `Problem`, which prints as a sentence:

| Problem | When |
|-|-|
| `:missing_set`, `:missing_variant` | You or a handoff named a set that doesn't exist, or a variant that no row has. |
| `:circular` | A number came back to the same set and variant, as in `circular rules for 10: cardinal (line 3) -> teens (line 5) -> cardinal`. |
| `:no_spelling` | A set has no row for a number, or the row says `<none>`. |
| `:unreadable`, `:ambiguous` | `read` found no number, or more than one. `interpret` can be ambiguous too, and both then print as `that could be 1 or 2`. |
| `:not_understood` | `interpret` found no number. This holds the part that wasn't understood, as it was typed. |
| `:too_many_steps` | The work passed `max_steps`, an optional last argument that's a million by default. Reading the longest English number takes about 2,000, and interpreting it about 3,000. A set of some hundred thousand rows may need more, and so may odd rules, such as those that double their text at each level, whose text never narrows down a number's size, or whose `also` lines make many loops that cross. `check` lists this problem, and doesn't fail. |
| `:too_deep` | Handoffs were nested more than 1,000 deep. The limit is the same in native, JavaScript and Wasm builds. |

## Interpreting
Reading back is exact. `interpret` is for text from cheques, forms and transcripts, such as "Twenty one" or "twelve hundred and five".

- A number's *accepted texts* are made by choosing, at each use of a row, its wording or one of that wording's `also` lines, without going round a loop. They have the capitals that each `^` asks for.
- A *gap* is a run of white space, hyphens (`-`) and commas. It's the whole run, however the rows divide it up. A gap that has a comma is a *pause*. Otherwise, one with a hyphen after its first character is a *dash*, such as " - " or "--". Any other is a *join*, such as " ", "-" or "- ".
- Two texts are *alike* if, once white space is dropped from their ends, they differ only in capitals and in how each gap is typed. A gap can't be left out, added or changed to another kind.
- A text *fits* a number if that number has a spelling, and one of its accepted texts is alike.

If the text is exactly some number's spelling, `interpret` answers as `read` does. Otherwise it gives the one number that fits, or fails as `:ambiguous` with the first two in `read_all`'s order. The derivation is the spelling's own if that's alike, and otherwise any that fits.

If no number fits, a loop or a missing name that was met gets the blame. Otherwise the part not understood is what follows the longest beginning that ends just before a gap and fits some number: "Fourty five" in "two hundred Fourty five". It's the gap if nothing follows, and the whole text if there's no such beginning. One `max_steps` covers the whole call.

**Capitals** are compared by Unicode's simple case folding, which takes one character to one, in the same way for every language. So Д matches д, and Σ matches both σ and ς. But ß doesn't match SS, and Turkish ı and İ don't match I and i, even where a `^` made the I from an ı. Accents count, and é doesn't match an e with a combining accent. White space is all that Unicode calls so, but other dashes and commas, such as – and ，, aren't gaps. An `also` line can accept any of these.

The English table accepts "and" after "hundred", "thousand" and the larger names, and "eleven hundred" to "ninety-nine hundred" with any remainder, in cardinals and ordinals. It also accepts a pause before the remainder after "thousand" and the larger names, with or without "and". It accepts no other pause, and no dash, so the range "fifty - one hundred" and the list "twenty, five hundred" aren't understood.

**The text can't always tell a range or a list from a number.** "one thousand, five" is still one number, 1,005, and "fifty-one hundred" is 5,100.

## What's proved, and what's tested
**Proved,** for every parsed table and every number. Parsing itself is only tested.
- When `spell` returns, every number in the derivation used the right row. That's its exact exception if it has one. Otherwise it's the `negative` row for a number below zero, or else the row with the greatest start that doesn't exceed it.
- That derivation is true. Each row used the variant's wording and handed on the right values to the right sets, and the text is its parts joined together. The first character of each handoff with a `^` is in title case, and every other character is as its wording has it.
- A handoff uses the same rows with a `^` as without, and its text differs at most by the first character becoming its capital.
- If the table has a spelling for a number, `spell` returns it, unless it takes more than `max_steps` or is nested more than 1,000 deep. It never returns one that takes more than `max_steps`.
- A loop that `spell` names is real. Your number leads into it, and each link hands the loop's number to the next from the line that's shown. No link is there twice, and the first has the earliest line.
- When `spell` reports a missing set or variant, or a number with no spelling, that's true, and your number leads to it. A missing name comes with the line that uses it.
- `spell` only reports `:too_deep` after 1,000 nested handoffs that haven't come back round. So a loop that takes more than that to close is reported as `:too_deep`, and isn't named.
- `read_all` returns at most `max_count` numbers, from 0 upward and then from -1 downward, with no repeats. `read` returns a number exactly when `read_all`, asked for two, finds just that one. Finding every number is only tested, so it isn't proved that `read` notices each ambiguous text.
- An explanation is never too long for a string in node or Chrome.
- Putting a set's rows in order loses none and adds none.
- When `interpret` returns, the `spelling` is that of its number. If that spelling is alike with your text, the derivation is the spelling's own. Otherwise the derivation is true in the same way as `spell`'s, except that a row may use one of its wording's `also` lines. That no other number fits is only tested.
- `parse`, `check`, `spell`, `read`, `read_all` and `interpret` never run forever. How soon they end, and that they don't panic, are only tested.

**Checked on every call:** any number that `read` or `read_all` returns spells to exactly the text given. Each is spelled again first, and it's proved that none skips that check. In the same way, the derivation that `interpret` returns is alike with your text and goes round no loop, so its number fits. If one of these checks failed, the call would panic and not give a wrong number. The code that decides whether two texts are alike is only tested.

**Only tested,** by examples and against a plain speller, on random tables that use the whole format and have rows up to the ends of Int:
- The text of a table is parsed into the rows and lines that it describes. The proofs start from those rows.
- Commenting out some of a row's lines removes just those, or is refused. A comment at the end of one is refused.
- Which problem `spell` reports for a number that has several, and that it names the loop or other problem at all. It's proved to fail for a number with no spelling, but the proofs would also allow `:too_many_steps`.
- Reading misses no number, whether small, large or negative, so `read_all` only returns fewer than `max_count` if there are no more. Searches that run out of steps aren't compared, and are under 2% of a fixed sample.
- A loop or a missing name that reading reports is real.
- `interpret` puts an exact spelling first, misses no number, never takes one kind of gap for another, gives none if two fit, and names the right part as not understood. The proofs would allow it to fail on every text. It only blames a missing name that `check` lists, or a loop if `check` lists one. Searches that run out of steps aren't compared, and are under 2% of a fixed sample of small tables, and at most 10% of one of large tables.
- No `also` line changes what spelling or reading answers.
- Several `^` marks on one character give the same capital as one does. This is tried on every character.
- The English `sentence` set differs from `cardinal` only by its capital.
- No English cardinal or ordinal text fits two numbers. None has a dash, or a pause anywhere but after "thousand" and the larger names.
- `check` lists exactly the missing sets and variants. Each loop that it lists is real, and for each number it lists one from each group of loops that cross. If it runs out of steps, it says so.
- `check` takes modest time and memory on tables with thousands of sets, rows, variants and handoffs. So does `read`, on very long wordings and loops, and `interpret`, on long chains and knots of `also` lines.
- Nothing panics. The sample tables and their spellings are also damaged at random, and a table that still parses is then checked, spelled by, read by and interpreted by.
- Under node, JavaScript and Wasm builds give the same answers as a native one on tables nested up to the limit and past it. A table at the limit takes up to 85% of Wasm's stack, so don't use one from deep inside a recursion of your own. Browsers aren't tested.
