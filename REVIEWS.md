# Reviews

## 2027-01-08, at 0622575: no bug found
In the small tables, ` / ` stands for a line break.

**What I tried,** from a separate program that imports the package:
- About 7,800 random tables against a new brute-force model, for numbers from -8 to 29. They had variants, `also` lines, `^`, loops, empty wordings, gaps at the ends of literals, and letters such as ı, ſ and ǆ. All 550,000 answers from `spell`, `read_all`, `interpret` and `check` agreed. A loop was only compared by its being there, and not link by link.
- Spelling numbers of every size, up to the largest Int, then reading them back and interpreting them in capitals with other gaps. I used the English, Spanish, Russian and Chinese tables, and new ones for cheques, roubles and kopecks, bases 2 to 36, grouped digits, durations, check digits, large Roman numerals and lists of up to 65,536 words. None gave a wrong number.
- The limits: nesting and loops of 1,000 and 1,001, a set of 400,000 rows, 100,000 variants that loop, an 8 MB text, and `max_steps` at 0 and at the ends of Int. Nothing panicked, and only the last case below took over 2 s.
- README.md's example prints what it says.

**For the owner to decide.** README.md or NOTES.md allows each of these, but they could hurt a user.
1. **A stray comma can make a number negative.** With `negative: -<n>` over a set of digits, `interpret` gives -5 for ",5" and -234 for ", 234", with no warning, since a comma and a hyphen are the same gap. It's the only case here that gives a number which the writer may not have meant. The sample tables write the sign as a word, so they're safe.
2. **Turkish capitals.** `^` spells "iki" as "Iki", and `interpret` then refuses the correct "İki". It also refuses "KIRK" for "kırk". Once `^` has made "Ilık", it refuses "ılık" and accepts the misspelled "ilık".
3. **Text that looks right is refused.** English "twenty‑one" with a non-breaking hyphen, and Spanish "dieciséis" with a combining accent, are both not understood. Pasted text can have either.
4. **A table can pass `check`, and spell a number that it can't read back.**
   - `set s / 0: / 1: I / 2/2: <q><q>[I]` reads 20 marks, but runs out of steps on 24. So does a Roman table that repeats M in that way, at 26,162.
   - Reading "2-2" runs out of steps if the two numbers are the remainders by 1,000,003 and 1,000,033.
   - In binary digits that pass through a chain of 20 sets at each level, 5 spells as "101", but reading that fails with `:too_deep`.
5. **Passing `check` doesn't mean that each number has a spelling.** `set s / 0: x / 100: <q t> hundred / set t / 5: five` passes, and spelling 100 fails.
6. **A table whose lines end in CR alone, and whose first is a comment, parses as empty** and passes `check`. The first sign of trouble is "there's no set named s".
7. **A table from a stranger needs a lower `max_steps`.** With a chain of 970 sets that ends in `0: / 2/2: <q><q>`, about 20 KB in all, spelling and explaining 262,144 took 7 s and 2 GB.

## 2027-01-08, at b769cf6, a second look: no bug found
This looked where the review above didn't. The code is the same, so its seven gaps still stand.

**What I tried,** from a separate program that imports the package:
- The five sample tables against ICU 72's speller, on up to 37,000 numbers in each set and variant. They differ only where ICU's suffix is wrong ("2,200,011,001th"), in the gender of Spanish hundreds and of "una", and in Chinese 零, and 一十 after 亿. The tables' forms looked right to me in each kind.
- 118 real tables, with 678 sets, converted from ICU's rules for its languages and traditional numerals. All pass `check`. Of 160,000 spellings, none was missed in reading back, or taken for another number in interpreting. 400,000 calls on cut, joined and repeated texts gave no wrong number, and none ran out of steps or took over 0.2 s.
- 19,000 random tables against a new model, with rows, divisors and numbers up to both ends of Int. Of 1.1 million answers, one ran out of steps. The rest agreed, or blamed a loop in a table where `check` lists one. That covers the part not understood, and 36,000 of `spell`'s loops link by link.
- `^` and `interpret` on 139,000 characters against ICU's case tables. They differ only in 55 capitals that ICU 72's older Unicode lacks.
- Odd lines in a table, tables joined together, nine shapes of table at sizes of 50,000 and 200,000, and 64 tasks that share one table. Nothing panicked, and no call took over 1.2 s.
- Builds as JavaScript and Wasm, in node. English works to both ends of Int, but see 8.

**For the owner to decide.** README.md allows each of these, but they could hurt a user.

8. **As JavaScript or Wasm, deep reading panics before it gets to `:too_deep`.** README.md says that a browser's stack may be smaller, but rule 3 of NOTES.md says that no table makes a call crash. If the package is meant for those builds, this is a bug.
   - Take a chain, `set s1 / 0: <n s2> / set s2 / 0: <n s3>` and so on, whose last set has `1: one / 2: <none>`. Reading "one" stops with `Depth` at 450 sets as Wasm, and at 900 as JavaScript. At 400 and 800 it gives 1, as a native build does up to 1,000. `interpret` panics too, and `spell` doesn't.
   - A table of 18 lines is enough as Wasm: a chain of 8 sets whose last has `0: 0 / 1: 1 / 2/2: <q s1><r s1>`, reading "101".
9. **A range or a list can be taken for one number, with the English table.** `interpret` gives 5,100 for "fifty - one hundred", 2,500 for "twenty, five hundred" and 21 for "twenty, one", with no warning, since every gap is alike.
10. **Two uses of `#` give wrong spellings, and pass `check`.**
    - Commenting out a row hands its variant lines to the row above. With `# =21: veintiuno` in the Spanish table, 20 and 24 are both "veintiuna" in `feminine`.
    - A comment after a wording is part of it, so `1: one  # the unit` spells 1 as "one  # the unit".
11. **`interpret` refuses some correct text.** German in capitals, "DREISSIG", isn't understood for "dreißig". Only the English table has `also` lines, so Spanish refuses "veintiún mil" in `feminine`, and Chinese refuses 两百 and 十万零一千.
12. **A mistake in a cyclic name runs out of steps, and isn't called unreadable.** Write the Chinese cycle of sixty as `0: <n stem><n branch>`, where those sets end in `10: <r>` and `12/12: <r>`. Then the impossible pair 甲丑 gives `:too_many_steps` from `read` and `interpret`, which tells the caller to raise a limit that can't help.
