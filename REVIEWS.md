# Reviews

## 2027-01-08, at 0622575: no bug found
In the small tables, ` / ` stands for a line break.

**What I tried,** from a separate program that imports the package:
- About 7,800 random tables against a new brute-force model, for numbers from -8 to 29. They had variants, `also` lines, `^`, loops, empty wordings, gaps at the ends of literals, and letters such as ı, ſ and ǆ. All 550,000 answers from `spell`, `read_all`, `interpret` and `check` agreed. A loop was only compared by its being there, and not link by link.
- Spelling numbers of every size, up to the largest Int, then reading them back and interpreting them in capitals with other gaps. I used the English, Spanish, Russian and Chinese tables, and new ones for cheques, roubles and kopecks, bases 2 to 36, grouped digits, durations, check digits, large Roman numerals and lists of up to 65,536 words. None gave a wrong number.
- The limits: nesting and loops of 1,000 and 1,001, a set of 400,000 rows, 100,000 variants that loop, an 8 MB text, and `max_steps` at 0 and at the ends of Int. Nothing panicked, and only the last case below took over 2 s.
- README.md's example prints what it says.

**For the owner to decide.** README.md or NOTES.md allows each of these, but they could hurt a user.
1. **A stray comma can make a number negative.** With `negative: -<n>` over a set of digits, `interpret` gives -5 for ",5" and -234 for ", 234", with no warning, since a comma and a hyphen are the same gap. It's the only case here that gives a number which the writer may not have meant. The sample tables write the sign as a word, so they're safe.
2. **Turkish capitals.** `^` spells "iki" as "Iki", and `interpret` then refuses the correct "İki". It also refuses "KIRK" for "kırk". Once `^` has made "Ilık", it refuses "ılık" and accepts the misspelled "ilık".
3. **Text that looks right is refused.** English "twenty‑one" with a non-breaking hyphen, and Spanish "dieciséis" with a combining accent, are both not understood. Pasted text can have either.
4. **A table can pass `check`, and spell a number that it can't read back.**
   - `set s / 0: / 1: I / 2/2: <q><q>[I]` reads 20 marks, but runs out of steps on 24. So does a Roman table that repeats M in that way, at 26,162.
   - Reading "2-2" runs out of steps if the two numbers are the remainders by 1,000,003 and 1,000,033.
   - In binary digits that pass through a chain of 20 sets at each level, 5 spells as "101", but reading that fails with `:too_deep`.
5. **Passing `check` doesn't mean that each number has a spelling.** `set s / 0: x / 100: <q t> hundred / set t / 5: five` passes, and spelling 100 fails.
6. **A table whose lines end in CR alone, and whose first is a comment, parses as empty** and passes `check`. The first sign of trouble is "there's no set named s".
7. **A table from a stranger needs a lower `max_steps`.** With a chain of 970 sets that ends in `0: / 2/2: <q><q>`, about 20 KB in all, spelling and explaining 262,144 took 7 s and 2 GB.
