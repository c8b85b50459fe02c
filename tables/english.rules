# American English.

set cardinal
  negative: minus <n>
  0: zero
  1: one
  2: two
  3: three
  4: four
  5: five
  6: six
  7: seven
  8: eight
  9: nine
  10: ten
  11: eleven
  12: twelve
  13: thirteen
  14: fourteen
  15: fifteen
  16: sixteen
  17: seventeen
  18: eighteen
  19: nineteen
  20: twenty[-<r>]
  30: thirty[-<r>]
  40: forty[-<r>]
  50: fifty[-<r>]
  60: sixty[-<r>]
  70: seventy[-<r>]
  80: eighty[-<r>]
  90: ninety[-<r>]
  100: <q> hundred[ <r>]
    also: <q> hundred[ and <r>]
  1_000: <q> thousand[ <r>]
    also: <q> thousand[ and <r>]
    also: <q> thousand[, <r>]
    also: <q> thousand[, and <r>]
    also/100: <q hundreds> hundred[ <r>]
    also/100: <q hundreds> hundred[ and <r>]
  1_000_000: <q> million[ <r>]
    also: <q> million[ and <r>]
    also: <q> million[, <r>]
    also: <q> million[, and <r>]
  1_000_000_000: <q> billion[ <r>]
    also: <q> billion[ and <r>]
    also: <q> billion[, <r>]
    also: <q> billion[, and <r>]
  1_000_000_000_000: <q> trillion[ <r>]
    also: <q> trillion[ and <r>]
    also: <q> trillion[, <r>]
    also: <q> trillion[, and <r>]
  1_000_000_000_000_000: <q> quadrillion[ <r>]
    also: <q> quadrillion[ and <r>]
    also: <q> quadrillion[, <r>]
    also: <q> quadrillion[, and <r>]
  1_000_000_000_000_000_000: <q> quintillion[ <r>]
    also: <q> quintillion[ and <r>]
    also: <q> quintillion[, <r>]
    also: <q> quintillion[, and <r>]

set ordinal
  0: zeroth
  1: first
  2: second
  3: third
  4: fourth
  5: fifth
  6: sixth
  7: seventh
  8: eighth
  9: ninth
  10: tenth
  11: eleventh
  12: twelfth
  13: <n cardinal>th
  20: twent[y-<r>|ieth]
  30: thirt[y-<r>|ieth]
  40: fort[y-<r>|ieth]
  50: fift[y-<r>|ieth]
  60: sixt[y-<r>|ieth]
  70: sevent[y-<r>|ieth]
  80: eight[y-<r>|ieth]
  90: ninet[y-<r>|ieth]
  100: <q cardinal> hundred[ <r>|th]
    also: <q cardinal> hundred[ and <r>|th]
  1_000: <q cardinal> thousand[ <r>|th]
    also: <q cardinal> thousand[ and <r>|th]
    also: <q cardinal> thousand[, <r>|th]
    also: <q cardinal> thousand[, and <r>|th]
    also/100: <q hundreds> hundred[ <r>|th]
    also/100: <q hundreds> hundred[ and <r>|th]
  1_000_000: <q cardinal> million[ <r>|th]
    also: <q cardinal> million[ and <r>|th]
    also: <q cardinal> million[, <r>|th]
    also: <q cardinal> million[, and <r>|th]
  1_000_000_000: <q cardinal> billion[ <r>|th]
    also: <q cardinal> billion[ and <r>|th]
    also: <q cardinal> billion[, <r>|th]
    also: <q cardinal> billion[, and <r>|th]
  1_000_000_000_000: <q cardinal> trillion[ <r>|th]
    also: <q cardinal> trillion[ and <r>|th]
    also: <q cardinal> trillion[, <r>|th]
    also: <q cardinal> trillion[, and <r>|th]
  1_000_000_000_000_000: <q cardinal> quadrillion[ <r>|th]
    also: <q cardinal> quadrillion[ and <r>|th]
    also: <q cardinal> quadrillion[, <r>|th]
    also: <q cardinal> quadrillion[, and <r>|th]
  1_000_000_000_000_000_000: <q cardinal> quintillion[ <r>|th]
    also: <q cardinal> quintillion[ and <r>|th]
    also: <q cardinal> quintillion[, <r>|th]
    also: <q cardinal> quintillion[, and <r>|th]

# 1st, 22nd, 113th
set short-ordinal
  0: <n digits><n suffix>

set digits
  0: 0
  1: 1
  2: 2
  3: 3
  4: 4
  5: 5
  6: 6
  7: 7
  8: 8
  9: 9
  10: <q><r>

set suffix
  0: th
  1: st
  2: nd
  3: rd
  4: th
  20: <r>
  100: <r>

# The quotients from "eleven hundred" to "ninety-nine hundred". With any larger one, "one thousand
# two hundred" could also be 1,002 hundreds.
set hundreds
  11: <n cardinal>
  100: <none>

# The cardinals, with a capital first letter. A handoff drops the sign, so "Minus" is written out.
set sentence
  negative: Minus <n cardinal>
  0: <n cardinal ^>
