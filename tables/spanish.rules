# Spanish. @short is the form before a masculine noun, as in "veintiún libros".

set cardinal
  negative: menos <n>
  0: cero
  1: uno
    @feminine: una
    @short: un
  2: dos
  3: tres
  4: cuatro
  5: cinco
  6: seis
  7: siete
  8: ocho
  9: nueve
  10: diez
  11: once
  12: doce
  13: trece
  14: catorce
  15: quince
  16: dieciséis
  17: dieci<r>
  20: veint[i<r>|e]
  =21: veintiuno
    @feminine: veintiuna
    @short: veintiún
  =22: veintidós
  =23: veintitrés
  =26: veintiséis
  30: treinta[ y <r>]
  40: cuarenta[ y <r>]
  50: cincuenta[ y <r>]
  60: sesenta[ y <r>]
  70: setenta[ y <r>]
  80: ochenta[ y <r>]
  90: noventa[ y <r>]
  100: ciento <r>
  =100: cien
  200: <q hundreds>os[ <r>]
    @feminine: <q hundreds>as[ <r>]
  1_000: mil[ <r>]
  2_000: <q @short> mil[ <r>]
    @feminine: <q> mil[ <r>]
  1_000_000: un millón[ <r>]
  2_000_000: <q @short> millones[ <r>]
  1_000_000_000_000: un billón[ <r>]
  2_000_000_000_000: <q @short> billones[ <r>]
  1_000_000_000_000_000_000: un trillón[ <r>]
  2_000_000_000_000_000_000: <q @short> trillones[ <r>]

set hundreds
  2: <n cardinal>cient
  =5: quinient
  =7: setecient
  =9: novecient
