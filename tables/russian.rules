# Russian, in the nominative. A noun agrees with the quotient, which is handed to a second set to
# choose the noun's ending.

set cardinal
  negative: минус <n>
  0: ноль
  1: один
    @feminine: одна
    @neuter: одно
  2: два
    @feminine: две
  3: три
  4: четыре
  5: пять
  6: шесть
  7: семь
  8: восемь
  9: девять
  10: десять
  11: одиннадцать
  12: двенадцать
  13: тринадцать
  14: четырнадцать
  15: пятнадцать
  16: шестнадцать
  17: семнадцать
  18: восемнадцать
  19: девятнадцать
  20: <q @plain>дцать[ <r>]
  40: сорок[ <r>]
  50: <q>десят[ <r>]
  90: девяносто[ <r>]
  100: сто[ <r>]
  200: двести[ <r>]
  300: <q>ста[ <r>]
  500: <q>сот[ <r>]
  1_000: <q @feminine> тысяч<q ending @feminine>[ <r>]
  1_000_000: <q @plain> миллион<q ending @plain>[ <r>]
  1_000_000_000: <q @plain> миллиард<q ending @plain>[ <r>]
  1_000_000_000_000: <none>

set ending
  0: ов
    @feminine:
  1:
    @feminine: а
  2: а
    @feminine: и
  5: ов
    @feminine:
  20: <r>
  100: <r>
