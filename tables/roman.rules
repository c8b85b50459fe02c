# Roman numerals, from 1 to 3999.

set roman
  1: I
  2: II
  3: III
  4: IV
  5/5: V[<r>]
  9: IX
  10: X[<r>]
  20: XX[<r>]
  30: XXX[<r>]
  40: XL[<r>]
  50/50: L[<r>]
  90: XC[<r>]
  100: C[<r>]
  200: CC[<r>]
  300: CCC[<r>]
  400: CD[<r>]
  500/500: D[<r>]
  900: CM[<r>]
  1000: M[<r>]
  2000: MM[<r>]
  3000: MMM[<r>]
  4000: <none>
