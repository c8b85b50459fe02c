# Chinese, which counts in myriads. @inner is for a number that doesn't come first, where ten is
# 一十 and not 十.

set cardinal
  negative: 负<n>
  0: 零
  1: 一
  2: 二
  3: 三
  4: 四
  5: 五
  6: 六
  7: 七
  8: 八
  9: 九
  10: 十[<r>]
    @inner: 一十[<r>]
  20: <q>十[<r>]
  100: <q>百[<r after-hundreds @inner>]
  1000: <q>千[<r after-thousands @inner>]
  1_0000: <q>万[<r after-myriads @inner>]
  1_0000_0000: <q>亿[<r after-hundred-millions @inner>]
  1_0000_0000_0000: <none>

# 零 marks a gap in the digits.
set after-hundreds
  1: 零<n cardinal>
  10: <n cardinal>

set after-thousands
  1: 零<n cardinal>
  100: <n cardinal>

set after-myriads
  1: 零<n cardinal>
  1000: <n cardinal>

set after-hundred-millions
  1: 零<n cardinal>
  1000_0000: <n cardinal>
