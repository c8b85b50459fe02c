const everything = Range { low: 0, high: 1 << 63 }

fn NumberSets.matching(edit self, divisor: Divisor, conditions: [(Operand, Id)]) -> Id {
  @add([
    Pattern {
      range: everything,
      divisor,
      remainders: Range { low: 0, high: divisor - 1 },
      conditions: conditions.map(((operand, set)) => Condition { operand, set }),
    },
  ])
}

fn NumberSets.of(edit self, members: [Int]) -> Id {
  @add(members.map(member => Pattern {
    range: Range { low: member, high: member },
    divisor: 10,
    remainders: Range { low: 0, high: 9 },
    conditions: [],
  }))
}

fn NumberSets.first(edit self, set: Id, count: Int) -> List<i128> {
  var budget = Budget.new(1000), found = List<i128>(), from: i128 = 0
  while found.size < count and @least(set, from, edit budget) is some(member) {
    found.push(member)
    from = member + 1
  }

  found
}

test "a quotient and a remainder make a number" {
  var sets = NumberSets.new()
  quotients = sets.of([7, 2])
  remainders = sets.of([0, 99, 100])
  both = sets.matching(100, [(:quotient, quotients), (:remainder, remainders)])
  expect sets.first(both, 9) == [200, 299, 700, 799]
}

test "conditions with different divisors are all met" {
  var sets = NumberSets.new()
  two = sets.of([2])
  three = sets.of([3])
  by_three = sets.matching(3, [(:remainder, two)])
  by_five = sets.matching(5, [(:remainder, three)])
  both = sets.matching(10, [(:whole, by_three), (:whole, by_five)])
  expect sets.first(both, 3) == [8, 23, 38]
}

test "remainders that disagree rule out every quotient at once" {
  var sets = NumberSets.new()
  one = sets.of([1])
  two = sets.of([2])
  neither = sets.matching(10, [(:remainder, one), (:remainder, two)])
  expect sets.first(neither, 1).is_empty()
}

test "a search that would cross the whole range runs out of steps" {
  var sets = NumberSets.new()
  zero = sets.of([0])
  one = sets.of([1])
  even = sets.matching(2, [(:remainder, zero)])
  odd = sets.matching(2, [(:remainder, one)])
  neither = sets.matching(10, [(:whole, even), (:whole, odd)])
  expect sets.first(neither, 1) fails Problem.too_many_steps(1000)
}
