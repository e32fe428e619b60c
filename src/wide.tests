const full = u64.max_value()

test "a carry and a borrow cross every word" {
  almost_one = Wide { high: full, low: full }
  expect almost_one.plus(Wide { low: 1 }) == Wide { whole: 1 }
  expect Wide {}.minus(Wide { low: 1 }) == Wide { whole: -1, high: full, low: full }
}

test "a Nat's limbs become the words" {
  expect Wide.from_scaled(Nat.from_limbs([1, 2, 3])) == Wide { whole: 3, high: 2, low: 1 }
  expect Wide.from_scaled(Nat.zero()) == Wide {}
}

test "a Wide is rounded unless it's close to halfway" {
  expect Wide { whole: 4, high: half - margin - 1, low: full }.nearest() == 4
  expect Wide { whole: 4, high: half - margin }.nearest() is none
  expect Wide { whole: 4, high: half + margin }.nearest() is none
  expect Wide { whole: 4, high: half + margin + 1 }.nearest() == 5
  expect Wide { whole: -1, high: full }.nearest() == 0
}
