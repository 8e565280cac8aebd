// Two branches lose at most 10 between them, and the first loses at least 7.
const limits: List<Limit> = [
  Limit { factors: [1, 1], most: 10 },
  Limit { factors: [-1, 0], most: -7 },
]

test "adding the limits shows that the second branch loses at most 3" {
  expect Argument { weights: [1, 1], divisor: 1 }.ceiling(limits, [0, 1]) == 3
  expect Argument { weights: [2, 1], divisor: 2 }.ceiling(limits, [0, 1]) == 7
}

test "an argument that doesn't hold is refused" {
  expect Argument { weights: [1, 1], divisor: 1 }.ceiling(limits, [1, 0]) is none
  expect Argument { weights: [0, -1], divisor: 1 }.ceiling(limits, [1, 0]) is none
  expect Argument { weights: [1, 1], divisor: 2 }.ceiling(limits, [0, 1]) is none
  expect Argument { weights: [Int.max_value(), 0], divisor: 1 }.ceiling(limits, [0, 1]) is none
}

test "losses may be fractions" {
  expect limits[0].check(Losses { shares: [15, 5], divisor: 2 })
  expect not limits[0].check(Losses { shares: [15, 6], divisor: 2 })
}
