test "an answer may use any values, and end with any step" {
  for last in [1, 2, 9] { expect is_answer([1, 9, 2, 2, last], [4, 6, 5, 5]) }
}

test "an answer has to match each rise, fall and repeat" {
  expect first_slip([3, 3, 2, 2, 1], [4, 6, 5, 5]) == 1
  expect first_slip([1, 2, 3, 3, 1], [4, 6, 5, 5]) == 2
  expect first_slip([1, 3, 2, 1, 1], [4, 6, 5, 5]) == 3
  expect not is_answer([1, 3, 2, 1, 1], [4, 6, 5, 5])
}

test "an answer is exactly one card longer" {
  expect not is_answer([1, 2], [4, 6])
  expect is_answer([1, 2, 3], [4, 6])
  expect not is_answer([1, 2, 3, 4], [4, 6])
}

test "any two cards answer a single one" (call: Card, first: Card, second: Card) {
  expect is_answer([first, second], [call])
}

test "the cost is the sum of the differences between neighbors" {
  expect cost([]) == 0
  expect cost([7]) == 0
  expect cost([4, 4, 4]) == 0
  expect cost([2, 9, 1, 4]) == 7 + 8 + 3
}

test "a card can be used only as often as it's held" {
  expect holds([2, 2, 5], [2, 5, 2])
  expect not holds([2, 2, 5], [5, 2, 5])
  expect not holds([], [1])
}
