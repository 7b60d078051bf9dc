// Every way to lay `size` of these cards in a row.
fn arrangements(hand: [Card], size: Int) -> List<List<Card>> {
  if size == 0 { return [[]] }
  var all = List<List<Card>>()
  for at, card in hand {
    for rest in arrangements(hand[..at] + hand[at + 1..], size - 1) { all.push(rest + [card]) }
  }

  all
}

test "the cheapest answer needn't start low, or with the smallest jump" {
  expect cheapest_answer([2, 8, 5], [1, 2, 6, 7, 7, 9]) == some([6, 9, 7, 7])
}

test "there's no answer to a repeat without a pair" {
  expect cheapest_answer([4, 4], [1, 2, 3, 4, 5, 6, 7, 8]) is none
}

test "there's no answer without a card to add" {
  expect cheapest_answer([1, 2, 3], [4, 5, 6]) is none
  expect cheapest_answer([1], []) is none
}

test "a budget can be spent exactly" {
  goal = Goal { steps: [:fall], size: 2 }
  expect cheapest(goal, [2, 7], 5) == some([7, 2])
  expect cheapest(goal, [2, 7], 4) is none
}

type CallSize = Int where 1 <= it <= 5

test "it agrees with trying every arrangement" (cards: [Card; 5], size: CallSize, hand: [Card; 6]) {
  call = cards[..size]
  valid = arrangements(hand, size + 1).filter(row => sequence.is_answer(row, call))
  found = cheapest_answer(call, hand)
  expect found.map(row => cost(row)) == valid.map(row => cost(row)).min()
  if found is some(row) { expect valid.has(row) }
}
