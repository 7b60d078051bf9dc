test "a dancer starts fresh, with a full hand in order" (seed: Int) {
  dancer = Dancer(seed)
  expect dancer.stamina == 20 and dancer.hand.size == 8
  expect dancer.hand == dancer.hand.sorted()
}

test "each pack has three of every card" (seed: Int) {
  var pile = Pile(seed)
  for _ in 0..2 {
    pack = List.filled_by(27, _ => pile.draw())
    for card in 1..=9 { expect pack.count(other => other == card) == 3 }
  }
}

test "large jumps cost stamina, and so cost cards" {
  var smooth = Dancer.holding([1, 1, 2, 5, 8, 9, 9, 9])
  smooth.dance([1, 1, 2, 5, 8])
  expect (smooth.stamina, smooth.hand.size) == (13, 3 + 3)

  var wild = Dancer.holding([1, 1, 2, 5, 8, 9, 9, 9])
  wild.dance([1, 8, 2, 5, 1])
  expect (wild.stamina, wild.hand.size) == (0, 3 + 1)
}

test "a rest stops at full stamina and a full hand" {
  var dancer = Dancer.holding([1, 2, 3, 4, 5, 6], stamina: 17)
  dancer.rest(8)
  expect (dancer.stamina, dancer.hand.size) == (20, 8)
}

test "a rest draws by the stamina that it ends with" {
  var dancer = Dancer.holding([1], stamina: 2)
  dancer.rest(8)
  expect (dancer.stamina, dancer.hand.size) == (10, 1 + 3)
}

// A save is only a deal and its moves, so a different shuffle would change a saved evening.
test "a seed always gives the same packs" {
  var pile = Pile(32)
  drawn = List.filled_by(30, _ => pile.draw())
  expect drawn[..11] == [9, 1, 9, 5, 1, 2, 7, 7, 4, 4, 6]
  expect drawn[27..] == [1, 1, 6]
}
