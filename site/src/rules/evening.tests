fn fresh() -> Evening {
  Evening(Dancer.holding([1, 3, 3, 5, 5, 6, 8, 9]), Dancer.holding([1, 2, 2, 4, 6, 7, 9, 9]))
}

// Plays an exchange in which the opening, of this many cards, goes unanswered.
fn open_and_win(edit evening: Evening, size: Int) {
  cards: List<Card> = evening.dancer(evening.current.turn()).hand[..size]
  evening.play(:dance(cards))
  evening.play(:bow_out)
}

test "an exchange opens with one to three cards" {
  evening = fresh()
  expect evening.refusal(:bow_out) == :must_open
  expect evening.refusal(:dance([])) == :too_short(1)
  expect evening.refusal(:dance([1])) is none
  expect evening.refusal(:dance([1, 3, 3])) is none
  expect evening.refusal(:dance([1, 3, 3, 5])) == :too_long
}

test "each kind of bad answer is refused for its own reason" {
  var evening = fresh()
  evening.play(:dance([3, 8, 5]))
  expect evening.play(:dance([1, 2, 2, 4])) fails Refusal.slip(2)
  expect evening.play(:dance([1, 4])) fails Refusal.too_short(2)
  expect evening.play(:dance([1, 4, 2, 2, 6])) fails Refusal.too_long
  expect evening.play(:dance([1, 4, 2, 4])) fails Refusal.not_in_hand
  expect evening.play(:dance([2, 9, 2, 9])) fails Refusal.too_tired
  evening.play(:dance([1, 9, 2, 7]))
  expect evening.second.stamina == 0
}

test "bowing out gives the other dancer every card's applause, and is the better rest" {
  var evening = fresh()
  evening.play(:dance([1, 9, 3]))
  evening.play(:dance([1, 9, 2, 4]))
  expect (evening.second.stamina, evening.first.stamina) == (3, 6)
  evening.play(:bow_out)
  expect (evening.applause(:second), evening.applause(:first)) == (7, 0)
  expect (evening.second.stamina, evening.first.stamina) == (7, 14)
  expect evening.current.turn() == :second
}

test "after a bow both dancers keep their cards, and draw from their own piles" {
  // The first dancer's pile begins 1, 8, 3, and the second's begins 9, 1, 9.
  var evening = Evening(
    Dancer.holding([4, 8], stamina: 0, seed: 33),
    Dancer.holding([2, 3], stamina: 3, seed: 32),
  )
  evening.play(:dance([4]))
  evening.play(:dance([2, 3]))
  expect evening.second.hand == [9] and evening.first.hand == [1, 8]
  evening.play(:bow_out)
  expect evening.second.hand == [1, 9, 9] and evening.first.hand == [1, 3, 8, 8]
  expect evening.past.map(ended => ended.sequences) == [[[4], [2, 3]]]
}

test "the most applause after six exchanges wins, and ends the evening" {
  var evening = fresh()
  for size in [1, 3, 1, 1, 1, 1] {
    expect evening.winner() is none
    open_and_win(edit evening, size)
  }

  expect evening.winner() == :second
  expect evening.refusal(:dance([evening.first.hand[0]])) == :evening_over
}

test "a tie is settled by a seventh exchange" {
  var evening = fresh()
  for _ in 0..6 { open_and_win(edit evening, 1) }
  expect evening.winner() is none
  open_and_win(edit evening, 1)
  expect evening.winner() == :first
}

test "an exchange can reach eight sequences, and then the only move is to bow out" {
  sevens = Dancer.holding([7, 7, 7, 7, 7, 7, 7, 7])
  var evening = Evening(sevens, sevens)
  for size in 1..=8 {
    evening.play(:dance(sevens.hand[..size]))
    evening = evening.recast(sevens, sevens)
  }

  expect evening.refusal(:dance(sevens.hand + [7])) == :not_in_hand
  evening.play(:bow_out)
  expect (evening.applause(:second), evening.applause(:first)) == (36, 0)
}
