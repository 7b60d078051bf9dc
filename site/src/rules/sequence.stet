// Sequences of move cards: their shape, what answers them, and what they cost.

// A card's number is how high its move is danced, from the floor to a leap.
pub type Card = Int where 1 <= it <= 9

// What happens between one card and the next.
pub type Step = rise | fall | repeat

pub fn step(from: Card, to: Card) -> Step {
  if to > from { :rise } else if to < from { :fall } else { :repeat }
}

// The brief's rule for an answer, in words that share nothing with the code that applies it.
pub spec fn answers(cards: [Card], call: [Card]) -> Bool {
  cards.size == call.size + 1 and every i in 1..call.size {
    (cards[i] > cards[i - 1]) == (call[i] > call[i - 1])
      and (cards[i] < cards[i - 1]) == (call[i] < call[i - 1])
      and (cards[i] == cards[i - 1]) == (call[i] == call[i - 1])
  }
}

// Whether the step onto the card at `at` is the one that the call took there.
pub fn echoes_at(cards: [Card], call: [Card], at: Int) -> Bool {
  require 1 <= at < min(cards.size, call.size)

  step(cards[at - 1], cards[at]) == step(call[at - 1], call[at])
}

// The position of the first card that breaks the call's shape. The cards may be unfinished.
pub fn first_slip(cards: [Card], call: [Card]) -> Int? {
  for at in 1..min(cards.size, call.size) {
    if not echoes_at(cards, call, at) { return at }
  }

  none
}

pub fn is_answer(cards: [Card], call: [Card]) -> Bool {
  claim result == answers(cards, call)

  cards.size == call.size + 1 and first_slip(cards, call) is none
}

// The brief's rule for stamina.
pub spec fn differences(cards: [Card]) -> Int {
  range_list(1, cards.size).sum(i => (cards[i] - cards[i - 1]).abs())
}

// The stamina that one step takes.
pub fn jump(from: Card, to: Card) -> Int {
  claim result == (to - from).abs()

  max(from, to) - min(from, to)
}

pub fn cost(cards: [Card]) -> Int {
  claim result == differences(cards)

  // Dancing never gives stamina back, however far the cards fall.
  claim result >= 0

  var total = 0
  for at in 1..cards.size { total += jump(cards[at - 1], cards[at]) }
  total
}

// Whether the hand has all of these cards, counting each as often as it's used.
pub fn holds(hand: [Card], cards: [Card]) -> Bool {
  claim result == every card: Card { cards.count_of(card) <= hand.count_of(card) }

  cards.all(card => copies(cards, card) <= copies(hand, card))
}

fn copies(cards: [Card], card: Card) -> Int { cards.count(other => other == card) }

pub fn shape(cards: [Card]) -> List<Step> {
  List.filled_by(max(cards.size - 1, 0), i => step(cards[i], cards[i + 1]))
}
