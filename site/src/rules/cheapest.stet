// A hand's cheapest answer, and whether its dancer can afford it. The hint lays that answer, and
// what was missed names it.
import ./evening { Evening }
import ./search { cheapest_answer }
import ./sequence { Card, answers, cost, differences, holds }

// The cards at these positions in a hand.
pub fn cards_at(hand: [Card], places: [Int]) -> List<Card> {
  require every at in places { 0 <= at < hand.size }
  claim result.size == places.size and every i, at in places { result[i] == hand[at] }

  places.map(at => hand[at])
}

// Where the cards of the cheapest answer are in the hand, in order, or nowhere if there's no
// answer.
pub fn places(call: [Card], hand: [Card]) -> List<Int> {
  claim never panics except ["deep recursion"]
  claim terminates
  claim are_separate(result, hand)
  claim result.is_empty()
    or (answers(cards_at(hand, result), call) and holds(hand, cards_at(hand, result)))
  claim every other: List<Card> {
    if answers(other, call) and holds(hand, other) {
      result.size > 0 and differences(cards_at(hand, result)) <= differences(other)
    }
  }

  locate(cheapest_answer(call, hand) else [], hand)
}

// Whether each position is in the hand, and none is used twice.
spec fn are_separate(places: [Int], hand: [Card]) -> Bool {
  every i, at in places {
    0 <= at < hand.size and every earlier in 0..i { places[earlier] != at }
  }
}

// Takes the leftmost copy of each card that isn't taken yet.
fn locate(cards: [Card], hand: [Card]) -> List<Int> {
  proved require holds(hand, cards)
  claim are_separate(result, hand) and cards_at(hand, result) == cards
  claim never panics

  var found = List<Int>(), left: List<Card?> = hand.map(card => some(card))
  for done, card in cards {
    invariant found.size == done and left.size == hand.size and are_separate(found, hand)
    invariant every i, at in found { hand[at] == cards[i] and left[at] is none }
    invariant every at, other in left { other is none or other == hand[at] }
    invariant every other: Card {
      left.count_of(some(other)) == hand.count_of(other) - cards[..done].count_of(other)
    }

    // The hand has a copy of this card for each time that it's used, so one is still left.
    prove cards[..done].count_of(card) < cards.count_of(card) <= hand.count_of(card)
    at = left.find(some(card)) else panic("the hand holds every card of its answer")
    left[at] = none
    found.push(at)
  }

  found
}

pub type Verdict = no_answer | too_tiring | affordable

// Takes the cheapest answer, which is empty if there is none.
pub fn verdict(answer: [Card], stamina: Int) -> Verdict {
  claim (result == :no_answer) == answer.is_empty()

  if answer.is_empty() { return :no_answer }
  if cost(answer) > stamina { :too_tiring } else { :affordable }
}

// A dancer who takes the hint's word is never refused, and never bows out when they could answer.
pub proof fn the_hint_can_be_trusted(evening: Evening, call: List<Card>, other: List<Card>) {
  require evening.current.call() == some(call)

  spec mover = evening.dancer(evening.current.turn())
  spec answer = cards_at(mover.hand, places(call, mover.hand))
  claim if verdict(answer, mover.stamina) == :affordable {
    evening.refusal(:dance(answer)) is none
  } else {
    evening.refusal(:dance(other)) is not none and evening.refusal(:bow_out) is none
  }
}
