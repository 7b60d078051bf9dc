// What a dancer missed by bowing out.
import ./evening { Evening }
import ./exchange { Side }
import ./cheapest { cards_at, places, verdict }
import ./sequence { Card, answers, differences, holds }

// Who bowed out, their cheapest answer, which is empty if they had none, and their stamina then.
pub type Hindsight {
  pub readonly side: Side,
  pub readonly answer: List<Card>,
  pub readonly stamina: Int,
}

// Takes the evening as it is just before the bow, since that rests the dancer and deals them cards.
pub fn Hindsight.new(evening: Evening) -> Hindsight {
  require evening.refusal(:bow_out) is none

  spec bower = evening.dancer(evening.current.turn())
  spec previous = evening.current.call() else []
  claim result.side == evening.current.turn() and result.stamina == bower.stamina
  claim result.answer == cards_at(bower.hand, places(previous, bower.hand))

  // They had an answer exactly when one would have been accepted, and then the named one would.
  claim if verdict(result.answer, result.stamina) == :affordable {
    evening.refusal(:dance(result.answer)) is none
  } else {
    every other: List<Card> { evening.refusal(:dance(other)) is not none }
  }

  // An answer is named exactly when they held a valid one, and none that they held was cheaper.
  claim result.answer.is_empty()
    or (answers(result.answer, previous) and holds(bower.hand, result.answer))
  claim every other: List<Card> {
    if answers(other, previous) and holds(bower.hand, other) {
      result.answer.size > 0 and differences(result.answer) <= differences(other)
    }
  }

  dancer = evening.mover()
  call = evening.current.call() else panic("nobody bows out instead of opening")
  answer = cards_at(dancer.hand, places(call, dancer.hand))
  Hindsight { side: evening.current.turn(), answer, stamina: dancer.stamina }
}
