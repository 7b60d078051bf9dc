// The moves that every rival chooses among.
import ../dancer { Dancer }
import ../evening { Evening, Move }
import ../search { Goal, cheapest, follows }
import ../sequence { Card, Step, answers, differences, holds, shape, step }
import ./promises { answers_thriftily, cannot_dance, is_rivals_turn }

pub fn dance_or_bow(found: List<Card>?) -> Move {
  if found is some(cards) { :dance(cards) } else { :bow_out }
}

// The cheapest answer, or the cheapest pair to open with, for whichever dancer has the turn.
pub fn thrifty_move(evening: Evening) -> Move {
  claim if evening.winner() is none { evening.refusal(result) is none }
  claim answers_thriftily(evening, result)

  mover = evening.mover()
  call = evening.current.call() else {
    pair = cheapest(Goal { steps: [], size: 2 }, mover.hand, mover.stamina)
    return :dance(pair else [mover.hand[0]])
  }

  dance_or_bow(
    cheapest(Goal { steps: shape(call), size: call.size + 1 }, mover.hand, mover.stamina)
  )
}

// The cheapest way for the rival to dance each shape that's open to them.
pub fn options(evening: Evening) -> List<List<Card>> {
  claim if is_rivals_turn(evening) {
    every cards in result { evening.refusal(:dance(cards)) is none }
  }

  claim if is_rivals_turn(evening) and result.is_empty() { cannot_dance(evening) }

  claim if evening.current.sequences.is_empty() {
    any cards in result { differences(cards) == 0 }
  }

  shapes = if evening.current.call() is some(call) { extensions(shape(call)) } else { openings() }

  // No answer is overlooked, since whatever step it adds, its shape is one of these.
  prove every cards: List<Card> {
    if evening.current.call() is some(call) and answers(cards, call) {
      follows(cards, shapes[Int(step(cards[call.size - 1], cards[call.size]))])
    }
  }

  shapes.filter_map(steps => cheapest_of_shape(steps, evening.first))
}

fn cheapest_of_shape(steps: [Step], dancer: Dancer) -> List<Card>? {
  claim if steps.is_empty() { result is some(cards) and differences(cards) == 0 }

  prove holds(dancer.hand, [dancer.hand[0]]) and differences([dancer.hand[0]]) == 0
  cheapest(Goal { steps, size: steps.size + 1 }, dancer.hand, dancer.stamina)
}

fn extensions(steps: [Step]) -> List<List<Step>> {
  claim every longer in result {
    longer.size == steps.size + 1 and longer[..steps.size] == steps
  }

  claim result.size == 3 and every added: Step { result[Int(added)][steps.size] == added }

  Step.all.map(added => steps + [added])
}

fn openings() -> List<List<Step>> {
  claim result.size > 0 and result[0].is_empty() and every steps in result { steps.size <= 2 }

  single: List<List<Step>> = [[]]
  single + extensions([]) + extensions([]).flat_map(steps => extensions(steps))
}
