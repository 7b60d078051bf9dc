// Finds the cheapest way to dance a shape from a hand. The hint and the rivals both use this.
import ./sequence { Card, Step, answers, cost, differences, holds, shape, step }

// The cheapest valid answer in the hand, whether or not there's stamina enough to dance it.
pub fn cheapest_answer(call: [Card], hand: [Card]) -> List<Card>? {
  claim if result is some(best) { answers(best, call) and holds(hand, best) }
  claim every other: List<Card> {
    if answers(other, call) and holds(hand, other) {
      result is some(best) and differences(best) <= differences(other)
    }
  }

  cheapest(Goal { steps: shape(call), size: call.size + 1 }, hand, Int.max_value())
}

// A sequence of `size` cards that begins with these steps. Any steps after them are free.
pub data Goal { steps: List<Step>, size: Int }

pub spec fn follows(cards: [Card], steps: [Step]) -> Bool {
  every i in 1..min(cards.size, steps.size + 1) { step(cards[i - 1], cards[i]) == steps[i - 1] }
}

spec fn meets(cards: [Card], goal: Goal, hand: [Card], budget: Int) -> Bool {
  cards.size == goal.size
    and follows(cards, goal.steps)
    and holds(hand, cards)
    and differences(cards) <= budget
}

// The cheapest sequence in the hand that meets the goal, and costs no more than `budget`.
pub fn cheapest(goal: Goal, hand: [Card], budget: Int) -> List<Card>? {
  finish([], goal, hand, budget)
}

// Tries each card that could come next. Each find lowers the budget, which cuts off most branches.
fn finish(begun: [Card], goal: Goal, hand: [Card], budget: Int) -> List<Card>? {
  proved require follows(begun, goal.steps)
  decreases max(goal.size - begun.size, 0)
  claim if result is some(best) { meets(best, goal, hand, budget) }
  claim every other: List<Card> {
    if meets(other, goal, hand, budget) and begins(other, begun) {
      result is some(best) and differences(best) <= differences(other)
    }
  }

  prove every other: List<Card> {
    if begins(other, begun) {
      differences(begun) <= differences(other) and (if holds(hand, other) { holds(hand, begun) })
    }
  } by {
    a_beginning_asks_less(other, begun, hand)
  }

  if begun.size > goal.size or cost(begun) > budget or not holds(hand, begun) { return none }
  if begun.size == goal.size { return begun }

  var best: List<Card>? = none
  var limit = budget
  for card in 1..10 {
    invariant match best {
      some(found) => meets(found, goal, hand, budget) and limit == differences(found) - 1
      none => limit == budget
    }

    invariant every other: List<Card> {
      if meets(other, goal, hand, budget) and begins(other, begun) and other[begun.size] < card {
        differences(other) > limit
      }
    }

    if not hand.has(card) or not can_follow(begun, card, goal.steps) { continue }
    if finish(begun + [card], goal, hand, limit) is some(found) {
      limit = cost(found) - 1
      best = found
    }
  }

  best
}

// Whether laying `card` next takes the step that's asked for there, if any is.
pub fn can_follow(begun: [Card], card: Card, steps: [Step]) -> Bool {
  last = begun.last() else return true
  wanted = steps.get(begun.size - 1) else return true
  step(last, card) == wanted
}

pub spec fn begins(cards: [Card], begun: [Card]) -> Bool {
  begun.size <= cards.size and cards[..begun.size] == begun
}

// So a beginning that's too dear, or isn't in the hand, can't be finished.
pub proof fn a_beginning_asks_less(cards: [Card], begun: [Card], hand: [Card]) {
  require begins(cards, begun)
  claim differences(begun) <= differences(cards)
  claim if holds(hand, cards) { holds(hand, begun) }

  if begun.size < cards.size {
    shorter = cards[..cards.size - 1]
    a_beginning_asks_less(shorter, begun, hand)
  }
}
