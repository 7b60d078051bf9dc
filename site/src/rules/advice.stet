// What to tell a dancer who is laying cards. It looks one card ahead, and leaves the rest to the
// hint.
import ./evening { Evening }
import ./search { a_beginning_asks_less, begins, can_follow }
import ./sequence { Card, Step, cost, differences, first_slip, holds, shape, step }

pub type Advice =
  | open
  | too_few_cards
  | slip(at: Int)
  | too_tired
  | dance
  | begin
  | echo(wanted: Step, choice: Choice)
  | add(choice: Choice)

// How the stamina that's left compares with the unlaid cards that would fit next.
pub type Choice = all_affordable | some_affordable | none_affordable | none_fits

pub fn advise(evening: Evening, draft: [Card]) -> Advice {
  spec mover = evening.dancer(evening.current.turn())
  spec previous = evening.current.call() else []
  claim (result is :dance) == (previous.size > 0 and evening.refusal(:dance(draft)) is none)
  claim if result is :open { previous.is_empty() }
  claim if result is :begin { draft.is_empty() }
  claim if result is :too_few_cards { mover.hand.size <= previous.size }
  claim if result is :slip(at) {
    keeps_shape(draft[..at], previous) and not keeps_shape(draft[..at + 1], previous)
  }

  claim if result is :too_tired { differences(draft) > mover.stamina }

  // Nobody is urged on once they've overspent.
  claim if differences(draft) > mover.stamina { result is :too_tired | :too_few_cards | :slip(_) }

  // What's said of the next card is true of the hand, the shape and the stamina.
  claim if result is :echo(wanted, _) {
    1 <= draft.size < previous.size
      and wanted == step(previous[draft.size - 1], previous[draft.size])
  }

  claim if result is :add(_) { draft.size >= previous.size }
  claim if result is :echo(_, choice) | :add(choice) {
    is_true_of(choice, draft, previous, mover.hand, mover.stamina)
  }

  dancer = evening.mover()
  is_overspent = cost(draft) > dancer.stamina
  call = evening.current.call() else return if is_overspent { :too_tired } else { :open }
  if evening.refusal(:dance(draft)) is none { return :dance }
  if dancer.hand.size <= call.size { return :too_few_cards }
  if first_slip(draft, call) is some(at) { return :slip(at) }
  if is_overspent { return :too_tired }
  if draft.is_empty() { return :begin }

  choice = next_choice(draft, call, dancer.hand, dancer.stamina)
  if shape(call).get(draft.size - 1) is some(wanted) { :echo(wanted, choice) } else { :add(choice) }
}

fn next_choice(draft: [Card], call: [Card], hand: [Card], stamina: Int) -> Choice {
  proved require keeps_shape(draft, call)
  claim is_true_of(result, draft, call, hand, stamina)

  steps = shape(call)
  fitting = hand.filter(card => can_follow(draft, card, steps) and holds(hand, draft + [card]))
  if fitting.is_empty() { return :none_fits }
  if fitting.all(card => cost(draft + [card]) <= stamina) { return :all_affordable }
  if fitting.any(card => cost(draft + [card]) <= stamina) {
    :some_affordable
  } else {
    :none_affordable
  }
}

// Whether the cards rise, fall and repeat as the call does, as far as both go.
spec fn keeps_shape(cards: [Card], call: [Card]) -> Bool {
  every i in 1..min(cards.size, call.size) {
    (cards[i] > cards[i - 1]) == (call[i] > call[i - 1])
      and (cards[i] < cards[i - 1]) == (call[i] < call[i - 1])
  }
}

spec fn fits(cards: [Card], call: [Card], hand: [Card]) -> Bool {
  keeps_shape(cards, call) and every card: Card { cards.count_of(card) <= hand.count_of(card) }
}

spec fn is_true_of(
  choice: Choice,
  draft: [Card],
  call: [Card],
  hand: [Card],
  stamina: Int,
) -> Bool {
  has_cheap = any card: Card {
    fits(draft + [card], call, hand) and differences(draft + [card]) <= stamina
  }

  has_dear = any card: Card {
    fits(draft + [card], call, hand) and differences(draft + [card]) > stamina
  }

  match choice {
    :all_affordable => has_cheap and not has_dear
    :some_affordable => has_cheap and has_dear
    :none_affordable => not has_cheap and has_dear
    :none_fits => not has_cheap and not has_dear
  }
}

// A dancer who is told to take a card back or to bow out couldn't have finished what they'd begun.
pub proof fn nobody_is_turned_back_in_vain(evening: Evening, draft: [Card], cards: List<Card>) {
  require begins(cards, draft) and evening.refusal(:dance(cards)) is none
  claim match advise(evening, draft) {
    :too_few_cards | :slip(_) | :too_tired => false
    :echo(_, choice) | :add(choice) => choice is :all_affordable | :some_affordable
    :open | :begin | :dance => true
  }

  hand = evening.dancer(evening.current.turn()).hand
  a_hand_is_no_shorter(hand, cards)
  a_beginning_asks_less(cards, draft, hand)
  if draft.size < cards.size {
    a_beginning_asks_less(cards, draft + [cards[draft.size]], hand)
  }
}

proof fn a_hand_is_no_shorter(hand: [Card], cards: [Card]) {
  require every card: Card { cards.count_of(card) <= hand.count_of(card) }
  claim cards.size <= hand.size

  if cards.last() is some(last) and hand.find(last) is some(at) {
    a_hand_is_no_shorter(hand.without(at), cards[..cards.size - 1])
  }
}
