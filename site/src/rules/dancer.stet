// One dancer's hand and stamina, and how dancing and resting change them.
import ./pile { Pile }
import ./sequence { Card, cost, differences, holds }

pub const hand_limit = 8
pub const full_stamina = 20
pub const stamina_per_card = 5

pub type Stamina = Int where 0 <= it <= full_stamina

// Even a spent dancer draws one card, and so always has something to open with.
pub fn draw_allowance(stamina: Stamina) -> Int {
  claim result == 1 + stamina / 5

  1 + stamina / stamina_per_card
}

// How many cards are drawn into a hand that still holds `kept`.
pub fn cards_drawn(stamina: Stamina, kept: Size) -> Int {
  min(draw_allowance(stamina), hand_limit - kept)
}

pub type Dancer { pub readonly hand: List<Card>, pub readonly stamina: Stamina, pile: Pile }
  claim 1 <= @hand.size <= hand_limit

// Whether this is `before` with just the `danced` cards gone from the hand, and in their place the
// next cards of their own pile: one, and another for every 5 stamina, up to a hand of 8.
pub spec fn Dancer.has_drawn(self, before: Dancer, danced: [Card]) -> Bool {
  draws = min(1 + @stamina / 5, 8 - (before.hand.size - danced.size))
  @hand.size == before.hand.size - danced.size + draws
    and identical(@pile, before.pile.after(draws))
    and every card: Card {
      @hand.count_of(card)
        == before.hand.count_of(card)
          - danced.count_of(card)
          + before.pile.upcoming(draws).count_of(card)
    }
}

pub fn Dancer.new(seed: Int) -> Dancer {
  claim result.stamina == 20 and is_permutation(result.hand, Pile(seed).upcoming(8))
  claim identical(result.pile, Pile(seed).after(8))

  var pile = Pile(seed), hand = List<Card>()
  deal(edit pile, edit hand, hand_limit)
  Dancer { hand, stamina: full_stamina, pile }
}

pub fn Dancer.holding(hand: [Card], stamina: Stamina = full_stamina, seed: Int = 0) -> Dancer {
  require 1 <= hand.size <= hand_limit

  Dancer { hand, stamina, pile: Pile(seed) }
}

// Pays for the cards, and then draws by the stamina that's left.
pub fn Dancer.dance(edit self, cards: [Card]) {
  proved require holds(@hand, cards) and differences(cards) <= @stamina
  claim @stamina == old @stamina - differences(cards)
  claim cards.size <= old @hand.size and @has_drawn(old self, cards)

  @stamina -= cost(cards)
  @hand = without(@hand, cards)
  count = cards_drawn(@stamina, @hand.size)
  deal(edit @pile, edit @hand, count)
}

// Recovers between exchanges, and then draws by the new stamina.
pub fn Dancer.rest(edit self, recovery: Stamina) {
  claim @stamina == min(old @stamina + recovery, full_stamina)
  claim @has_drawn(old self, [])

  @stamina = min(@stamina + recovery, full_stamina)
  count = cards_drawn(@stamina, @hand.size)
  deal(edit @pile, edit @hand, count)
}

fn without(hand: [Card], cards: [Card]) -> List<Card> {
  proved require holds(hand, cards)
  claim result.size == hand.size - cards.size
  claim every card: Card {
    result.count_of(card) == hand.count_of(card) - cards.count_of(card)
  }

  var kept: List<Card> = hand
  for done, card in cards {
    invariant every other: Card {
      kept.count_of(other) == hand.count_of(other) - cards[..done].count_of(other)
    }

    _ = kept.remove(kept.find(card) else panic("the hand holds every card that's danced"))
  }

  kept
}

fn deal(edit pile: Pile, edit hand: List<Card>, count: Size) {
  claim identical(pile, (old pile).after(count))
  claim hand.size == old hand.size + count
  claim every card: Card {
    hand.count_of(card) == (old hand).count_of(card) + (old pile).upcoming(count).count_of(card)
  }

  for _ in 0..count { hand.push(pile.draw()) }
  hand.sort()
}
