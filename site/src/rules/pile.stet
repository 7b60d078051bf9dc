// The pile that a dancer draws from. When it runs out, a fresh pack is shuffled.
import random
import ./sequence { Card }

const copies_in_a_pack = 3
const pack: List<Card> = List.filled_by(9 * copies_in_a_pack, i => i % 9 + 1)

pub type Pile { cards: List<Card>, shuffler: random.Rng }

pub fn Pile.new(seed: Int) -> Pile { Pile { cards: [], shuffler: random.new(seed) } }

pub fn Pile.draw(edit self) -> Card {
  // The top card is taken, and the others stay in their order.
  claim if (old @cards).size > 0 { old @cards == @cards + [result] }

  // A fresh pack has three of each card.
  claim if (old @cards).is_empty() {
    every card: Card { (@cards + [result]).count_of(card) == 3 }
  }

  if @cards.is_empty() {
    @cards = pack
    prove every card: Card { pack.count_of(card) == 3 }
    @shuffler.shuffle(edit @cards)
  }

  @cards.pop() else panic("a fresh pack isn't empty")
}

// A claim can't draw from a pile, so this draws from a copy.
fn Pile.split_top(self) -> (Card, Pile) {
  var rest = copy self
  card = rest.draw()
  (card, rest)
}

// The pile that's left after this many draws.
pub spec fn Pile.after(self, draws: Int) -> Pile {
  if draws <= 0 { self } else { @after(draws - 1).split_top().1 }
}

// The cards that this many draws would give.
pub spec fn Pile.upcoming(self, draws: Int) -> [Card] {
  claim result.size == max(draws, 0)

  if draws <= 0 { [] } else { @upcoming(draws - 1) + [@after(draws - 1).split_top().0] }
}
