// The pile that a dancer draws from. When it runs out, a fresh pack is shuffled.
import random
import ./sequence { Card }

const copies_in_a_pack = 3

pub type Pile { cards: List<Card>, shuffler: random.Rng }

pub fn Pile.new(seed: Int) -> Pile { Pile { cards: [], shuffler: random.new(seed) } }

pub fn Pile.draw(edit self) -> Card {
  if @cards.is_empty() {
    @cards = List.filled_by(9 * copies_in_a_pack, i => i % 9 + 1)
    @shuffler.shuffle(edit @cards)
  }

  @cards.pop() else panic("a fresh pack isn't empty")
}
