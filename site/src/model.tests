// The brief's rules again, slow and plain, to check the page against. They share no code with it.
import ./rules/sequence { Card }

pub fn price(cards: [Card]) -> Int {
  var total = 0
  for at in 1..cards.size { total += (cards[at] - cards[at - 1]).abs() }
  total
}

// Every valid answer to the call that begins with these cards, and goes on with cards from `left`.
pub fn every_answer(call: [Card], left: [Card], begun: [Card] = []) -> List<List<Card>> {
  for at in 1..min(begun.size, call.size) {
    if (begun[at] - begun[at - 1]).clamp(-1, 1) != (call[at] - call[at - 1]).clamp(-1, 1) {
      return []
    }
  }

  if begun.size == call.size + 1 { return [begun] }
  var all = List<List<Card>>()
  for at, card in left {
    if not left[..at].has(card) {
      all.append(every_answer(call, left[..at] + left[at + 1..], begun + [card]))
    }
  }

  all
}

expect every_answer([4, 4], [1, 2, 2]) == [[2, 2, 1]]
expect every_answer([4, 6], [1, 2, 2]) == [[1, 2, 2]]
expect every_answer([6, 4], [1, 2, 2]) == [[2, 1, 2]]
