// One exchange: an opening, and then answers in turn until somebody bows out.
import ./dancer { hand_limit }
import ./sequence { Card, answers }

pub const longest_opening = 3

// The first dancer opens the evening, and stands on the right. That's a rival, or the first of two
// friends. The second is whoever plays that rival, or the other friend.
pub type Side = first | second

pub fn Side.other(self) -> Side {
  claim result != self

  if self == :first { :second } else { :first }
}

pub type Exchange { pub readonly opener: Side, pub readonly sequences: List<List<Card>> }
  // Every sequence but the opening answers the one before it.
  claim every i in 1..@sequences.size { answers(@sequences[i], @sequences[i - 1]) }
  // They grow by a card each time, and each came from one hand, so there can't be more than eight.
  claim every i, cards in @sequences { i < cards.size <= hand_limit }

pub fn Exchange.new(opener: Side) -> Exchange { Exchange { opener, sequences: [] } }

// The sequence that has to be answered, or none before the opening.
pub fn Exchange.call(self) -> List<Card>? { @sequences.last() }

// Who dances the sequence at this position.
pub fn Exchange.dancer_of(self, at: Size) -> Side {
  if at % 2 == 0 { @opener } else { @opener.other() }
}

pub fn Exchange.turn(self) -> Side {
  claim (result == @opener) == (@sequences.size % 2 == 0)

  @dancer_of(@sequences.size)
}

// Once somebody has bowed out, the exchange belongs to whoever danced last.
pub fn Exchange.winner(self) -> Side {
  claim (result == @opener) == (@sequences.size % 2 == 1)

  @turn().other()
}

// The crowd claps once for each card that either dancer has laid.
pub fn Exchange.applause(self) -> Int {
  claim result == @cards_laid()
  claim 0 <= result <= 64
  claim never panics

  prove @sequences.size <= 8
  @sequences.sum(cards => cards.size)
}

pub spec fn Exchange.cards_laid(self) -> Int { @sequences.flat_map(cards => cards).size }

// The rule for applause, in words that share nothing with the code that counts it. The opener
// dances the odd sequences, and whoever danced the last one wins a clap for every card.
pub spec fn Exchange.earns(self, side: Side) -> Int {
  if (side == @opener) == (@sequences.size % 2 == 1) { @cards_laid() } else { 0 }
}

// The last sequence, if this side danced it.
pub spec fn Exchange.last_word_of(self, side: Side) -> [Card] {
  count = @sequences.size
  if count > 0 and (side == @opener) == (count % 2 == 1) { @sequences[count - 1] } else { [] }
}

pub spec fn Exchange.allows(self, cards: [Card]) -> Bool {
  if @sequences.is_empty() { return 1 <= cards.size <= longest_opening }
  answers(cards, @sequences[@sequences.size - 1])
}

pub fn Exchange.add(edit self, cards: [Card]) {
  proved require @allows(cards) and cards.size <= hand_limit

  @sequences.push(cards)
}
