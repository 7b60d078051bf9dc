// What's proved of the rivals, and the words that their claims are written in. None of it runs in
// the game.
import ../evening { Evening, Move }
import ../exchange { Side }
import ../rivals { Rival }
import ../sequence { Card, differences }

pub spec fn is_rivals_turn(evening: Evening) -> Bool {
  evening.winner() is none and evening.current.turn() == :first
}

pub spec fn cannot_dance(evening: Evening) -> Bool {
  every cards: List<Card> { evening.refusal(:dance(cards)) is not none }
}

// If any answer would be accepted, then this move is a dance that costs no more.
pub spec fn answers_thriftily(evening: Evening, move: Move) -> Bool {
  evening.current.sequences.is_empty() or every other: List<Card> {
    if evening.refusal(:dance(other)) is none {
      move is :dance(cards) and differences(cards) <= differences(other)
    }
  }
}

// Who would have won the evening after this move. It's ordinary code, since a claim can't play one.
pub fn winner_after(evening: Evening, move: Move) -> Side? {
  var after = copy evening
  after.play(move) catch _ { return none }
  after.winner()
}

// The player never wins the evening by the move of a rival who could have danced instead.
pub proof fn no_rival_throws_the_evening(rival: Rival, evening: Evening, answer: List<Card>) {
  require evening.current.turn() == :first and evening.refusal(:dance(answer)) is none
  claim if rival.choose(evening) returns move and winner_after(evening, move) returns winner {
    winner != :second
  }
}

// Two evenings that look the same from the rival's side get the same move, whatever is in the
// player's hand and in the piles.
pub proof fn no_rival_peeks(rival: Rival, one: Evening, other: Evening) {
  require one.current.turn() == :first
  require identical(one.current, other.current) and identical(one.past, other.past)
  require one.first.hand == other.first.hand and one.first.stamina == other.first.stamina
  require one.second.hand.size == other.second.hand.size
    and one.second.stamina == other.second.stamina
  claim if rival.choose(one) returns first and rival.choose(other) returns second {
    first == second
  }
}
