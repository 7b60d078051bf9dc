// What's saved of an evening. It's only the deal and the moves, and is read back by playing them
// again, so a damaged or edited record can't put an evening outside the rules.
import json { Json }
import ./dancer { Dancer }
import ./evening { Evening, Move }
import ./friends { Friends }
import ./rivals { Rival }

// An evening is either with a rival or between friends.
pub data Record {
  rival: Rival? = none,
  friends: Friends? = none,
  deal: u32,
  moves: List<Move> = [],
} where (rival is none) != (friends is none)

pub Record is Json

// Stands in while there's no evening.
pub const blank = Record { rival: :hummingbird, deal: 0 }

pub fn dealt(deal: u32) -> Evening { Evening(Dancer(2 * Int(deal)), Dancer(2 * Int(deal) + 1)) }

// A rival opens at once, but friends have given their names and may be thinking over a hand.
pub fn Record.is_begun(self) -> Bool { @friends is not none or not @moves.is_empty() }

// Returns none if one of the moves is against the rules.
pub fn Record.replay(self) -> Evening? {
  var evening = dealt(@deal)
  for move in @moves {
    evening.play(move) catch _ { return none }
  }

  evening
}

// Whether `later` could be saved in this record's place, without losing an evening or any of its
// moves. A record that can't be replayed has nothing to lose.
pub fn Record.gives_way_to(self, later: Record) -> Bool {
  is_carried_on = (later.rival, later.friends, later.deal) == (@rival, @friends, @deal)
    and @moves.size <= later.moves.size
    and later.moves[..@moves.size] == @moves
  is_carried_on or self == blank or @replay() is none
}
