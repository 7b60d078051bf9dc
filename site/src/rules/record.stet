// What's saved of an evening. It's who dances, the deal and the moves, and is read back by playing
// them again, so a damaged or edited record can't put an evening outside the rules.
import json { Json }
import ./dancer { Dancer }
import ./evening { Evening, Move }
import ./exchange { Side }
import ./friends { Friends }
import ./rivals { Rival }

// An evening is either with a rival or between friends.
pub data Record {
  rival: Rival? = none,
  friends: Friends? = none,
  deal: u32,
  moves: List<Move> = [],
} where (rival is none) != (friends is none)

pub Record is Json

// Stands in while there's no evening.
pub const blank = Record { rival: :hummingbird, deal: 0 }

pub fn dealt(deal: u32) -> Evening { Evening(Dancer(2 * Int(deal) + 1), Dancer(2 * Int(deal))) }

// A rival opens at once, but friends have given their names and may be thinking over a hand.
pub fn Record.is_begun(self) -> Bool { @friends is not none or not @moves.is_empty() }

// Returns none if one of the moves is against the rules.
pub fn Record.replay(self) -> Evening? {
  var evening = dealt(@deal)
  for move in @moves {
    evening.play(move) catch _ { return none }
  }

  evening
}

// Whether `later` is the same evening, with all of this one's moves and spent hints.
pub fn Record.is_carried_on_by(self, later: Record) -> Bool {
  has_same_friends = match (@friends, later.friends) {
    (some(now), some(then)) => now.is_carried_on_by(then)
    (now, then) => now is none and then is none
  }

  has_same_friends
    and (later.rival, later.deal) == (@rival, @deal)
    and @moves.size <= later.moves.size
    and later.moves[..@moves.size] == @moves
}

// Whether `later` could be saved in this record's place, without losing an evening, a move or a
// spent hint. A record that can't be replayed has nothing to lose.
pub fn Record.gives_way_to(self, later: Record) -> Bool {
  // No friend gets a hint back because an older tab saved over the evening.
  claim if result and @friends is some(now) and @replay() is not none {
    later.friends is some(then) and every side: Side {
      every turn in now.on(side).hinted_turns { then.on(side).hinted_turns.has(turn) }
    }
  }

  @is_carried_on_by(later) or self == blank or @replay() is none
}
