// What's saved of an evening. It's who dances, the deal and the moves, and is read back by playing
// them again, so a damaged or edited record can't put an evening outside the rules.
import json { Json }
import ./company { Company }
import ./dancer { Dancer }
import ./evening { Evening, Move }
import ./exchange { Side }
import ./friends { Friends }
import ./rivals { Rival }

pub data Record { company: Company, deal: u32, moves: List<Move> = [] }

// A record as it's written in the browser, where the company is one of two fields.
pub data Written {
  rival: Rival? = none,
  friends: Friends? = none,
  deal: u32,
  moves: List<Move> = [],
} where (rival is none) != (friends is none)

pub Written is Json

pub Record is StandIn {
  fn stand_in(self) -> Written {
    match @company {
      :rival(rival) => Written { rival, deal: @deal, moves: @moves }
      :friends(friends) => Written { friends, deal: @deal, moves: @moves }
    }
  }

  fn from_stand_in(take written: Written) -> Record? {
    company = if written.rival is some(rival) {
      Company.rival(rival)
    } else {
      Company.friends(try written.friends)
    }

    Record { company, deal: written.deal, moves: written.moves }
  }
}

// Stands in while there's no evening.
pub const blank = Record { company: :rival(:hummingbird), deal: 0 }

pub fn dealt(deal: u32) -> Evening { Evening(Dancer(2 * Int(deal) + 1), Dancer(2 * Int(deal))) }

// A rival opens at once, but friends have given their names and may be thinking over a hand.
pub fn Record.is_begun(self) -> Bool { @company is :friends(_) or not @moves.is_empty() }

// Returns none if one of the moves is against the rules.
pub fn Record.replay(self) -> Evening? {
  var evening = dealt(@deal)
  for move in @moves {
    evening.play(move) catch _ { return none }
  }

  evening
}

// Whether `later` is the same evening, with all of this one's moves and spent hints.
pub fn Record.is_carried_on_by(self, later: Record) -> Bool {
  @company.is_carried_on_by(later.company)
    and later.deal == @deal
    and @moves.size <= later.moves.size
    and later.moves[..@moves.size] == @moves
}

// Whether `later` could be saved in this record's place, without losing an evening, a move or a
// spent hint. A record that can't be replayed has nothing to lose.
pub fn Record.gives_way_to(self, later: Record) -> Bool {
  // No friend gets a hint back because an older tab saved over the evening.
  claim if result and @company is :friends(now) and @replay() is not none {
    later.company is :friends(then) and every side: Side {
      every turn in now.on(side).hinted_turns { then.on(side).hinted_turns.has(turn) }
    }
  }

  @is_carried_on_by(later) or self == blank or @replay() is none
}
