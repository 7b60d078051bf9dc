// How Kuntur, the condor, chooses. It tries each move against hands that the player might hold, and
// plays out the exchange.
import ../dancer { Dancer }
import ../evening { Evening, Move, exchanges_in_an_evening }
import ../pile { Pile }
import ./options { options, thrifty_move }
import ./promises { is_rivals_turn, winner_after }

// How many hands the condor imagines the player holding.
const guesses = 12

// What the condor thinks things are worth when an exchange ends.
const worth_of_applause = 5
const worth_of_strength = 4
const worth_of_the_solo = 200

pub fn farsighted_move(evening: Evening) -> Move {
  claim if is_rivals_turn(evening) { evening.refusal(result) is none }

  var moves = options(evening).map(cards => Move.dance(cards))

  // Where a bow would lose the evening, even a hopeless dance leaves the player a chance to slip.
  if moves.is_empty() or (evening.refusal(:bow_out) is none and not is_lost_by_a_bow(evening)) {
    moves.push(:bow_out)
  }

  imagined = List.filled_by(guesses, guess => imagine(evening, guess))
  moves.max_by(move => imagined.sum(guess => outcome(guess, move)))
    else panic("nobody is ever stuck")
}

// Whether the rival's bow would end the evening, with the player ahead.
pub fn is_lost_by_a_bow(evening: Evening) -> Bool {
  claim if is_rivals_turn(evening) and evening.refusal(:bow_out) is none {
    if winner_after(evening, :bow_out) returns winner { result == (winner == :second) }
  }

  evening.past.size + 1 >= exchanges_in_an_evening
    and evening.applause(:second) + evening.current.applause() > evening.applause(:first)
}

// Keeps what the rival can see, and makes up the player's cards and both piles.
fn imagine(evening: Evening, guess: Int) -> Evening {
  seed = (evening.past.size * guesses + guess) * 3
  var unseen = Pile(seed)
  hand = List.filled_by(evening.second.hand.size, _ => unseen.draw())
  evening.recast(
    Dancer.holding(evening.first.hand, stamina: evening.first.stamina, seed: seed + 2),
    Dancer.holding(hand, stamina: evening.second.stamina, seed: seed + 1),
  )
}

// How well the exchange ends for the rival, if both dancers are thrifty after this move.
fn outcome(start: Evening, first: Move) -> Int {
  var evening = copy start, move = copy first
  loop {
    evening.play(move) catch _ { panic("the search finds only moves that are allowed") }
    if move is :bow_out { return standing(evening) }
    move = thrifty_move(evening)
  }
}

fn standing(evening: Evening) -> Int {
  lead = worth_of_applause * (evening.applause(:first) - evening.applause(:second))
  match evening.winner() {
    some(:first) => lead + worth_of_the_solo
    some(:second) => lead - worth_of_the_solo
    none => lead + worth_of_strength * (strength(evening.first) - strength(evening.second))
  }
}

fn strength(dancer: Dancer) -> Int { dancer.stamina + dancer.hand.size }
