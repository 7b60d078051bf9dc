// The three rivals, and how each chooses a move. They only propose: `Evening.play` holds them to
// the same rules as the player. None of them looks at the player's cards, or at either pile.
// A rival is always the first dancer, and the player is the second.
import json { Json }
import random
import ./dancer { Dancer }
import ./evening { Evening, Move, exchanges_in_an_evening }
import ./exchange { Side }
import ./pile { Pile }
import ./search { Goal, cheapest, follows }
import ./sequence { Card, Step, answers, cost, differences, holds, shape, step }

pub table Rival | title: Str | animal: Str       | level: Str | manner: Str {
  hummingbird   | "Q'inti"   | "the hummingbird" | "Gentle"   | "Adds steps on a whim, and answers whenever she can."
  fox           | "Atuq"     | "the fox"         | "Steady"   | "Never spends more stamina than an answer needs."
  condor        | "Kuntur"   | "the condor"      | "Fierce"   | "Thinks ahead, sets traps, and knows when to bow."
}

pub Rival is Json

// The most that the fox spends on an opening.
const modest_opening = 3

// How many hands the condor imagines the player holding.
const guesses = 12

// What the condor thinks things are worth when an exchange ends.
const worth_of_applause = 5
const worth_of_strength = 4
const worth_of_the_solo = 200

// The same evening always gets the same move, so reloading the page doesn't change a rival's mind.
pub fn Rival.choose(self, evening: Evening) -> Move {
  // A move that was refused would leave the rival thinking for ever.
  claim if is_rivals_turn(evening) { evening.refusal(result) is none }

  // A rival who can dance never gives up the evening, however far behind they are.
  claim if is_rivals_turn(evening) and result is :bow_out and is_lost_by_a_bow(evening) {
    cannot_dance(evening)
  }

  // This is what the fox's card says.
  claim if self == :fox { answers_thriftily(evening, result) }

  match self {
    :hummingbird => on_a_whim(options(evening), evening)
    // The very cheapest opening is nearly always a pair, which would be dull to answer all evening.
    :fox if evening.current.call() is none =>
      on_a_whim(options(evening).filter(cards => cost(cards) <= modest_opening), evening)
    :fox => thrifty_move(evening)
    :condor => farsighted_move(evening)
  }
}

spec fn is_rivals_turn(evening: Evening) -> Bool {
  evening.winner() is none and evening.current.turn() == :first
}

spec fn cannot_dance(evening: Evening) -> Bool {
  every cards: List<Card> { evening.refusal(:dance(cards)) is not none }
}

// If any answer would be accepted, then this move is a dance that costs no more.
spec fn answers_thriftily(evening: Evening, move: Move) -> Bool {
  evening.current.sequences.is_empty() or every other: List<Card> {
    if evening.refusal(:dance(other)) is none {
      move is :dance(cards) and differences(cards) <= differences(other)
    }
  }
}

fn dance_or_bow(found: List<Card>?) -> Move {
  if found is some(cards) { :dance(cards) } else { :bow_out }
}

// Any of the choices, though a single card only if there's nothing else.
fn on_a_whim(choices: [List<Card>], evening: Evening) -> Move {
  claim if choices.is_empty() {
    result is :bow_out
  } else {
    result is :dance(cards) and choices.has(cards)
  }

  var whim = random.new(evening.first.hand.sum())
  shapely = choices.filter(cards => cards.size > 1)
  dance_or_bow(if shapely.is_empty() { whim.choice(choices) } else { whim.choice(shapely) })
}

// The cheapest answer, or the cheapest pair to open with, for whichever dancer has the turn.
pub fn thrifty_move(evening: Evening) -> Move {
  claim if evening.winner() is none { evening.refusal(result) is none }
  claim answers_thriftily(evening, result)

  mover = evening.dancer(evening.current.turn())
  call = evening.current.call() else {
    pair = cheapest(Goal { steps: [], size: 2 }, mover.hand, mover.stamina)
    return :dance(pair else [mover.hand[0]])
  }

  dance_or_bow(
    cheapest(Goal { steps: shape(call), size: call.size + 1 }, mover.hand, mover.stamina)
  )
}

// The cheapest way for the rival to dance each shape that's open to them.
fn options(evening: Evening) -> List<List<Card>> {
  claim if is_rivals_turn(evening) {
    every cards in result { evening.refusal(:dance(cards)) is none }
  }

  claim if is_rivals_turn(evening) and result.is_empty() { cannot_dance(evening) }

  claim if evening.current.sequences.is_empty() {
    any cards in result { differences(cards) == 0 }
  }

  shapes = if evening.current.call() is some(call) { extensions(shape(call)) } else { openings() }

  // No answer is overlooked, since whatever step it adds, its shape is one of these.
  prove every cards: List<Card> {
    if evening.current.call() is some(call) and answers(cards, call) {
      follows(cards, shapes[Int(step(cards[call.size - 1], cards[call.size]))])
    }
  }

  shapes.filter_map(steps => cheapest_of_shape(steps, evening.first))
}

fn cheapest_of_shape(steps: [Step], dancer: Dancer) -> List<Card>? {
  claim if steps.is_empty() { result is some(cards) and differences(cards) == 0 }

  prove holds(dancer.hand, [dancer.hand[0]]) and differences([dancer.hand[0]]) == 0
  cheapest(Goal { steps, size: steps.size + 1 }, dancer.hand, dancer.stamina)
}

fn extensions(steps: [Step]) -> List<List<Step>> {
  claim every longer in result {
    longer.size == steps.size + 1 and longer[..steps.size] == steps
  }

  claim result.size == 3 and every added: Step { result[Int(added)][steps.size] == added }

  Step.all.map(added => steps + [added])
}

fn openings() -> List<List<Step>> {
  claim result.size > 0 and result[0].is_empty() and every steps in result { steps.size <= 2 }

  single: List<List<Step>> = [[]]
  single + extensions([]) + extensions([]).flat_map(steps => extensions(steps))
}

fn farsighted_move(evening: Evening) -> Move {
  claim if is_rivals_turn(evening) { evening.refusal(result) is none }

  var moves = options(evening).map(cards => Move.dance(cards))

  // Where a bow would lose the evening, even a hopeless dance leaves the player a chance to slip.
  if moves.is_empty() or (evening.refusal(:bow_out) is none and not is_lost_by_a_bow(evening)) {
    moves.push(:bow_out)
  }

  imagined = List.filled_by(guesses, guess => imagine(evening, guess))
  moves.max_by(move => imagined.sum(guess => outcome(guess, move)))
    else panic("nobody is ever stuck")
}

// Whether the rival's bow would end the evening, with the player ahead.
fn is_lost_by_a_bow(evening: Evening) -> Bool {
  claim if is_rivals_turn(evening) and evening.refusal(:bow_out) is none {
    if winner_after(evening, :bow_out) returns winner { result == (winner == :second) }
  }

  evening.past.size + 1 >= exchanges_in_an_evening
    and evening.applause(:second) + evening.current.applause() > evening.applause(:first)
}

// Keeps what the rival can see, and makes up the player's cards and both piles.
fn imagine(evening: Evening, guess: Int) -> Evening {
  seed = (evening.past.size * guesses + guess) * 3
  var unseen = Pile(seed)
  hand = List.filled_by(evening.second.hand.size, _ => unseen.draw())
  evening.recast(
    Dancer.holding(evening.first.hand, stamina: evening.first.stamina, seed: seed + 2),
    Dancer.holding(hand, stamina: evening.second.stamina, seed: seed + 1),
  )
}

// How well the exchange ends for the rival, if both dancers are thrifty after this move.
fn outcome(start: Evening, first: Move) -> Int {
  var evening = copy start, move = copy first
  loop {
    evening.play(move) catch _ { panic("the search finds only moves that are allowed") }
    if move is :bow_out { return standing(evening) }
    move = thrifty_move(evening)
  }
}

fn standing(evening: Evening) -> Int {
  lead = worth_of_applause * (evening.applause(:first) - evening.applause(:second))
  match evening.winner() {
    some(:first) => lead + worth_of_the_solo
    some(:second) => lead - worth_of_the_solo
    none => lead + worth_of_strength * (strength(evening.first) - strength(evening.second))
  }
}

fn strength(dancer: Dancer) -> Int { dancer.stamina + dancer.hand.size }

// The player never wins the evening by the move of a rival who could have danced instead.
pub proof fn no_rival_throws_the_evening(rival: Rival, evening: Evening, answer: List<Card>) {
  require evening.current.turn() == :first and evening.refusal(:dance(answer)) is none
  claim if rival.choose(evening) returns move and winner_after(evening, move) returns winner {
    winner != :second
  }
}

fn winner_after(evening: Evening, move: Move) -> Side? {
  var after = copy evening
  after.play(move) catch _ { return none }
  after.winner()
}

// Two evenings that look the same from the rival's side get the same move, whatever is in the
// player's hand and in the piles.
pub proof fn no_rival_peeks(rival: Rival, one: Evening, other: Evening) {
  require one.current.turn() == :first
  require identical(one.current, other.current) and identical(one.past, other.past)
  require one.first.hand == other.first.hand and one.first.stamina == other.first.stamina
  require one.second.hand.size == other.second.hand.size
    and one.second.stamina == other.second.stamina
  claim if rival.choose(one) returns first and rival.choose(other) returns second {
    first == second
  }
}
