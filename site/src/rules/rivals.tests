import ../model { every_answer, price }
import ./dancer { Dancer, Stamina }
import ./sequence { Step, shape }

// Plays a whole evening for someone who always takes the hint. A refused move fails the test.
fn contest(rival: Rival, seed: Int) -> Evening {
  var evening = Evening(Dancer(2 * seed + 1), Dancer(2 * seed))
  while evening.winner() is none {
    is_yours = evening.current.turn() == :second
    evening.play(if is_yours { thrifty_move(evening) } else { rival.choose(evening) })
  }

  evening
}

fn wins(rival: Rival, evenings: Size) -> Int {
  List.filled_by(evenings, seed => contest(rival, seed)).count(ended => ended.winner() == :first)
}

test "every rival keeps to the rules, and an evening ends in time" (rival: Rival, seed: u16) {
  set_time_limit(120s)
  expect 6 <= contest(rival, seed).past.size <= 7
}

test "each rival is harder to beat than the one before" {
  set_time_limit(120s)
  expect wins(:hummingbird, 40) < wins(:fox, 40) < wins(:condor, 40)
}

test "no rival's move depends on cards that are hidden" (rival: Rival, seed: u16, other: u16) {
  set_time_limit(120s)
  var evening = Evening(Dancer(Int(seed) + 1), Dancer(seed))
  while evening.past.is_empty() {
    if evening.current.turn() == :first {
      (you, them) = (evening.second, evening.first)
      disguised = evening.recast(
        Dancer.holding(them.hand, stamina: them.stamina, seed: other),
        Dancer.holding(Dancer(other).hand[..you.hand.size], stamina: you.stamina, seed: other),
      )
      expect rival.choose(disguised) == rival.choose(evening)
    }

    evening.play(thrifty_move(evening))
  }
}

test "the condor bows out of an exchange that it could answer, when it's spent" {
  var evening = Evening(Dancer.holding([5]), Dancer.holding([1, 2, 3, 4, 5, 6, 7, 8]))
  for move in [Move.dance([5]), Move.bow_out, Move.dance([1, 2])] { evening.play(move) }
  spent = evening.recast(Dancer.holding([3, 5, 6], stamina: 4), evening.second)
  expect Rival.fox.choose(spent) == :dance([3, 5, 6])
  expect Rival.condor.choose(spent) == :bow_out
}

test "the fox opens with many shapes" {
  var shapes = Set<List<Step>>()
  for seed in 0..30 {
    if Rival.fox.choose(Evening(Dancer(seed), Dancer(0))) is :dance(cards) {
      shapes.add(shape(cards))
    }
  }

  expect shapes.size >= 6
}

test "a spent rival with no pair opens with a single card" (rival: Rival) {
  evening = Evening(Dancer.holding([2, 7], stamina: 0), Dancer(0))
  expect rival.choose(evening) == :dance([2])
}

// The rival's reply when the player opens the second exchange with the call.
fn reply(rival: Rival, call: [Card], hand: [Card], stamina: Stamina) -> Move {
  var evening = Evening(Dancer.holding([5]), Dancer.holding(call))
  for move in [Move.dance([5]), Move.bow_out, Move.dance(call)] { evening.play(move) }
  rival.choose(evening.recast(Dancer.holding(hand, stamina: stamina), evening.second))
}

test "the fox answers as cheaply as it can, and bows out only when it has to" (
  call: [Card; 3],
  hand: [Card; 6],
  stamina: Stamina,
) {
  move = reply(:fox, call, hand, stamina)
  affordable = every_answer(call, hand).filter(cards => price(cards) <= stamina)
  match move {
    :dance(cards) => expect affordable.has(cards) and price(cards) == affordable.map(price).min()
    :bow_out => expect affordable.is_empty()
  }
}

test "the hummingbird answers whenever she can, with her cheapest cards for the shape" (
  call: [Card; 3],
  hand: [Card; 6],
  stamina: Stamina,
) {
  affordable = every_answer(call, hand).filter(cards => price(cards) <= stamina)
  match reply(:hummingbird, call, hand, stamina) {
    :dance(cards) => {
      alike = affordable.filter(other => shape(other) == shape(cards))
      expect alike.has(cards) and price(cards) == alike.map(price).min()
    }
    :bow_out => expect affordable.is_empty()
  }
}

test "the hummingbird adds any kind of step, even where a repeat would be free" {
  var added = Set<Step>()
  for spare in 1..=9 {
    if reply(:hummingbird, [4], [5, 5, 7, 7, spare], 20) is :dance(cards) {
      added.add(shape(cards)[0])
    }
  }

  expect added.size == Step.all.size
}
