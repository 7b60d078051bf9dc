// The three rivals, and how each chooses a move. They only propose: `Evening.play` holds them to
// the same rules as the player. None of them looks at the player's cards, or at either pile.
// A rival is always the first dancer, and the player is the second.
import json { Json }
import random
import ./evening { Evening, Move }
import ./rivals/look_ahead { farsighted_move, is_lost_by_a_bow }
import ./rivals/options { dance_or_bow, options, thrifty_move }
import ./rivals/promises { answers_thriftily, cannot_dance, is_rivals_turn }
import ./sequence { Card, cost }

pub table Rival | title: Str | animal: Str       | level: Str | manner: Str {
  hummingbird   | "Q'inti"   | "the hummingbird" | "Gentle"   | "Adds steps on a whim, and answers whenever she can."
  fox           | "Atuq"     | "the fox"         | "Steady"   | "Never spends more stamina than an answer needs."
  condor        | "Kuntur"   | "the condor"      | "Fierce"   | "Thinks ahead, sets traps, and knows when to bow."
}

pub Rival is Json

// The most that the fox spends on an opening.
const modest_opening = 3

// The same evening always gets the same move, so reloading the page doesn't change a rival's mind.
pub fn Rival.choose(self, evening: Evening) -> Move {
  // A move that was refused would leave the rival thinking for ever.
  claim if is_rivals_turn(evening) { evening.refusal(result) is none }

  // A rival who can dance never gives up the evening, however far behind they are.
  claim if is_rivals_turn(evening) and result is :bow_out and is_lost_by_a_bow(evening) {
    cannot_dance(evening)
  }

  // This is what the fox's card says.
  claim if self == :fox { answers_thriftily(evening, result) }

  match self {
    :hummingbird => on_a_whim(options(evening), evening)
    // The very cheapest opening is nearly always a pair, which would be dull to answer all evening.
    :fox if evening.current.call() is none =>
      on_a_whim(options(evening).filter(cards => cost(cards) <= modest_opening), evening)
    :fox => thrifty_move(evening)
    :condor => farsighted_move(evening)
  }
}

// Any of the choices, though a single card only if there's nothing else.
fn on_a_whim(choices: [List<Card>], evening: Evening) -> Move {
  claim if choices.is_empty() {
    result is :bow_out
  } else {
    result is :dance(cards) and choices.has(cards)
  }

  var whim = random.new(evening.first.hand.sum())
  shapely = choices.filter(cards => cards.size > 1)
  dance_or_bow(if shapely.is_empty() { whim.choice(choices) } else { whim.choice(shapely) })
}
