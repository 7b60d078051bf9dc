// The sentences that tell the player what's happening, and what they can do.
import ./rules/advice { Choice, advise }
import ./rules/company { Company }
import ./rules/dancer { cards_drawn, full_stamina }
import ./rules/evening { Evening, exchanges_in_an_evening, rest_after_bowing }
import ./rules/friends { BadNames, longest_name }
import ./rules/hindsight { Hindsight }
import ./rules/cheapest
import ./rules/sequence { Card, Step, cost, shape }

pub const hours: List<Text> = [
  "Afternoon", "Sunset", "Dusk", "Moonrise", "Starlight", "Midnight", "Cockcrow",
]

pub fn heading(index: Int) -> Text {
  if index == exchanges_in_an_evening { return "{hours[index]} · the tiebreak" }
  "{hours[index]} · exchange {index + 1} of {exchanges_in_an_evening}"
}

pub fn listed(cards: [Card]) -> Text {
  if cards.is_empty() { "no cards" } else { cards.map(card => "{card}").join(", ") }
}

// What to do next, for the dancer whose turn it is, who has laid these cards.
pub fn advice(evening: Evening, draft: [Card]) -> Text {
  call: List<Card> = evening.current.call() else []
  left = evening.mover().stamina - cost(draft)
  match advise(evening, draft) {
    :open => "You open. Lay one, two or three cards, in any shape."
    :too_few_cards =>
      "An answer takes {call.size + 1} cards, and you hold {evening.mover().hand.size}. Bow out."
    :slip(at) =>
      "Card {at + 1} breaks the shape. It has to {demand(shape(call)[at - 1], draft[at - 1])}."
    :too_tired => "That costs {cost(draft)} stamina, and you have {evening.mover().stamina}."
    :dance => "That answers it, and adds a step. Dance!"
    :begin => "Echo the shape with any numbers and add a card, or bow out if you find no answer."
    :echo(step, choice) => next_card(demand(step, draft[draft.size - 1]), choice, left)
    :add(:all_affordable) => "Now add a step of your own: any card."
    :add(:some_affordable) => "Now add a step of your own: any card that costs {left} or less."
    :add(:none_affordable | :none_fits) =>
      "You can't afford to add a step, with {left} stamina left. Take one back."
  }
}

fn next_card(demanded: Str, choice: Choice, left: Int) -> Text {
  needed = "The next card has to {demanded}"
  match choice {
    :all_affordable => "{needed}."
    :some_affordable => "{needed}, and cost {left} or less."
    :none_affordable => "{needed}, and you can't afford that. Take one back."
    :none_fits => "{needed}, and none of yours does. Take one back."
  }
}

fn demand(step: Step, from: Card) -> Text {
  match step {
    :rise => "rise above {from}"
    :fall => "fall below {from}"
    :repeat => "repeat the {from}"
  }
}

// `found` is the hint's answer, or empty if there is none.
pub fn hint(found: [Card], stamina: Int) -> Text {
  named = "Your cheapest answer is {listed(found)}, for {cost(found)} stamina"
  match cheapest.verdict(found, stamina) {
    :no_answer => "Your hand has no answer to this. Bow out, and rest."
    :too_tiring => "{named}, but you have {stamina}. Bow out."
    :affordable => "{named}."
  }
}

// What dancing these cards would do, which the dancer has to be able to afford.
pub fn dance_forecast(evening: Evening, draft: [Card]) -> Text {
  drawn = cards_drawn(evening.mover().stamina - cost(draft), evening.mover().hand.size - draft.size)
  "Spend {cost(draft)}, draw {drawn}"
}

pub fn bow_forecast(evening: Evening) -> Text {
  regained = min(rest_after_bowing, full_stamina - evening.mover().stamina)
  "Concede {evening.current.applause()}, regain {regained}"
}

// A dancer who has no name is "you".
pub fn bowing(name: Text?) -> Text { name.map(it => "{it} bows out") else "You bow out" }

pub fn outcome(applause: Int, winner: Text?, loser: Text?) -> Text {
  won = winner.map(it => "{it} wins {applause} applause.") else "You win {applause} applause!"
  "{bowing(loser)}. {won}"
}

// With a `lead`, the sentence begins with that and a comma.
pub fn missed(past: Hindsight, lead: Text?) -> Text {
  (you, your) = lead.map(it => ("{it}, you", "{it}, your")) else ("You", "Your")
  priced = "{listed(past.answer)}, for {cost(past.answer)} stamina"
  match cheapest.verdict(past.answer, past.stamina) {
    :no_answer => "{you} had no answer."
    :too_tiring => "{your} cheapest answer was {priced}, but you had {past.stamina}."
    :affordable => "{you} had an answer: {priced}."
  }
}

// Who an evening is with.
pub fn names(company: Company) -> Text {
  match company {
    :rival(rival) => rival.title
    :friends(friends) => "{friends.first.name} and {friends.second.name}"
  }
}

pub fn giving_up(company: Company) -> Text {
  match company {
    :rival(_) => "Give up your evening with {names(company)}?"
    :friends(_) => "Give up the evening between {names(company)}?"
  }
}

pub fn bad_names(reason: BadNames) -> Text {
  match reason {
    :too_long(:first) => "The first name has more than {longest_name} characters."
    :too_long(:second) => "The second name has more than {longest_name} characters."
    :alike => "Both dancers would have the same name. Capitals don't make a difference."
  }
}
