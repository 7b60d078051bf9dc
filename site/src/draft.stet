// The cards that have been laid this turn, and not yet danced.
import ./game
import ./hints
import ./missed
import ./music
import ./rules/cheapest { cards_at }
import ./rules/exchange { longest_opening }
import ./rules/sequence { Card }

live hand = game.evening.dancer(game.player).hand

// Where the laid cards are in the hand, in the order that they were laid, and the cards themselves.
pub var places: List<Int> = []
pub live cards: List<Card> = cards_at(@hand, @places)

// No card is laid twice, and none is left laid once the turn is over or covered.
tested claim @places.all(at => @places.count(other => other == at) == 1)
tested claim @places.is_empty() or game.phase is :choosing

live longest = game.evening.current.call().map(call => call.size + 1) else longest_opening
pub live can_add = game.is_choosing and @places.size < @longest

// Lays the card at this position in the hand, or takes it back if it's already laid.
pub fn toggle(at: Int) {
  hints.dismiss()
  if @places.has(at) {
    @places.retain(other => other != at)
  } else if @can_add {
    missed.dismiss()
    @places.push(at)
    music.pluck(@hand[at])
  }
}

// Lays a card with this number, if there's one left in the hand and room for it.
pub fn lay(card: Card) {
  if not @can_add { return }
  for at in 0..@hand.size {
    if @hand[at] == card and not @places.has(at) { return toggle(at) }
  }
}

// Lays the cards at these positions, in place of whatever was laid.
pub fn lay_instead(take chosen: List<Int>) {
  @places = chosen
  if not @places.is_empty() { missed.dismiss() }
  for card in @cards { music.pluck(card) }
}

pub fn clear() {
  hints.dismiss()
  @places = []
}
