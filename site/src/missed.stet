// When somebody who has bowed out is told what they missed.
import ./draft
import ./game
import ./rules/hindsight { Hindsight }

// What the last person to bow out missed, until they've been told it and have gone on. One is
// enough for two friends, since the other can't bow out before this one has had a turn.
var remembered: Hindsight? = none

// What a friend missed gives away cards that they still hold, so it waits until their hand is
// shown, unless the evening is over.
pub live on_screen: Hindsight? = match game.phase {
  :bowed if not game.company.hides_hands() or game.evening.winner() is not none => @remembered
  :choosing if @remembered?.side == game.player => @remembered
  else => none
}

// It never shows while a hand that's still in play is covered, or once a card has been laid.
tested claim if @on_screen is not none {
  (game.visible_hand is not none or game.evening.winner() is not none) and draft.places.is_empty()
}

// This comes just before the bow, which rests the dancer and deals them cards.
pub fn remember() { @remembered = Hindsight(game.evening) }

// What hasn't been told yet is kept.
pub fn dismiss() {
  if @on_screen is not none { forget() }
}

pub fn forget() { @remembered = none }
