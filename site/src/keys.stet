// Playing by keyboard. A card's number lays it.
import widgets/shortcuts { Command, Listener }
import ./draft
import ./game
import ./hints
import ./rules/sequence { Card }
import ./solo

pub type Request = lay(Card) | take_back | hint | bow_out

pub const named_commands: List<Command<Request>> = [
  Command { id: :take_back, label: "Take back a card", keys: "backspace" },
  Command { id: :hint, label: "Lay the cheapest answer", keys: "h" },
  Command { id: :bow_out, label: "Bow out", keys: "b" },
]

const commands = named_commands + List.filled_by(9, i => card_command(i + 1))

fn card_command(card: Card) -> Command<Request> {
  Command { id: :lay(card), label: "Lay a {card}", keys: "{card}" }
}

var listener = Listener()

pub fn press(event: KeyEvent) {
  // An Enter that has just laid a card mustn't dance it too, by being held down.
  if event.key == "Enter" and event.repeat and game.can_dance { event.prevent_default() }

  // A Space that's still down from an earlier press would uncover a friend's hand as it's let go.
  if event.key == " " and event.repeat and game.phase is :covered { event.prevent_default() }

  request = @listener.press(event, commands) else return

  // A key that's held down mustn't lay a second card, or bow out of the next exchange too.
  if event.repeat { return }
  match request {
    :lay(card) => if game.phase is :finale { solo.improvise(card) } else { draft.lay(card) }
    :take_back => if draft.places.last() is some(at) { draft.toggle(at) }
    :hint => hints.give()
    :bow_out => game.bow_out()
  }

  offer_enter()
}

// Enter isn't a shortcut, since it has to go on pressing a button that's been reached by Tab. So
// Dance takes the focus after any change to the laid cards, and back from wherever a click left it.
// The button that uncovers a hand takes it back in the same way.
pub fn offer_enter() {
  if game.can_dance { Window.focus("dance") }
  if game.phase is :covered { Window.focus("show") }
}
