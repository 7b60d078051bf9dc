// The player's side of the table: what to do next, their hand, and their buttons.
import icons { Icon }
import ../game
import ../keys
import ../rules/advice { advise }
import ../rules/search { can_follow }
import ../rules/sequence { jump, shape }
import ../wording
import ./card { MoveCard }

live prompt = match game.phase {
  :choosing if game.is_hinted => wording.hint(game.draft, game.evening.you.stamina)
  :choosing => wording.advice(game.evening, game.draft)
  :thinking => "{game.rival.title} is thinking…"
  :dancing(_) if game.shown.turn() == :rival => "You dance."
  :dancing(_) => "{game.rival.title} dances."
  :bowed => wording.outcome(game.shown, game.rival.title)
  :welcome | :finale => ""
}

pub view Tray() {
  live is_wrong = game.is_choosing and advise(game.evening, game.draft) is :slip(_) | :too_tired

  // A click on a disabled button is heard only by the focus that it leaves here.
  <section class="tray" aria-label="Your side" tabindex="-1" on.focus={keys.offer_dance()}>
    <p class="prompt" class.wrong={@is_wrong} role="status">{@prompt}</p>
    <div class="aids">
      <button
        disabled={not game.can_hint}
        on.click={
          game.hint()
          keys.offer_dance()
        }
      >
        <Icon name={icons.lightbulb}/>"Hint"
      </button>
      <button disabled={game.picked.is_empty()} on.click={game.clear()}>"Clear"</button>
      <button id="bow" disabled={not game.can_bow} on.click={game.bow_out()}>
        "Bow out "
        if game.can_bow { <small>{wording.bow_forecast(game.evening)}</small> }
      </button>
    </div>
    <Hand/>
    <MainButton/>
  </section>
}

view Hand() {
  live steps = shape(game.evening.current.call() else [])

  <div class="hand" role="group" aria-label="Your hand">
    for at, card in game.evening.you.hand key at {
      is_picked = game.picked.has(at)
      fits = can_follow(game.draft, card, @steps)
      <MoveCard
        card={card}
        class.unfit={not is_picked and not fits}
        aria-pressed={is_picked}
        disabled={not is_picked and not game.can_pick}
        on.click={
          game.toggle(at)
          keys.offer_dance()
        }
      >
        if game.can_pick and fits and not is_picked and game.draft.last() is some(last) {
          <span class="price">"costs {jump(last, card)}"</span>
        }
      </MoveCard>
    }
  </div>
}

view MainButton() {
  if game.phase is :bowed {
    <button class="primary" autofocus on.click={game.go_on()}>
      if game.evening.winner() is none { "Next exchange" } else { "The closing solo" }
    </button>
  } else {
    <button id="dance" class="primary" disabled={not game.can_dance} on.click={game.dance()}>
      "Dance "
      if game.can_dance {
        <small>{wording.dance_forecast(game.evening, game.draft)}</small>
      }
    </button>
  }
}
