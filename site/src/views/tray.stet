// What to do next, a hand, and its buttons. They're the player's against a rival, and between
// friends they're passed to whoever has the turn.
import icons { Icon }
import ../draft
import ../game
import ../hints
import ../keys
import ../missed
import ../rules/advice { advise }
import ../rules/search { can_follow }
import ../rules/sequence { Card, jump, shape }
import ../wording
import ./card { Cloth, MoveCard }

// The dancer who has the turn in the exchange on show, and the one who danced last in it.
live next = game.shown.turn()
live latest = @next.other()

live prompt = match game.phase {
  :covered => "It's {game.label_of(@next)}'s turn. {game.label_of(@latest)}, look away."
  :choosing if hints.status is :withheld =>
    "This browser can't save a hint just now, so none was spent."
  :choosing if hints.status is :given => wording.hint(draft.cards, game.evening.mover().stamina)
  :choosing => wording.advice(game.evening, draft.cards)
  :thinking(rival) => "{rival.title} is thinking…"
  :dancing(_) => game.company.name_of(@latest).map(name => "{name} dances.") else "You dance."
  :bowed => wording.outcome(
    game.shown.applause(),
    game.company.name_of(@latest),
    game.company.name_of(@next),
  )
  :welcome | :finale => ""
}

// On a later turn, what was missed mustn't seem to be about the sequence that's on the board now.
live lead: Text? = if game.is_choosing { "When you bowed out" } else { game.company.name_of(@next) }

live whose = game.company.name_of(game.player).map(name => "{name}'s") else "Your"

pub view Tray() {
  live is_wrong = game.is_choosing and advise(game.evening, draft.cards) is :slip(_) | :too_tired

  // A click on a disabled button is heard only by the focus that it leaves here.
  <section class="tray" aria-label="{@whose} side" tabindex="-1" on.focus={keys.offer_enter()}>
    <div class="news" role="status">
      <p class="prompt" class.wrong={@is_wrong}>{@prompt}</p>
      if missed.on_screen is some(past) { <p class="missed">{wording.missed(past, @lead)}</p> }
    </div>
    <div class="aids">
      <button
        id="hint"
        disabled={not hints.can_give}
        on.click={
          hints.give()
          keys.offer_enter()
        }
      >
        <Icon name={icons.lightbulb}/>
        <span>
          "Hint "
          if game.phase is :covered | :choosing and hints.payer is some(friend) {
            <small>"{friend.hints_left()} left"</small>
          }
        </span>
      </button>
      <button disabled={draft.places.is_empty()} on.click={draft.clear()}>"Clear"</button>
      <button id="bow" disabled={not game.can_bow} on.click={game.bow_out()}>
        "Bow out "
        if game.can_bow { <small>{wording.bow_forecast(game.evening)}</small> }
      </button>
    </div>
    if game.visible_hand is some(cards) { <Hand cards={cards}/> } else { <Cover/> }
    <MainButton/>
  </section>
}

view Cover() {
  <Cloth class="cover {if game.phase is :covered { game.player.name } else { "idle" }}">
    if game.phase is :covered {
      // Stet drops the rest of a double click that drew this button, but a dance's end draws it
      // too.
      <button
        id="show"
        class="primary"
        autofocus
        on.click={if event.click_count <= 1 { game.show_hand() }}
      >
        "Show {@whose} hand"
      </button>
    }
  </Cloth>
}

view Hand(cards: [Card]) {
  live steps = shape(game.evening.current.call() else [])

  <div class="hand" role="group" aria-label="{@whose} hand">
    for at, card in cards key at {
      is_laid = draft.places.has(at)
      fits = can_follow(draft.cards, card, @steps)
      <MoveCard
        card={card}
        side={game.player}
        class.unfit={not is_laid and not fits}
        aria-pressed={is_laid}
        disabled={not is_laid and not draft.can_add}
        on.click={
          draft.toggle(at)
          keys.offer_enter()
        }
      >
        if draft.can_add and fits and not is_laid and draft.cards.last() is some(last) {
          <span class="price">"costs {jump(last, card)}"</span>
        }
      </MoveCard>
    }
  </div>
}

view MainButton() {
  if game.phase is :bowed {
    <button class="primary" autofocus on.click={game.go_on()}>
      if game.evening.winner() is none { "Next exchange" } else { "The closing solo" }
    </button>
  } else {
    <button id="dance" class="primary" disabled={not game.can_dance} on.click={game.dance()}>
      "Dance "
      if game.can_dance {
        <small>{wording.dance_forecast(game.evening, draft.cards)}</small>
      }
    </button>
  }
}
