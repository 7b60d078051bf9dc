import ../draft
import ../game
import ../rules/dancer { draw_allowance, full_stamina, stamina_per_card }
import ../rules/exchange { Side }
import ../rules/sequence { cost }

// A dancer's applause, stamina and cards. Each full group of pips is one more card to draw.
pub view Gauge(side: Side) {
  live name = game.label_of(side)
  live stamina = game.evening.dancer(side).stamina
  live promised = if side == game.player { cost(draft.cards) } else { 0 }
  live held = game.evening.dancer(side).hand.size

  <section class="gauge {side.name}" aria-label={@name}>
    <p>
      <strong>{@name}</strong> <span class="applause">
        <b>{game.evening.applause(side)}</b>" applause"
      </span>
    </p>
    <div class="pips" aria-hidden="true">
      for pip in 1..=full_stamina {
        <i
          class.lit={pip <= @stamina}
          class.promised={pip > @stamina - @promised}
          class.ends-group={pip % stamina_per_card == 0}
        ></i>
      }
    </div>
    <p class="strength">
      <span><b>{@stamina}</b>" stamina"</span>
      <span>"draws up to {draw_allowance(@stamina)}"</span>
    </p>
    <p class="held">
      <span>{@held.with_noun("card", "cards")}</span>
      <span class="backs" aria-hidden="true">
        for back in 0..@held { <i></i> }
      </span>
    </p>
  </section>
}
