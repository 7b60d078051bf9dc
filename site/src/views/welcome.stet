// The first screen, where a rival is chosen.
import ../art/figure { Figure }
import ../art/poses
import ../art/scenery { Scenery }
import ../game
import ../rules/rivals { Rival }
import ../rules/sequence { Card }
import ../wording

table favorite_move(rival: Rival) -> Card {
  :hummingbird => 6
  :fox         => 4
  :condor      => 7
}

pub view Welcome(on.help) {
  <main class="welcome">
    <Scenery hour={2} is_cheering={false}/>
    <hgroup>
      <p class="kicker">"A card duel after the scissor dance of the Andes"</p>
      <h1>"Answer and Add a Step"</h1>
      <p>"Echo the rises and falls of your rival's cards, then go one card further."</p>
    </hgroup>
    if game.is_overtaken {
      <p class="notice" role="status">"Play has gone on in another tab."</p>
    }
    if game.waiting is some(waiting) {
      <button class="primary" on.click={game.resume()}>
        "Continue with {wording.company(waiting)}"
      </button>
    } else if game.has_saved_solo {
      <button on.click={game.resume()}>"See the closing solo"</button>
    }
    <h2>"Choose your rival"</h2>
    <div class="rivals">
      for rival in Rival.all { <Challenge rival={rival}/> }
    </div>
    <button on.click={on.help()}>"How to play"</button>
  </main>
}

view Challenge(rival: Rival) {
  <button class="plain challenge rival as-{rival.name}" on.click={game.challenge(rival)}>
    <svg viewBox="-130 -240 260 255" aria-hidden="true">
      <Figure pose={poses.of_card(favorite_move(rival))}/>
    </svg>
    <span class="kicker">
      {rival.level}
      if game.beaten.value.has(rival) { " · beaten ★" }
    </span>
    <strong>"{rival.title}, {rival.animal}"</strong>
    <span class="manner">{rival.manner}</span>
  </button>
}
