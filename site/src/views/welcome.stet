// The first screen, where a rival or a friend is chosen.
import ../art/figure { Figure }
import ../art/poses
import ../art/scenery { Scenery }
import ../game
import ../rules/rivals { Rival }
import ../rules/sequence { Card }
import ../saving
import ../wording
import ./names { Names }

table favorite_move(rival: Rival) -> Card {
  :hummingbird => 6
  :fox         => 4
  :condor      => 7
}

pub view Welcome(on.help) {
  var is_naming = false

  <main class="welcome">
    <Scenery hour={2} is_cheering={false}/>
    <hgroup>
      <p class="kicker">"A card duel after the scissor dance of the Andes"</p>
      <h1>"Answer and Add a Step"</h1>
      <p>"Echo the rises and falls of your rival's cards, then go one card further."</p>
    </hgroup>
    if saving.is_overtaken {
      <p class="notice" role="status">"Play has gone on in another tab."</p>
    }
    if saving.waiting is some(company) {
      <button class="primary" on.click={game.resume()}>
        "Continue with {wording.names(company)}"
      </button>
    } else if saving.has_solo {
      <button on.click={game.resume()}>"See the closing solo"</button>
    }
    <h2>"Choose your rival"</h2>
    <div class="rivals">
      for rival in Rival.all { <Challenge rival={rival}/> }
      <Invitation on.click={@is_naming = true}/>
    </div>
    <button on.click={on.help()}>"How to play"</button>
  </main>
  if @is_naming { <Names on.close={@is_naming = false}/> }
}

view Challenge(rival: Rival) {
  <button class="plain challenge first as-{rival.name}" on.click={game.begin(:rival(rival))}>
    <svg viewBox="-130 -240 260 255" aria-hidden="true">
      <Figure pose={poses.of_card(favorite_move(rival))}/>
    </svg>
    <span class="kicker">
      {rival.level}
      if saving.is_beaten(rival) { " · beaten ★" }
    </span>
    <strong>"{rival.title}, {rival.animal}"</strong>
    <span class="manner">{rival.manner}</span>
  </button>
}

view Invitation(...button) {
  <button class="plain challenge first as-friends" ...>
    <svg viewBox="-165 -240 330 255" aria-hidden="true">
      <g class="second" transform="translate(-78 0)"><Figure pose={poses.of_card(6)}/></g>
      <g transform="translate(78 0) scale(-1 1)"><Figure pose={poses.of_card(5)}/></g>
    </svg>
    <span class="kicker">"Two dancers"</span>
    <strong>"Play a friend"</strong>
    <span class="manner">"Pass one screen between you, and keep your cards hidden."</span>
  </button>
}
