import ../art/figure { Portrait }
import ../art/poses
import ../rules/exchange { Side }
import ../rules/sequence { Card }

// A move card, with `children` as a tag on its top edge.
pub view MoveCard(card: Card, side: Side, children: view(), ...button) {
  live pose = poses.of_card(card)

  <button class="plain move {side.name}" aria-label="{card}, {@pose.name}" ...>
    <Portrait class="picture" pose={@pose}/>
    <span class="caption"><b>{card}</b><span class="name">{@pose.name}</span></span>
    children()
  </button>
}

// A cloth in a hand's place. An unseen blank card makes it as tall as one, so that nothing moves
// under the pointer when a hand comes or goes.
pub view Cloth(children: view(), ...div) {
  <div class="cloth" ...>
    <span class="move" aria-hidden="true">
      <span class="picture"></span>
      <span class="caption"><b>"\u{a0}"</b></span>
    </span>
    children()
  </div>
}
