import ../art/figure { Portrait }
import ../art/poses
import ../rules/sequence { Card }

// A move card, with `children` as a tag on its top edge.
pub view MoveCard(card: Card, children: view(), ...button) {
  live pose = poses.of_card(card)

  <button class="plain move you" aria-label="{card}, {@pose.name}" ...>
    <Portrait class="picture" pose={@pose}/>
    <span class="caption"><b>{card}</b><span class="name">{@pose.name}</span></span>
    children()
  </button>
}
