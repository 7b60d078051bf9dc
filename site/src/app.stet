import ./art/figure { Figure }
import ./art/poses
import ./art/scenery { Scenery }

view Page() {
  <main>
    <Scenery hour={0} is_cheering={false}/>
    <h1>"Answer and Add a Step"</h1>
    <svg viewBox="0 -310 1900 330" role="img" aria-label="The nine moves">
      for card in 1..=9 {
        <g
          class={if card % 2 == 0 { "rival" } else { "you" }}
          transform="translate({card * 205 - 80} 0)"
        >
          <Figure pose={poses.of_card(card)}/>
        </g>
      }
    </svg>
  </main>
}
