// The end of the evening, when the winner has the square alone.
import ../art/contour { Contour, column_width, lane_height }
import ../art/figure { Portrait }
import ../art/fireworks { Fireworks }
import ../art/poses
import ../art/scenery { Scenery }
import ../game
import ../rules/exchange { Side }
import ../solo
import ../wording
import ./card { MoveCard }
import ./sash { Sash }

live pose = if solo.is_dancing and solo.trail.last() is some(card) {
  poses.of_card(card)
} else {
  poses.cheering
}

pub view Finale(winner: Side) {
  <div class="finale {winner.name}" class.with-cards={game.is_played(winner)}>
    <Scenery hour={game.exchange_index} is_cheering={true}/>
    <Fireworks/>
    <div class="soloist" class.dancing={solo.is_dancing}>
      <Portrait class="picture" pose={@pose}/>
    </div>
    <Verdict winner={winner}/>
  </div>
  <Sash/>
  if game.is_played(winner) {
    <p class="prompt">
      if game.company.name_of(winner) is some(name) {
        "{name}, dance any move you like: it costs nothing now."
      } else {
        "The square is yours. Dance any move you like: it costs nothing now."
      }
    </p>
    <div class="hand" role="group" aria-label="Every move">
      for card in 1..=9 {
        <MoveCard card={card} side={winner} on.click={solo.improvise(card)}/>
      }
    </div>
  } else {
    <p class="prompt">"{game.label_of(winner)} dances each sequence that you left unanswered."</p>
  }
}

view Verdict(winner: Side) {
  live width = max(solo.trail.size, 1) * column_width

  <section class="verdict" aria-label="The result" tabindex="-1" autofocus>
    <h2 class.friend={game.company is :friends(_)}>
      match game.company.name_of(winner) {
        none => "The closing solo is yours"
        some(name) if not game.is_played(winner) => "{name} takes the closing solo"
        some(name) => "{name} wins the solo"
      }
    </h2>
    <p>"{game.evening.applause(winner)} applause to {game.evening.applause(winner.other())}"</p>
    <svg
      viewBox="0 -6 {@width} {lane_height + 12}"
      role="img"
      aria-label="The solo: {wording.listed(solo.trail)}"
    >
      <Contour
        cards={solo.trail}
        beat={if solo.is_dancing { solo.trail.size - 1 } else { none }}
        is_free={true}
      />
    </svg>
    <div class="row">
      <button class="primary" on.click={game.rematch()}>"Rematch"</button>
      <button on.click={solo.encore()}>"Encore"</button>
      <button on.click={game.leave()}>"Another rival"</button>
    </div>
  </section>
}
