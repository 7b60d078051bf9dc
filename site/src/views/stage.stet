// The square, with a dancer on each side of the board.
import ../art/figure { Portrait }
import ../art/poses { Pose }
import ../art/scenery { Scenery }
import ../draft
import ../game
import ../rules/exchange { Side }
import ./board { Board }
import ./gauge { Gauge }

const left_to_right: List<Side> = [:second, :first]

fn pose_of(side: Side) -> Pose {
  has_turn = game.shown.turn() == side
  match game.phase {
    :bowed => if has_turn { poses.bowing } else { poses.cheering }
    :dancing(beat) if not has_turn and game.shown.call() is some(cards) =>
      poses.of_card(cards[beat])
    // A dancer tries out each card as it's laid.
    :choosing if has_turn and draft.cards.last() is some(card) => poses.of_card(card)
    else => poses.ready
  }
}

pub view Stage() {
  <div class="stage">
    <div class="backdrop">
      <Scenery hour={game.exchange_index} is_cheering={game.phase is :bowed}/>
    </div>
    for side in left_to_right {
      <Gauge side={side}/>
      <div
        class="dancer {side.name}"
        class.dancing={game.beat is not none and game.shown.turn() != side}
      >
        <Portrait class="picture" pose={pose_of(side)}/>
      </div>
    }
    <Board/>
  </div>
}
