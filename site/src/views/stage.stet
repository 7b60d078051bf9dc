// The square, with a dancer on each side of the board.
import ../art/scenery { Scenery }
import ../game
import ./board { Board }

pub view Stage() {
  <div class="stage">
    <div class="backdrop">
      <Scenery hour={game.exchange_index} is_cheering={game.phase is :bowed}/>
    </div>
    <Board/>
  </div>
}
