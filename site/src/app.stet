import ./game
import ./views/finale { Finale }
import ./views/sash { Sash }
import ./views/stage { Stage }
import ./views/tray { Tray }
import ./views/welcome { Welcome }

view Page() {
  <div class="page">
    if game.phase is :welcome {
      <Welcome/>
    } else {
      <header>
        <h1>"Answer and Add a Step"</h1>
        <button class="ghost small" on.click={game.leave()}>"Rivals"</button>
      </header>
      <main class="as-{game.rival.name}">
        if game.phase is :finale and game.evening.winner() is some(winner) {
          <Finale winner={winner}/>
        } else {
          <Stage/>
          <Sash/>
          <Tray/>
        }
      </main>
    }
  </div>
}
