import ./game
import ./views/stage { Stage }
import ./views/tray { Tray }
import ./views/welcome { Welcome }

view Page() {
  <div class="page">
    if game.phase is :welcome {
      <Welcome/>
    } else {
      <header>
        <h1>"Answer and Add a Step"</h1>
        <button class="ghost small" on.click={game.leave()}>"Rivals"</button>
      </header>
      <main class="as-{game.rival.name}">
        <Stage/>
        <Tray/>
      </main>
    }
  </div>
}
