import ./game
import ./views/tray { Tray }
import ./views/welcome { Welcome }
import ./wording

view Page() {
  <div class="page">
    if game.phase is :welcome {
      <Welcome/>
    } else {
      <header>
        <h1>"Answer and Add a Step"</h1>
        <button class="ghost small" on.click={game.leave()}>"Rivals"</button>
      </header>
      <main class="as-{game.rival.name}">
        <p>{wording.listed(game.shown.call() else [])}</p>
        <Tray/>
      </main>
    }
  </div>
}
