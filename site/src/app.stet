import icons { Icon }
import widgets/dialog
import ./game
import ./keys
import ./music
import ./views/finale { Finale }
import ./views/help { Help }
import ./views/sash { Sash }
import ./views/stage { Stage }
import ./views/tray { Tray }
import ./views/welcome { Welcome }

var is_help_open = false

// Which colors the first dancer wears.
live costume: Literal = match game.company {
  :rival(rival) => rival.name
  :friends(_) => "friends"
}

fn close_help() {
  @is_help_open = false

  // A turn may have begun behind the rules, where its button couldn't take the focus.
  if game.phase is :covered { keys.offer_enter() }
}

view Page() {
  <div class="page" on.keydown={keys.press(event)} on.mouseup={keys.offer_enter()}>
    if game.phase is :welcome {
      <Welcome on.help={@is_help_open = true}/>
    } else {
      <TopBar/>
      <main class="as-{@costume}" class.duel={game.phase is not :finale}>
        if game.phase is :finale and game.evening.winner() is some(winner) {
          <Finale winner={winner}/>
        } else {
          <Stage/>
          <Sash/>
          <Tray/>
        }
      </main>
    }
    if @is_help_open { <Help on.close={close_help()}/> }
    <dialog.ConfirmDialog/>
  </div>
}

view TopBar() {
  <header>
    <h1>"Answer and Add a Step"</h1>
    <button
      class="ghost small icon"
      aria-label="Sound"
      aria-pressed={music.is_on}
      on.click={music.toggle()}
    >
      <Icon name={if music.is_on { icons.volume_2 } else { icons.volume_x }}/>
    </button>
    <button class="ghost small" aria-label="How to play" on.click={@is_help_open = true}>
      <Icon name={icons.book_open}/>
      <span class="wide-only">"How to play"</span>
    </button>
    <button class="ghost small" on.click={game.leave()}><Icon name={icons.users}/>"Rivals"</button>
  </header>
}
