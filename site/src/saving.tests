// Nothing that's been played is lost, however the player comes and goes.
import json
import test_tabs { BrowserTab, css, open_tab, wait }
import ./helpers { dance, first_turn, moves_through, resume, saved, take_turn }
import ./rules/record { Record }
import ./rules/rivals { thrifty_move }

with test_tabs

test "a tab that was left behind doesn't undo what's been played in another" {
  behind = first_turn()
  ahead = open_tab("/")
  ahead.click("Continue with Atuq")
  dance(ahead, [5, 1, 2, 1])
  behind.press("b")
  expect saved(ahead).moves == [:dance([4, 3, 5]), :dance([5, 1, 2, 1]), :dance([8, 7, 8, 7, 3])]
}

type Seat = first | second

// `move_unheard` is a move in a third tab, which these two miss, as frozen tabs do.
type Step = play(Seat) | leave(Seat) | reload(Seat) | pause | move_unheard
type Steps = List<Step> where it.size <= 16

fn act(tabs: [BrowserTab], step: Step) {
  match step {
    :play(seat) => take_turn(tabs[Int(seat)])
    :leave(seat) => if tabs[Int(seat)].is_visible("Rivals") { tabs[Int(seat)].click("Rivals") }
    :reload(seat) => tabs[Int(seat)].reload()
    :pause => wait(3s)
    :move_unheard => {
      var record = saved(tabs[0])
      evening = record.replay() else panic("a save always replays")
      if evening.winner() is none { record.moves.push(thrifty_move(evening)) }
      tabs[0].store(:local, "evening", json.encode(record), is_heard: false)
    }
  }
}

test "whatever is done in two tabs, every move that's been saved stays saved" (steps: Steps) {
  set_time_limit(120s)
  moves = moves_through(6, deal: 2)
  begun = moves[..each(1, moves.size - 1)]
  tabs = [resume(begun, deal: 2), resume(begun, deal: 2)]
  for step in steps {
    before = saved(tabs[0])
    act(tabs, step)
    after = saved(tabs[0])
    expect Record { ..after, moves: after.moves[..min(before.moves.size, after.moves.size)] }
      == before
  }
}
