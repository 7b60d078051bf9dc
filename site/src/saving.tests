// Nothing that's been played is lost, however the player comes and goes.
import test_tabs { open_tab }
import ./helpers { dance, first_turn, saved }

with test_tabs

test "a tab that was left behind doesn't undo what's been played in another" {
  behind = first_turn()
  ahead = open_tab("/")
  ahead.click("Continue with Atuq")
  dance(ahead, [5, 1, 2, 1])
  behind.press("b")
  expect saved(ahead).moves == [:dance([4, 3, 5]), :dance([5, 1, 2, 1]), :dance([8, 7, 8, 7, 3])]
}
