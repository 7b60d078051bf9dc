import test_tabs { BrowserTab, css, wait }
import ./helpers { card_at, first_turn, lay, number_in, prompt, saved, words }

with test_tabs

test "an exchange can be played by keys alone" {
  tab = first_turn()
  for key in ["5", "1", "7", "backspace", "2", "1", "enter"] { tab.press(key) }
  expect prompt(tab) == "You dance."
  expect words(tab, ".board .you .node") == "5 1 2 1"
  wait(10s)
  for key in ["h", "enter"] { tab.press(key) }
  wait(10s)
  expect prompt(tab) == "Atuq bows out. You win 18 applause!"
  tab.press("enter")
  expect words(tab, ".now") == "Sunset"
}

test "a key lays only a card that's held, and only while there's room" {
  tab = first_turn()
  for key in ["backspace", "3", "5", "5", "1", "1", "1", "9", "9"] { tab.press(key) }
  expect words(tab, ".board .you .node") == "5 1 1 9"
}

test "a key that's held down lays one card" {
  tab = first_turn()
  tab.key_down("7")
  tab.key_repeat("7")
  expect words(tab, ".board .you .node") == "7"
}

test "keys can't move for the rival" {
  tab = first_turn()
  for key in ["h", "enter", "b", "h", "7"] { tab.press(key) }
  wait(10s)
  expect words(tab, ".board .node") == "8 7 8 7 3"
  tab.press("b")
  expect prompt(tab) == "You bow out. Atuq wins 12 applause."
}

test "keys do nothing behind the rules, or once the evening has been left" {
  (away, back) = each(("How to play", "Got it"), ("Rivals", "Continue with Atuq"))
  tab = first_turn()
  tab.click(away)
  for key in ["5", "b"] { tab.press(key) }
  tab.click(back)
  expect prompt(tab) == "Echo the shape with any numbers, then add one more card."
}

fn stamina(tab: BrowserTab) -> Int { number_in(tab, ".gauge.you .strength b") }

// Presses Tab, or Shift+Tab, until the target has the focus.
fn tab_to(tab: BrowserTab, target: Str, key: Str) {
  for _ in 0..20 {
    tab.press(key)
    if tab.is_focused(target) { return }
  }

  panic("{key} never comes to {target}")
}

test "Enter dances the cards that were clicked" {
  tab = first_turn()
  lay(tab, [2, 1, 5, 7])
  tab.press("enter")
  expect saved(tab).moves[1..] == [:dance([2, 1, 5, 7])] and stamina(tab) == 13
}

test "Enter dances the hint that was clicked" {
  tab = first_turn()
  tab.click("Hint")
  tab.press("enter")
  expect saved(tab).moves[1..] == [:dance([5, 1, 2, 1])] and stamina(tab) == 14
}

test "a button or a card that's reached by Tab is pressed by Enter or Space, and nothing is danced" {
  (target, left) = each(("Clear", ""), (card_at(3), "2 1 7"))
  tab = first_turn()
  lay(tab, [2, 1, 5, 7])
  tab_to(tab, target, "shift+tab")
  tab.press(each("enter", "space"))
  expect words(tab, ".board .you .node") == left
  expect saved(tab).moves.size == 1 and stamina(tab) == 20
}
