import test_tabs { wait }
import ./helpers { first_turn, prompt, words }

with test_tabs

test "an exchange can be played by keys alone" {
  tab = first_turn()
  for key in ["5", "1", "7", "backspace", "2", "1", "enter"] { tab.press(key) }
  expect prompt(tab) == "You dance."
  expect words(tab, ".board .you .node") == "5 1 2 1"
  wait(10s)
  for key in ["h", "enter"] { tab.press(key) }
  wait(10s)
  expect prompt(tab) == "Atuq bows out. You win 18 applause!"
  tab.press("enter")
  expect words(tab, ".now") == "Sunset"
}

test "a key lays only a card that's held, and only while there's room" {
  tab = first_turn()
  for key in ["backspace", "3", "5", "5", "1", "1", "1", "9", "9"] { tab.press(key) }
  expect words(tab, ".board .you .node") == "5 1 1 9"
}

test "a key that's held down lays one card" {
  tab = first_turn()
  tab.key_down("7")
  tab.key_repeat("7")
  expect words(tab, ".board .you .node") == "7"
}

test "keys can't move for the rival" {
  tab = first_turn()
  for key in ["h", "enter", "b", "h", "7"] { tab.press(key) }
  wait(10s)
  expect words(tab, ".board .node") == "8 7 8 7 3"
  tab.press("b")
  expect prompt(tab) == "You bow out. Atuq wins 12 applause."
}

test "keys do nothing behind the rules, or once the evening has been left" {
  (away, back) = each(("How to play", "Got it"), ("Rivals", "Continue with Atuq"))
  tab = first_turn()
  tab.click(away)
  for key in ["5", "b"] { tab.press(key) }
  tab.click(back)
  expect prompt(tab) == "Echo the shape with any numbers, then add one more card."
}
