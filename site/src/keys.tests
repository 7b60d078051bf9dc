// Playing by keyboard.
import random
import test_tabs { BrowserTab, css, wait }
import ./evenings { Played, moves_of }
import ./helpers { card_at, cards_in, first_turn, lay, prompt, saved, stamina, switch_to, words }

with test_tabs

test "an exchange can be played by keys alone" {
  tab = first_turn()
  for key in ["5", "1", "7", "backspace", "2", "1", "enter"] { tab.press(key) }
  expect prompt(tab) == "You dance."
  expect words(tab, ".board .second .node") == "5 1 2 1"
  wait(10s)
  for key in ["h", "enter"] { tab.press(key) }
  wait(10s)
  expect prompt(tab) == "Atuq bows out. You win 18 applause!"
  tab.press("enter")
  expect words(tab, ".now") == "Sunset"
}

test "a key lays only a card that's held, and only while there's room" {
  tab = first_turn()
  for key in ["backspace", "3", "5", "5", "1", "1", "1", "9", "9"] { tab.press(key) }
  expect words(tab, ".board .second .node") == "5 1 1 9"
}

test "a key that's held down lays one card" {
  tab = first_turn()
  tab.key_down("7")
  tab.key_repeat("7")
  expect words(tab, ".board .second .node") == "7"
}

test "H and B do nothing with Shift" {
  tab = first_turn()
  for key in ["shift+h", "shift+b"] { tab.press(key) }
  expect words(tab, ".board .second .node") == "" and saved(tab).moves.size == 1
  tab.press("b")
  expect prompt(tab) == "You bow out. Atuq wins 3 applause."
}

test "keys can't move for the rival" {
  tab = first_turn()
  for key in ["h", "enter", "b", "h", "7"] { tab.press(key) }
  wait(10s)
  expect words(tab, ".board .node") == "8 7 8 7 3"
  tab.press("b")
  expect prompt(tab) == "You bow out. Atuq wins 12 applause."
}

test "keys do nothing behind the rules, or once the evening has been left" {
  (away, back) = each(("How to play", "Got it"), ("Rivals", "Continue with Atuq"))
  tab = first_turn()
  tab.click(away)
  for key in ["5", "b"] { tab.press(key) }
  tab.click(back)
  expect prompt(tab)
    == "Echo the shape with any numbers and add a card, or bow out if you find no answer."
}

// Presses Tab, or Shift+Tab, until the target has the focus.
fn tab_to(tab: BrowserTab, target: Str, key: Str) {
  for _ in 0..20 {
    tab.press(key)
    if tab.is_focused(target) { return }
  }

  panic("{key} never comes to {target}")
}

test "Enter dances the cards that were clicked" {
  tab = first_turn()
  lay(tab, "2157")
  tab.press("enter")
  expect saved(tab).moves[1..] == moves_of("2157") and stamina(tab) == 13
}

test "Enter dances the hint that was clicked" {
  tab = first_turn()
  tab.click("Hint")
  tab.press("enter")
  expect saved(tab).moves[1..] == moves_of("5121") and stamina(tab) == 14
}

test "a button or a card that's reached by Tab is pressed by Enter or Space, and nothing is danced" {
  (target, left) = each(("Clear", ""), (card_at(3), "2 1 7"))
  tab = first_turn()
  lay(tab, "2157")
  tab_to(tab, target, "shift+tab")
  tab.press(each("enter", "space"))
  expect words(tab, ".board .second .node") == left
  expect saved(tab).moves.size == 1 and stamina(tab) == 20
}

test "Enter that's held down to lay a card doesn't go on to dance it" {
  tab = first_turn()
  lay(tab, "215")
  tab_to(tab, card_at(4), "tab")
  tab.key_down("enter")
  tab.key_repeat("enter")
  expect words(tab, ".board .second .node") == "2 1 5 7" and saved(tab).moves.size == 1
}

test "a button that's reached by Tab keeps the focus when it's pressed, if it lays nothing" {
  tab = first_turn()
  tab.click("Hint")
  tab_to(tab, "Sound", "shift+tab")
  for state in ["true", "false"] {
    tab.press("enter")
    expect tab.attribute("Sound", "aria-pressed") == state
  }

  expect saved(tab).moves.size == 1
}

// What a player may do on their turn, short of a move or of leaving the focus somewhere by Tab.
type Gesture =
  | click_card
  | type_card
  | tab_to_card
  | backspace
  | click_hint
  | type_hint
  | tab_to_hint
  | click_prompt
  | click_sound
  | read_rules

fn make(tab: BrowserTab, gesture: Gesture, edit chance: random.Rng) {
  at = chance.below(8)
  key = if chance.below(2) == 0 { "enter" } else { "space" }
  match gesture {
    :click_card => if tab.is_enabled(card_at(at)) { tab.click(card_at(at)) }
    :type_card => tab.press("{cards_in(tab, ".hand b")[at]}")
    :tab_to_card => if tab.is_enabled(card_at(at)) { tab.press_in(card_at(at), key) }
    :backspace => tab.press("backspace")
    :click_hint => if tab.is_enabled("Hint") { tab.click("Hint") }
    :type_hint => tab.press("h")
    :tab_to_hint => if tab.is_enabled("Hint") { tab.press_in("Hint", key) }
    :click_prompt => tab.click(css(".prompt"))
    :click_sound => for _ in 0..2 { tab.click("Sound") }
    :read_rules => {
      tab.click("How to play")
      if chance.below(2) == 0 { tab.click("Got it") } else { tab.press("escape") }
    }
  }
}

test "whatever came before, Enter dances exactly the cards that are laid, once" {
  set_time_limit(120s)
  tab = first_turn()
  answering = saved(tab)
  opening = Played(16, "435 bow").against(:fox)
  last = Gesture.all[each(0..Gesture.all.size)]
  var chance = random.new(Int(last)), dances = 0
  for _ in 0..100 {
    start = if chance.below(2) == 0 { answering } else { opening }
    switch_to(tab, start)
    for _ in 0..3 {
      make(tab, Gesture.all[chance.below(Gesture.all.size)], edit chance)
    }

    make(tab, last, edit chance)
    if tab.is_disabled(css("#dance")) { continue }

    laid = cards_in(tab, ".board .second .node")
    for _ in 0..2 { tab.press("enter") }
    expect saved(tab).moves == start.moves + [:dance(laid)]
    dances += 1
    if dances == 5 { break }
  }

  expect dances == 5
}

test "Enter still dances after a click on a card that there's no room for" {
  set_time_limit(120s)
  tab = first_turn()
  lay(tab, "2157")

  // The pointer is moved by hand, since `click` refuses a disabled button.
  (hand, spare) = (tab.bounding_box(css(".hand")), tab.bounding_box(card_at(7)))
  tab.point_at(css(".hand"), spare.x - hand.x + 20.0, spare.y - hand.y + 20.0)
  tab.pointer_down()
  tab.pointer_up()
  tab.press("enter")
  expect saved(tab).moves[1..] == moves_of("2157")
}
