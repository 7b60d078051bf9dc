// A friend's hand is uncovered only on purpose.
import json
import test_tabs { BrowserTab, css, wait }
import ./helpers {
  first_turn, hand, is_covered_for, lay, moves_of, resume_friends, saved, show, words,
}
import ./rules/record { Record }

with test_tabs

test "Enter that's held down after a dance doesn't uncover the next hand" {
  tab = resume_friends()
  for key in ["enter", "4", "3", "5"] { tab.press(key) }
  tab.key_down("enter")
  for _ in 0..20 {
    wait(500ms)
    tab.key_repeat("enter")
  }

  tab.key_up("enter")
  expect is_covered_for(tab, "Luna") and saved(tab).moves == moves_of("435")
  tab.press(each("enter", "space"))
  expect hand(tab) == "1 1 2 5 7 7 9 9"
}

test "a key that's held down from before a turn doesn't uncover it, even as it's let go" {
  set_time_limit(120s)
  key = each("enter", "space")
  tab = resume_friends()

  // This moves the test to Chromium, which decides what a held key presses.
  _ = tab.bounding_box(css("#show"))
  for pressed in ["enter", "4", "enter"] { tab.press(pressed) }
  tab.key_down(key)
  wait(1s)
  for _ in 0..3 { tab.key_repeat(key) }
  tab.key_up(key)
  expect is_covered_for(tab, "Luna")
}

test "a double click on Next exchange leaves the turn covered" {
  set_time_limit(120s)
  tab = resume_friends("435 5121 87873 769744")
  _ = show(tab, "Sol")
  tab.press("b")
  tab.double_click("Next exchange")
  expect is_covered_for(tab, "Luna") and tab.is_focused("Show Luna's hand")
  expect show(tab, "Luna") == "2 6 7 8 9"
}

test "the second half of a double click or a double tap doesn't uncover the hand that it lands on" {
  set_time_limit(120s)
  has_touch = each(true, false)
  tab = resume_friends(first: "Wayra Sisa", second: "Mama Killa", has_touch: has_touch)
  tab.resize(844, 390)
  shown = tab.bounding_box(css("#show"))
  tab.click("Rivals")
  wait(1s)

  // This point is on both buttons.
  way_back = css(".welcome .primary")
  box = tab.bounding_box(way_back)
  (x, y) = (max(shown.x, box.x) + 10.0, max(shown.y, box.y) + 10.0)
  if has_touch {
    for _ in 0..2 {
      tab.finger_down(css(".page"), x, y)
      tab.finger_up()
      wait(100ms)
    }
  } else {
    tab.point_at(way_back, x - box.x, y - box.y)
    tab.double_click(way_back)
  }

  expect is_covered_for(tab, "Wayra Sisa")
  wait(1s)
  if has_touch { tab.tap(css("#show")) } else { tab.click(css("#show")) }
  expect hand(tab) == "1 1 3 3 4 5 7 8"
}

test "a double click on Show doesn't lay the card that takes its place" {
  set_time_limit(120s)
  tab = resume_friends("435 5121 87873 769744 bow")
  tab.double_click("Show Luna's hand")
  expect hand(tab) == "2 6 7 8 9" and words(tab, ".board .node") == ""
  wait(1s)
  lay(tab, [7])
  expect words(tab, ".board .node") == "7"
}

test "Show has the focus after a stray click, or when its turn began behind the rules" {
  tab = resume_friends()
  tab.click(css(".prompt"))
  for key in ["enter", "4", "enter"] { tab.press(key) }
  tab.click("How to play")
  wait(1s)
  tab.press("escape")
  expect is_covered_for(tab, "Luna") and tab.is_focused("Show Luna's hand")
}

test "a friend's turn is covered when the page is put out of sight, but not one against a rival" {
  has_friend = each(true, false)
  tab = if has_friend { resume_friends("435") } else { first_turn() }
  if has_friend { _ = show(tab, "Luna") }
  lay(tab, [5, 1])
  tab.hide()
  tab.show()
  expect is_covered_for(tab, "Luna") == has_friend
  expect words(tab, ".board .you .node") == if has_friend { "" } else { "5 1" }
}

test "a tab that missed a move doesn't show the hand that it was made from" {
  tab = resume_friends()
  ahead = Record { ..saved(tab), moves: moves_of("435") }
  tab.store(:local, "evening", json.encode(ahead), is_heard: false)
  expect show(tab, "Sol") == "" and tab.is_visible("Play has gone on in another tab.")
}
