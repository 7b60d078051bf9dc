// A friend's hand is uncovered only on purpose.
import test_tabs { css, wait }
import ./evenings { Played, deal_16, moves_of }
import ./helpers {
  first_turn, hand, is_covered_for, is_handless, lay, resume_friends, save_elsewhere, saved, show,
  words,
}
import ./game

with test_tabs

test "Enter that's held down after a dance doesn't uncover the next hand" {
  tab = resume_friends(Played(16))
  for key in ["enter", "4", "3", "5"] { tab.press(key) }
  tab.key_down("enter")
  for _ in 0..20 {
    wait(500ms)
    tab.key_repeat("enter")
  }

  tab.key_up("enter")
  expect is_covered_for(tab, "Luna") and saved(tab).moves == moves_of("435")
  tab.press(each("enter", "space"))
  expect hand(tab) == "1 1 2 5 7 7 9 9"
}

test "a key that's held down from before a turn doesn't uncover it, even as it's let go" {
  set_time_limit(120s)
  key = each("enter", "space")
  tab = resume_friends(Played(16))

  // This moves the test to Chromium, which decides what a held key presses.
  _ = tab.bounding_box(css("#show"))
  for pressed in ["enter", "4", "enter"] { tab.press(pressed) }
  tab.key_down(key)
  wait(1s)
  for _ in 0..3 { tab.key_repeat(key) }
  tab.key_up(key)
  expect is_covered_for(tab, "Luna")
}

test "a double click on Next exchange leaves the turn covered" {
  set_time_limit(120s)
  tab = resume_friends(deal_16.through("769744"))
  _ = show(tab, "Sol")
  tab.press("b")
  tab.double_click("Next exchange")
  expect is_covered_for(tab, "Luna") and tab.is_focused("Show Luna's hand")
  expect show(tab, "Luna") == "2 6 7 8 9"
}

test "the second half of a double click or a double tap doesn't uncover the hand that it lands on" {
  set_time_limit(120s)
  has_touch = each(true, false)
  tab = resume_friends(Played(16), first: "Wayra Sisa", second: "Mama Killa", has_touch: has_touch)
  tab.resize(844, 390)
  shown = tab.bounding_box(css("#show"))
  tab.click("Rivals")
  wait(1s)

  // This point is on both buttons.
  way_back = css(".welcome .primary")
  box = tab.bounding_box(way_back)
  (x, y) = (max(shown.x, box.x) + 10.0, max(shown.y, box.y) + 10.0)
  if has_touch {
    for _ in 0..2 {
      tab.finger_down(css(".page"), x, y)
      tab.finger_up()
      wait(100ms)
    }
  } else {
    tab.point_at(way_back, x - box.x, y - box.y)
    tab.double_click(way_back)
  }

  expect is_covered_for(tab, "Wayra Sisa")
  wait(1s)
  if has_touch { tab.tap(css("#show")) } else { tab.click(css("#show")) }
  expect hand(tab) == "1 1 3 3 4 5 7 8"
}

test "a double click on Show doesn't lay the card that takes its place" {
  set_time_limit(120s)
  tab = resume_friends(deal_16.through("769744 bow"))
  tab.double_click("Show Luna's hand")
  expect hand(tab) == "2 6 7 8 9" and words(tab, ".board .node") == ""
  wait(1s)
  lay(tab, "7")
  expect words(tab, ".board .node") == "7"
}

test "Show has the focus after a stray click, or when its turn began behind the rules" {
  tab = resume_friends(Played(16))
  tab.click(css(".prompt"))
  for key in ["enter", "4", "enter"] { tab.press(key) }
  tab.click("How to play")
  wait(1s)
  tab.press("escape")
  expect is_covered_for(tab, "Luna") and tab.is_focused("Show Luna's hand")
}

test "a friend's turn is covered when the page is put out of sight, but not one against a rival" {
  has_friend = each(true, false)
  tab = if has_friend { resume_friends(deal_16.through("435")) } else { first_turn() }
  if has_friend { _ = show(tab, "Luna") }
  lay(tab, "51")
  tab.hide()
  tab.show()
  expect is_covered_for(tab, "Luna") == has_friend
  expect words(tab, ".board .second .node") == if has_friend { "" } else { "5 1" }
}

test "a tab that missed a move doesn't show the hand that it was made from" {
  tab = resume_friends(Played(16))
  ahead = deal_16.through("435").between("Sol", "Luna")
  save_elsewhere(tab, ahead, is_heard: false)
  expect show(tab, "Sol") == "" and tab.is_visible("Play has gone on in another tab.")
}

// All that's on the screen from each move until the next hand is shown, and those hands.
fn watch(played: Played) -> (List<Text>, List<Text>) {
  tab = resume_friends(Played(played.deal))
  var screens = List<Text>(), hands = List<Text>()
  for move in played.moves.split(' ') {
    screens.push(tab.screen())
    tab.press("enter")
    hands.push(hand(tab))
    if move != "bow" {
      lay(tab, move)
      tab.click(css("#dance"))
    } else {
      for key in ["h", "b"] { tab.press(key) }
    }

    for _ in 0..5 {
      expect is_handless(tab)
      screens.push(tab.screen())
      wait(game.beat_length)
    }

    if move == "bow" { tab.click("Next exchange") }
  }

  tab.close()
  (screens, hands)
}

test "with other cards in both hands, the same moves look the same to whoever is watching" {
  set_time_limit(120s)
  moves = "435 5121 bow 7 bow"
  (screens, hands) = watch(Played(16, moves))
  var compared = 0
  for deal in u32(17)..5000 {
    if Played(deal, moves).between("Sol", "Luna").replay() is none { continue }
    (other_screens, other_hands) = watch(Played(deal, moves))
    expect other_screens == screens and other_hands[0] != hands[0] and other_hands[1] != hands[1]
    compared += 1
    if compared == 3 { break }
  }

  expect compared == 3
}
