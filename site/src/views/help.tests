import test_tabs { open_tab }
import ../helpers { first_turn, lay, words }

with test_tabs

test "the rules can be read before an evening begins" {
  tab = open_tab("/")
  tab.click("How to play")
  expect words(tab, "figcaption") == "6, 8, 8, 5, 6 answers 3, 7, 7, 4, and costs 6 stamina."
  tab.press("escape")
  expect words(tab, "figcaption") == ""
}

test "the rules give the numbers that the game is played by" {
  tab = open_tab("/")
  tab.click("How to play")
  rules = words(tab, ".help li")
  expect rules.contains("out of 20 stamina.")
  expect rules.contains("another for every 5 stamina left, up to a hand of 8.")
  expect rules.contains("You regain 8 stamina to their 4,")
  expect rules.contains("after 6 exchanges.")
}

test "reading the rules leaves a half-laid answer as it was" {
  tab = first_turn()
  lay(tab, "51")
  tab.click("How to play")
  tab.click("Got it")
  expect words(tab, ".board .second .node") == "5 1"
}

test "the rules explain playing a friend" {
  tab = open_tab("/")
  tab.click("How to play")
  expect words(tab, ".help .friends").contains("Every turn begins covered")
  expect words(tab, ".help .friends").contains("You each have 3 hints for the evening,")
}

test "the rules say that a bow is explained, and when a friend's is" {
  tab = open_tab("/")
  tab.click("How to play")
  expect words(tab, ".help li").contains("draw. Then you're told whether you had an answer,")
  expect words(tab, ".help .friends").contains("what you missed when you next show your hand,")
}
