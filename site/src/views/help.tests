import test_tabs { open_tab }
import ../helpers { first_turn, lay, words }

with test_tabs

test "the rules can be read before an evening begins" {
  tab = open_tab("/")
  tab.click("How to play")
  expect words(tab, "figcaption") == "6, 8, 8, 5, 6 answers 3, 7, 7, 4, and costs 6 stamina."
  tab.press("escape")
  expect words(tab, "figcaption") == ""
}

test "reading the rules leaves a half-laid answer as it was" {
  tab = first_turn()
  lay(tab, [5, 1])
  tab.click("How to play")
  tab.click("Got it")
  expect words(tab, ".board .you .node") == "5 1"
}
