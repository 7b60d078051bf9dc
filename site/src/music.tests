import test_tabs { browser_only }
import ./helpers { dance, first_turn, words }

with test_tabs

test "a real browser takes a dance's notes without complaint" {
  browser_only()
  tab = first_turn()
  dance(tab, [5, 1, 2, 1])
  expect words(tab, ".board .node") == "8 7 8 7 3"
  expect tab.browser_messages().is_empty()
}

test "sound stays off after a reload" {
  tab = first_turn()
  expect tab.attribute("Sound", "aria-pressed") == "true"
  tab.click("Sound")
  tab.reload()
  tab.click("Continue with Atuq")
  expect tab.attribute("Sound", "aria-pressed") == "false"
}
