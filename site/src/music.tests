import test_tabs { wait }
import ./helpers { dance, first_turn, words }

with test_tabs

test "a real browser takes a dance's notes without complaint" {
  tab = first_turn()
  tab.click("Sound")
  dance(tab, "5121")
  expect words(tab, ".board .node") == "8 7 8 7 3"
  expect tab.browser_messages().is_empty()
}

test "sound that's turned off in the middle of a dance is let go of, whichever tab does it" {
  tab = first_turn()
  tab.click("Sound")
  for key in ["h", "enter"] { tab.press(key) }
  wait(500ms)
  if each(true, false) { tab.click("Sound") } else { tab.store(:local, "muted", "true") }

  // The claim in music.stet is checked at every beat.
  wait(10s)
  expect tab.attribute("Sound", "aria-pressed") == "false"
  expect words(tab, ".board .node") == "8 7 8 7 3"
}

test "sound stays off after a reload" {
  tab = first_turn()
  tab.click("Sound")
  expect tab.attribute("Sound", "aria-pressed") == "true"
  tab.click("Sound")
  tab.reload()
  tab.click("Continue with Atuq")
  expect tab.attribute("Sound", "aria-pressed") == "false"
}
