import test_tabs { css, wait }
import ../helpers { lose, prompt, saved, win, words }

with test_tabs

test "the winner's solo is made of the sequences that went unanswered" {
  tab = win()
  expect tab.is_visible("The closing solo is yours") and tab.is_visible("54 applause to 36")
  wait(3s)
  expect words(tab, ".node") == "7 6 9 7 4 4 5 4"
  wait(10s)
  expect words(tab, ".node") == "3 3 9 8 9 7 7 6"
  expect tab.count(css(".finale.second .hour-6")) == 1 and tab.count(css(".jump")) == 0
  tab.click("Encore")
  expect words(tab, ".node") == "7"
}

test "a player who has won can interrupt the solo with any moves" {
  tab = win()
  for name in ["1, Splits", "9, Leap", "9, Leap"] { tab.click(name) }
  expect tab.attribute(css(".soloist svg"), "data-pose") == "Leap"
  wait(10s)
  expect words(tab, ".node") == "7 1 9 9"
}

test "the solo shows the last eight cards that are typed, and Encore has none of them" {
  tab = win()
  expect prompt(tab) == "The square is yours. Dance any move you like: it costs nothing now."
  for card in 1..=9 { tab.press("{card}") }
  expect words(tab, ".node") == "2 3 4 5 6 7 8 9"
  tab.click("Encore")
  expect words(tab, ".node") == "7"
  wait(10s)
  expect words(tab, ".node") == "3 3 9 8 9 7 7 6"
}

test "a rival who wins dances the solo alone" {
  tab = lose()
  expect tab.is_visible("Atuq takes the closing solo") and tab.is_visible("47 applause to 18")
  expect prompt(tab) == "Atuq dances each sequence that you left unanswered."
  expect tab.count(css(".finale.first .hour-5")) == 1
  expect tab.count(css(".hand button")) == 0
  tab.press("5")
  wait(3s)
  expect words(tab, ".node") == "8 8 9 7 9 1 1 4"
}

test "a rematch in the middle of the solo starts from nothing" {
  tab = lose()
  tab.click("Rematch")
  expect prompt(tab) == "Atuq is thinking…"
  expect words(tab, ".gauge b") == "0 20 0 20"
  expect tab.count(css(".woven")) == 0
}

test "a win is remembered, a loss isn't, and neither can be continued" {
  has_won = each(true, false)
  tab = if has_won { win() } else { lose() }
  tab.reload()
  expect words(tab, ".challenge:not(.as-friends) .kicker")
    == if has_won { "Gentle Steady · beaten ★ Fierce" } else { "Gentle Steady Fierce" }
  expect not tab.is_visible("Continue with Atuq")
}

test "a win marks the rival who was beaten, beside those beaten before" {
  win(rival: :hummingbird).close()
  tab = win(rival: :condor)
  tab.click("Another rival")
  expect words(tab, ".challenge:not(.as-friends) .kicker")
    == "Gentle · beaten ★ Steady Fierce · beaten ★"
}

test "a rematch is with the same rival, and a new deal" {
  tab = win(rival: :condor)
  tab.click("Rematch")
  expect prompt(tab) == "Kuntur is thinking…"
  expect saved(tab).company == :rival(:condor) and saved(tab).deal != 16
}
