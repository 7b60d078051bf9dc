import test_tabs { BrowserTab, css, wait }
import ../evenings { Played }
import ../helpers { dance, first_turn, lay, missed, prompt, resume, words }

with test_tabs

fn gauge(tab: BrowserTab, side: Side) -> Text {
  words(tab, ".gauge.{side.name} p > span:not(.backs)")
}

fn stances(tab: BrowserTab) -> Text {
  [Side.second, Side.first]
    .filter_map(side => tab.attribute(css(".dancer.{side.name} svg"), "data-pose"))
    .join(" ")
}

test "the gauges follow what each dancer spends, draws, regains and wins" {
  tab = first_turn()
  expect gauge(tab, :second) == "0 applause 20 stamina draws up to 5 8 cards"
  expect gauge(tab, :first) == "0 applause 17 stamina draws up to 4 8 cards"

  // Atuq replies with 8, 7, 8, 7, 3, which costs 7.
  dance(tab, "5121")
  expect gauge(tab, :second) == "0 applause 14 stamina draws up to 3 7 cards"
  expect gauge(tab, :first) == "0 applause 10 stamina draws up to 3 6 cards"
  expect (tab.count(css(".second .lit")), tab.count(css(".first .lit"))) == (14, 10)
  expect tab.count(css(".first .backs i")) == 6

  tab.click(css("#bow"))
  expect gauge(tab, :second) == "0 applause 20 stamina draws up to 5 8 cards"
  expect gauge(tab, :first) == "12 applause 14 stamina draws up to 3 8 cards"
}

test "a rival who is down to one card after the longest dance rests and draws like any other" {
  tab = resume(Played(10, "999 2223 bow 11 112 5566 77885 779989 3366248"))
  expect gauge(tab, :first) == "0 applause 2 stamina draws up to 1 1 card"
  expect prompt(tab) == "An answer takes 8 cards, and you hold 6. Bow out."
  tab.click(css("#bow"))
  expect prompt(tab) == "You bow out. Atuq wins 27 applause."
  expect missed(tab) == "You had no answer."
  expect gauge(tab, :first) == "27 applause 6 stamina draws up to 2 3 cards"
}

test "the dancers strike each card's pose in turn, and the one who gives way bows" {
  tab = first_turn()
  lay(tab, "5121")
  expect stances(tab) == "Splits Ready"
  tab.click(css("#dance"))
  wait(100ms)
  for name in ["Heel", "Splits", "Squat", "Splits"] {
    expect stances(tab) == "{name} Ready"
    wait(game.beat_length)
  }

  wait(800ms)
  expect stances(tab) == "Ready Spring"
  wait(5s)
  tab.click(css("#bow"))
  expect stances(tab) == "Bow Cheer"
}

test "the stamina that the laid cards would cost is marked on the gauge" {
  tab = first_turn()
  lay(tab, "925")
  expect tab.count(css(".lit.promised")) == 7 + 3
}

test "the pips are grouped in fives, each worth a card" {
  tab = first_turn()
  expect tab.count(css(".second .ends-group")) == 4
  expect tab.count(css(".second .ends-group:nth-child(5n)")) == 4
}
