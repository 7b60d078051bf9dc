import test_tabs { css }
import ../evenings { deal_16 }
import ../helpers { dance, first_turn, resume, words }

with test_tabs

test "an exchange is woven in with its winner, its applause and its last shape" {
  tab = first_turn()
  expect words(tab, ".sash li") == "Afternoon Sunset Dusk Moonrise Starlight Midnight"
  dance(tab, "5121")
  tab.click(css("#bow"))
  tab.click("Next exchange")
  expect words(tab, ".woven") == "Atuq +12"
  expect words(tab, ".now") == "Sunset"

  // This is 8, 7, 8, 7, 3.
  expect tab.attribute(css(".woven polyline"), "points") == "15,3 25,5 35,3 45,5 55,13"
}

test "a tie adds a panel" {
  tab = resume(deal_16.through("777 bow"))
  expect words(tab, ".applause b") == "36 36"
  expect words(tab, ".woven.second") == "You +18 You +18"
  expect words(tab, ".woven.first") == "Atuq +14 Atuq +3 Atuq +14 Atuq +5"
  expect tab.count(css(".scenery.hour-6")) == 1
  expect words(tab, ".now") == "Cockcrow"
  expect words(tab, ".board h2") == "Cockcrow · the tiebreak"
}
