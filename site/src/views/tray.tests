import test_tabs { css, wait }
import ../evenings { Played, deal_16, longest_answer }
import ../helpers {
  card_at, dance, dance_what_is_laid, first_turn, hand, lay, prompt, resume, switch_to, words,
}

with test_tabs

test "the player is talked through an answer" {
  tab = first_turn()
  lay(tab, "5")
  expect prompt(tab) == "The next card has to fall below 5."
  expect words(tab, ".price") == "costs 4 costs 4 costs 3"
  expect words(tab, ".unfit b") == "7 7 9 9"
  lay(tab, "1")
  expect prompt(tab) == "The next card has to rise above 1."
  expect words(tab, ".price") == "costs 1 costs 6 costs 6 costs 8 costs 8"
  lay(tab, "2")
  expect prompt(tab) == "Now add a step of your own: any card."
  expect tab.is_disabled(css("#dance"))
  lay(tab, "1")
  expect words(tab, "#dance small") == "Spend 6, draw 3"
  expect tab.is_disabled(card_at(7))
  tab.double_click(css("#dance"))
  expect prompt(tab) == "You dance."
  expect hand(tab) == "4 4 6 7 7 9 9"
  expect tab.is_disabled(card_at(0)) and tab.is_disabled(css("#bow"))
  wait(3s)
  expect prompt(tab) == "Atuq dances."
}

test "before the first card, the prompt offers a bow in the same words with or without an answer" {
  tab = first_turn()
  with_answer = prompt(tab)
  switch_to(tab, Played(18, "23 568 4577").against(:fox))
  expect hand(tab) == "1 1 2 3 6 7 8 9" and prompt(tab) == with_answer
  expect prompt(tab)
    == "Echo the shape with any numbers and add a card, or bow out if you find no answer."
  tab.click("Hint")
  expect prompt(tab) == "Your hand has no answer to this. Bow out, and rest."
}

test "a card that breaks the shape is named, and can be taken back" {
  tab = first_turn()
  lay(tab, "5112")
  expect words(tab, ".prompt.wrong") == "Card 3 breaks the shape. It has to rise above 1."
  expect tab.is_disabled(css("#dance"))
  tab.click(card_at(1))
  expect prompt(tab) == "Now add a step of your own: any card."
  tab.click("Clear")
  expect tab.count(css(".hand [aria-pressed=false]")) == 8
}

test "a valid answer that's too tiring can't be danced" {
  tab = first_turn()
  lay(tab, "9191")
  expect prompt(tab) == "That costs 24 stamina, and you have 20."
  expect tab.is_disabled(css("#dance"))
}

test "spending everything draws one card, which leaves too few to answer with" {
  tab = first_turn()
  lay(tab, "9171")
  expect words(tab, "#dance small") == "Spend 20, draw 1"
  dance_what_is_laid(tab)
  expect prompt(tab) == "An answer takes 6 cards, and you hold 5. Bow out."
  expect words(tab, "#bow small") == "Concede 12, regain 8"
}

test "bowing out keeps the cards that were laid, and then the player opens" {
  tab = first_turn()
  lay(tab, "51")
  expect words(tab, "#bow small") == "Concede 3, regain 0"
  tab.double_click(css("#bow"))
  wait(10s)
  expect prompt(tab) == "You bow out. Atuq wins 3 applause."
  tab.click("Next exchange")
  expect hand(tab) == "1 1 2 5 7 7 9 9"
  expect prompt(tab) == "You open. Lay one, two or three cards, in any shape."
  expect tab.is_disabled(css("#bow")) and tab.is_disabled(css("#dance"))
  lay(tab, "7")
  expect words(tab, "#dance small") == "Spend 0, draw 1"
  lay(tab, "99")
  expect tab.is_disabled(card_at(0))
}

test "a dead end is pointed out, though the card that's been laid would fit" {
  tab = resume(Played(16, "33"))
  lay(tab, "7")
  expect prompt(tab) == "The next card has to repeat the 7."
  tab.click("Clear")
  lay(tab, "5")
  expect prompt(tab) == "The next card has to repeat the 5, and none of yours does. Take one back."
}

test "a short hand draws as many cards as the button said" {
  tab = resume(deal_16.through("769744 bow"))
  expect tab.count(css(".hand button")) == 5
  lay(tab, "7")
  expect words(tab, "#dance small") == "Spend 0, draw 2"
  dance_what_is_laid(tab)
  expect tab.count(css(".hand button")) == 6
}

test "the player isn't told to add a step that they can't afford" {
  tab = resume(longest_answer)
  lay(tab, "977169")
  expect prompt(tab) == "You can't afford to add a step, with 0 stamina left. Take one back."
}

test "overspending is shown as a mistake at once, before the answer is complete" {
  // The player has 14 stamina and 4 4 6 7 7 9 9, and has to answer 8, 7, 8, 7, 3.
  tab = first_turn()
  dance(tab, "5121")
  lay(tab, "949")
  expect prompt(tab) == "The next card has to fall below 9, and cost 4 or less."
  expect words(tab, ".prompt.wrong") == ""
  lay(tab, "4")
  expect words(tab, ".prompt.wrong") == "That costs 15 stamina, and you have 14."
}
