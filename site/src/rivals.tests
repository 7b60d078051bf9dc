// Playing each rival on the page. How they choose is tested in rules/rivals.tests.
import test_tabs { BrowserTab, css, open_tab, wait }
import ./evenings { Played, deal_16, moves_of }
import ./helpers { cards_in, first_turn, lay, prompt, resume, saved, words }
import ./model { every_answer }
import ./rules/rivals { Rival }
import ./rules/sequence { Card }

with test_tabs

test "the chosen rival opens, and then it's the player's turn" {
  set_time_limit(120s)
  name = each("Q'inti", "Atuq", "Kuntur")
  tab = open_tab("/")
  tab.click(css(".challenge", showing: name))
  expect prompt(tab) == "{name} is thinking…"
  wait(3s)
  expect prompt(tab)
    == "Echo the shape with any numbers and add a card, or bow out if you find no answer."
  expect tab.count(css(".hand button")) == 8
}

test "it's the chosen rival who answers, and their move is saved at once" {
  (rival, reply) = each((Rival.hummingbird, "32878"), (Rival.fox, "87873"), (Rival.condor, "bow"))
  tab = resume(deal_16.through("5121"), rival: rival)
  wait(1s)
  expect saved(tab).company == :rival(rival) and saved(tab).moves[2..] == moves_of(reply)
}

test "the rival doesn't move in an evening that's been left" {
  tab = first_turn()
  lay(tab, "5121")
  tab.click(css("#dance"))
  wait(2s)
  expect prompt(tab) == "Atuq is thinking…"
  before = tab.stored(:local, "evening")
  tab.click("Rivals")
  wait(10s)
  expect tab.is_visible("Choose your rival")
  expect tab.stored(:local, "evening") == before
}

// Kuntur answers with some of the cards that it holds, and passes the turn back.
fn expect_an_answer(tab: BrowserTab, held: [Card]) {
  call = cards_in(tab, ".board .second .node")
  wait(10s)
  expect every_answer(call, held).has(cards_in(tab, ".board .first .node"))
  expect tab.is_enabled(css("#bow"))
}

test "Kuntur dances on in the last exchange, however far behind it is" {
  moves = "77 888 bow 33 998 7755 bow 12 122 4556 56699 bow 11 bow 21 432 4313 76499 976886 bow 11"
  tab = resume(Played(81, moves), rival: :condor)
  expect words(tab, ".applause b") == "30 20" and words(tab, ".first .strength b") == "11"
  expect_an_answer(tab, [2, 3, 3, 4, 4, 5])
}

test "Kuntur dances on in a level tiebreak" {
  moves = "23 899 3445 bow 11 778 3345 66898 667877 bow 11 222 bow 44 bow "
    + "23 355 2554 56611 599776 bow 77 bow 543 9878"
  tab = resume(Played(85, moves), rival: :condor)
  expect words(tab, ".applause b") == "29 29" and words(tab, ".first .strength b") == "18"
  expect_an_answer(tab, [1, 1, 2, 3, 4, 6, 9, 9])
}

test "Kuntur still bows out with an answer in hand, to save strength or to win the evening" {
  early = resume(Played(7, "21 655"), rival: :condor)
  expect saved(early).replay() is some(evening) and evening.refusal(:dance([7, 5, 5, 3])) is none
  wait(1s)
  expect prompt(early) == "Kuntur bows out. You win 5 applause!"
  early.close()

  moves = "12 344 2334 25578 bow 11 665 3322 bow 43 654 8767 98677 854999 bow 66 bow "
    + "21 311 8775 bow 99"
  last = resume(Played(3, moves), rival: :condor)
  expect saved(last).replay() is some(ending) and ending.refusal(:dance([2, 2, 1])) is none
  wait(1s)
  last.click("The closing solo")
  expect words(last, ".verdict h2, .verdict p") == "Kuntur takes the closing solo 29 applause to 27"
}

test "Kuntur is free to bow out of the sixth exchange, if that only ties the evening" {
  moves = "77 665 9988 99778 bow 11 333 bow 55 223 6698 33544 bow 88 111 bow "
    + "54 211 4224 76699 655778 bow 12"
  tab = resume(Played(155, moves), rival: :condor)
  expect words(tab, ".applause b") == "28 30" and words(tab, ".now") == "Midnight"
  expect saved(tab).replay() is some(evening) and evening.refusal(:dance([1, 2, 2])) is none
  wait(1s)
  expect prompt(tab) == "Kuntur bows out. You win 2 applause!"
  tab.click("Next exchange")
  expect words(tab, ".board h2") == "Cockcrow · the tiebreak"
}
