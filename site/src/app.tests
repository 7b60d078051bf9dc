import test_tabs { BrowserTab, css, open_tab, wait }
import ./evenings { Played, deal_16, moves_of }
import ./helpers { card_at, cards_in, dance, first_turn, hand, lay, prompt, resume, saved, words }
import ./model { every_answer }
import ./rules/rivals { Rival }
import ./rules/sequence { Card }

with test_tabs

test "the chosen rival opens, and then it's the player's turn" {
  set_time_limit(120s)
  name = each("Q'inti", "Atuq", "Kuntur")
  tab = open_tab("/")
  tab.click(css(".challenge", showing: name))
  expect prompt(tab) == "{name} is thinking…"
  wait(3s)
  expect prompt(tab)
    == "Echo the shape with any numbers and add a card, or bow out if you find no answer."
  expect tab.count(css(".hand button")) == 8
}

test "it's the chosen rival who answers, and their move is saved at once" {
  (rival, reply) = each((Rival.hummingbird, "32878"), (Rival.fox, "87873"), (Rival.condor, "bow"))
  tab = resume(deal_16.through("5121"), rival: rival)
  wait(1s)
  expect saved(tab).rival == rival and saved(tab).moves[2..] == moves_of(reply)
}

// Kuntur answers with some of the cards that it holds, and passes the turn back.
fn expect_an_answer(tab: BrowserTab, held: [Card]) {
  call = cards_in(tab, ".board .you .node")
  wait(10s)
  expect every_answer(call, held).has(cards_in(tab, ".board .rival .node"))
  expect tab.is_enabled(css("#bow"))
}

test "Kuntur dances on in the last exchange, however far behind it is" {
  moves = "77 888 bow 33 998 7755 bow 12 122 4556 56699 bow 11 bow 21 432 4313 76499 976886 bow 11"
  tab = resume(Played(81, moves), rival: :condor)
  expect words(tab, ".applause b") == "30 20" and words(tab, ".rival .strength b") == "11"
  expect_an_answer(tab, [2, 3, 3, 4, 4, 5])
}

test "Kuntur dances on in a level tiebreak" {
  moves = "23 899 3445 bow 11 778 3345 66898 667877 bow 11 222 bow 44 bow "
    + "23 355 2554 56611 599776 bow 77 bow 543 9878"
  tab = resume(Played(85, moves), rival: :condor)
  expect words(tab, ".applause b") == "29 29" and words(tab, ".rival .strength b") == "18"
  expect_an_answer(tab, [1, 1, 2, 3, 4, 6, 9, 9])
}

test "Kuntur still bows out with an answer in hand, to save strength or to win the evening" {
  early = resume(Played(7, "21 655"), rival: :condor)
  expect saved(early).replay() is some(evening) and evening.refusal(:dance([7, 5, 5, 3])) is none
  wait(1s)
  expect prompt(early) == "Kuntur bows out. You win 5 applause!"
  early.close()

  moves = "12 344 2334 25578 bow 11 665 3322 bow 43 654 8767 98677 854999 bow 66 bow "
    + "21 311 8775 bow 99"
  last = resume(Played(3, moves), rival: :condor)
  expect saved(last).replay() is some(ending) and ending.refusal(:dance([2, 2, 1])) is none
  wait(1s)
  last.click("The closing solo")
  expect words(last, ".verdict h2, .verdict p") == "Kuntur takes the closing solo 29 applause to 27"
}

test "Kuntur is free to bow out of the sixth exchange, if that only ties the evening" {
  moves = "77 665 9988 99778 bow 11 333 bow 55 223 6698 33544 bow 88 111 bow "
    + "54 211 4224 76699 655778 bow 12"
  tab = resume(Played(155, moves), rival: :condor)
  expect words(tab, ".applause b") == "28 30" and words(tab, ".now") == "Midnight"
  expect saved(tab).replay() is some(evening) and evening.refusal(:dance([1, 2, 2])) is none
  wait(1s)
  expect prompt(tab) == "Kuntur bows out. You win 2 applause!"
  tab.click("Next exchange")
  expect words(tab, ".board h2") == "Cockcrow · the tiebreak"
}

test "each new evening has a new deal, and replaces the saved one at once" {
  tab = first_turn()
  tab.click("Rivals")
  tab.click(css(".as-condor"))
  tab.click("Start a new one")
  first = saved(tab)
  expect first.rival == :condor and first.moves.is_empty()
  tab.click("Rivals")
  tab.click(css(".as-condor"))
  expect saved(tab).deal != first.deal
}

test "an evening goes on after a reload in the middle of a dance" {
  tab = first_turn()
  lay(tab, "5121")
  tab.click(css("#dance"))
  tab.reload()
  tab.click("Continue with Atuq")
  expect prompt(tab) == "Atuq is thinking…"
  expect hand(tab) == "4 4 6 7 7 9 9"
}

test "the rival doesn't move in an evening that's been left" {
  tab = first_turn()
  lay(tab, "5121")
  tab.click(css("#dance"))
  wait(2s)
  expect prompt(tab) == "Atuq is thinking…"
  before = tab.stored(:local, "evening")
  tab.click("Rivals")
  wait(10s)
  expect tab.is_visible("Choose your rival")
  expect tab.stored(:local, "evening") == before
}

test "an unfinished evening is given up only after a question" {
  tab = first_turn()
  dance(tab, "5121")
  lay(tab, "9")
  tab.click("Rivals")
  tab.click(css(".as-condor"))
  tab.click("Keep it")
  expect tab.is_visible("Continue with Atuq")
  tab.click(css(".as-condor"))
  tab.click("Start a new one")
  expect prompt(tab) == "Kuntur is thinking…"
  expect tab.count(css(".hand [aria-pressed=false]")) == 8
}

test "a damaged or cheating save isn't offered" {
  tab = open_tab("/")
  tab.store(:local, "evening", `{"rival":"fox","deal":16,"moves":[{"dance":[8]}]}`)
  expect tab.is_visible("Continue with Atuq")
  tab.store(:local, "evening", each(`{"rival":"fox","deal":16,"moves":[{"dance":[9]}]}`, `{"ri`))

  // An open page keeps the last save that it could read.
  tab.reload()
  expect not tab.is_visible("Continue with Atuq")
}

test "two tabs that play at once keep to the evening that was saved first" {
  first = first_turn()
  second = first_turn()
  lay(first, "5121")
  expect not first.is_visible("Play has gone on in another tab.")
  second.click(css("#bow"))
  expect first.is_visible("Play has gone on in another tab.")
  first.click("Continue with Atuq")
  expect (hand(first), hand(second)) == ("1 1 2 5 7 7 9 9", "1 1 2 5 7 7 9 9")
  dance(first, "7")
  second.reload()
  second.click("Continue with Atuq")
  expect hand(second) == hand(first) and saved(second).moves[1..3] == moves_of("bow 7")
}

test "the game fits a phone, a tablet and a small laptop without scrolling" {
  set_time_limit(120s)
  (width, height) = each((390, 720), (820, 1100), (1024, 768), (1366, 650))
  tab = first_turn()
  tab.resize(width, height)
  tab.click("Hint")
  expect not tab.overflows_horizontally(css("html"))
  expect tab.bounding_box(css(".board")).width >= 390.0
  button = tab.bounding_box(css("#dance"))
  expect button.y + button.height <= F64(height)
}

test "nothing breaks under random clicks" {
  set_time_limit(120s)
  first_turn().run_random_steps(80)
}

test "a whole evening can be played by taking every hint" {
  set_time_limit(120s)
  tab = first_turn()
  for _ in 0..60 {
    if tab.is_visible("Rematch") { break }
    tab.press("h")
    tab.press(if prompt(tab).contains("Bow out") { "b" } else { "enter" })
    if prompt(tab).starts_with("You open") {
      tab.click(card_at(0))
      tab.click(css("#dance"))
    }

    wait(10s)
  }

  expect tab.is_visible("Rematch")
  panels = tab.texts(css(".woven"))
  (yours, theirs) = (woven_total(panels, "You +"), woven_total(panels, "Atuq +"))
  expect tab.is_visible("{max(yours, theirs)} applause to {min(yours, theirs)}")
  expect tab.is_visible("The closing solo is yours") == (yours > theirs)
}

fn woven_total(panels: [Text], prefix: Str) -> Int {
  panels.filter_map(panel => panel.strip_prefix(prefix)?.to_int()).sum()
}
