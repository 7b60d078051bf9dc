// After a bow against a rival, the player is told what they missed.
import test_tabs { BrowserTab, css, role, wait }
import ./helpers {
  cards_in, careless_turns, dance, first_turn, first_wins, hand, lay, missed, moves_of, number_in,
  prompt, resume, saved, switch_to, words,
}
import ./model { every_answer, price }
import ./rules/record { Record }
import ./rules/sequence { Card }

with test_tabs

fn stamina(tab: BrowserTab) -> Int { number_in(tab, ".gauge.you .strength b") }

test "the answer comes with the news, whatever was laid, and stays until I go on" {
  tab = first_turn()
  laid: List<Card> = each([], [7, 5, 7, 9], [9])
  lay(tab, laid)
  expect missed(tab) == ""
  tab.click(css("#bow"))
  for key in ["5", "h", "b", "backspace"] { tab.press(key) }
  wait(1m)
  expect prompt(tab) == "You bow out. Atuq wins 3 applause."
  expect missed(tab) == "You had an answer: 5, 1, 2, 1, for 6 stamina."
  tab.click("Next exchange")
  expect missed(tab) == "" and hand(tab) == "1 1 2 5 7 7 9 9" and stamina(tab) == 20
  expect saved(tab).moves == moves_of("435 bow")
}

test "a screen reader is told it, by the status that gives the news" {
  tab = first_turn()
  expect tab.has_text(role(:status), "Echo the shape")
  tab.press("b")
  expect tab.has_text(role(:status), "You bow out. Atuq wins 3 applause.")
  expect tab.has_text(role(:status), "You had an answer: 5, 1, 2, 1, for 6 stamina.")
  expect tab.is_focused("Next exchange")
}

test "a card that I draw after the bow doesn't count" {
  tab = resume(moves_of("21 818 3234"), deal: 3)
  expect hand(tab) == "1 2 3 4 4 5 7" and stamina(tab) == 6
  tab.press("b")
  expect missed(tab) == "You had an answer: 2, 1, 3, 4, 4, for 4 stamina."
  expect hand(tab) == "1 2 3 4 4 5 5 7"
}

test "an answer that takes all of my stamina is one that I had" {
  tab = resume(moves_of("12 182 5643"), deal: 50)
  expect hand(tab) == "1 3 4 6 7 9 9" and stamina(tab) == 7
  tab.press("b")
  expect missed(tab) == "You had an answer: 6, 7, 4, 3, 1, for 7 stamina."
}

test "the stamina that I regain doesn't count" {
  tab = resume(moves_of("876 7325 76133"), deal: 12)
  expect hand(tab) == "1 4 4 6 6 9 9" and stamina(tab) == 12
  tab.press("b")
  expect missed(tab) == "Your cheapest answer was 9, 6, 1, 4, 4, 6, for 13 stamina, but you had 12."
  expect stamina(tab) == 20
}

test "nothing is added when a rival bows out" {
  tab = resume(moves_of("435 5121 87873 769744"))
  wait(1s)
  expect prompt(tab) == "Atuq bows out. You win 18 applause!" and missed(tab) == ""
  expect not tab.screen().contains("answer")
}

test "my last bow isn't explained again at the rival's next" {
  tab = resume(
    moves_of("435 5121 87873 769744 bow 67 122 4889 14456 bow 998 bow 55 665 3322 99332")
  )
  tab.press("b")
  expect missed(tab) != ""
  tab.click("Next exchange")
  wait(10s)
  dance(tab, [9, 8, 6, 6])
  dance(tab, [5, 4, 1, 1, 3, 3])
  expect prompt(tab) == "Atuq bows out. You win 18 applause!" and missed(tab) == ""
}

test "too few cards are no answer, and nor are cards that I draw afterward" {
  tab = resume(moves_of("435 5121 87873 769744 bow 67 122 4889 14456"))
  expect hand(tab) == "2 3"
  tab.press("b")
  expect missed(tab) == "You had no answer."
  tab.click("Next exchange")
  expect prompt(tab) == "Atuq is thinking…" and missed(tab) == ""
  wait(10s)
  expect words(tab, ".board .node") == "9 9 8" and hand(tab) == "1 2 3 6 8" and missed(tab) == ""
  tab.press("b")
  expect missed(tab) == "You had no answer." and hand(tab) == "1 2 3 5 5 6 8 9"
}

test "the evening's last bow is explained before the solo" {
  tab = resume(moves_of(first_wins), deal: 2)
  expect hand(tab) == "1 2 3 4 5 6 7 9"
  tab.press("b")
  expect prompt(tab) == "You bow out. Atuq wins 14 applause."
    and missed(tab) == "You had no answer."
  tab.click("The closing solo")
  expect tab.is_visible("Atuq takes the closing solo") and missed(tab) == ""
}

test "it isn't carried into another evening" {
  tab = first_turn()
  tab.press("b")
  expect missed(tab) != ""
  switch_to(tab, Record { rival: :fox, deal: 16, moves: moves_of("435 5121 87873 769744") })
  wait(1s)
  expect prompt(tab) == "Atuq bows out. You win 18 applause!" and missed(tab) == ""
}

// Bows out, and compares what's said with trying every answer that the page showed, and with what
// Hint laid. Returns which kind of turn it was.
fn check_bow(tab: BrowserTab) -> Text {
  had = stamina(tab)
  valid = every_answer(cards_in(tab, ".board .rival .node"), cards_in(tab, ".hand b"))
  tab.press("h")
  hinted = tab.texts(css(".board .you .node")).join(", ")
  tab.press("backspace")
  tab.press("b")
  least = valid.map(price).min() else {
    expect missed(tab) == "You had no answer."
    return "none"
  }

  if least > had {
    expect missed(tab)
      == "Your cheapest answer was {hinted}, for {least} stamina, but you had {had}."
    return "too tiring"
  }

  expect missed(tab) == "You had an answer: {hinted}, for {least} stamina."
  if least == had { "last breath" } else { "affordable" }
}

test "it's true of a bow at every turn of ten evenings" {
  set_time_limit(120s)
  var seen = List<Text>()
  tab = first_turn()
  for deal in 0..10 {
    for record in careless_turns(u32(deal)) {
      switch_to(tab, record)
      seen.push(check_bow(tab))
    }
  }

  for kind in ["none", "too tiring", "last breath", "affordable"] { expect seen.has(kind) }
}
