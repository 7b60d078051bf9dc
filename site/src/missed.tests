// Whoever bows out is told what they missed. Between friends, Sol is first.
import test_tabs { BrowserTab, css, role, wait }
import ./evenings { Played, deal_16, deal_2, moves_of }
import ./helpers {
  Prospect, at_every_turn, dance, first_turn, hand, is_covered_for, is_handless, lay, missed,
  prompt, resume, resume_friends, saved, show, stamina, switch_to, words,
}
import ./model { every_answer, price }

with test_tabs

test "the answer comes with the news, whatever was laid, and stays until I go on" {
  tab = first_turn()
  lay(tab, each("", "7579", "9"))
  expect missed(tab) == ""
  tab.click(css("#bow"))
  for key in ["5", "h", "b", "backspace"] { tab.press(key) }
  wait(1m)
  expect prompt(tab) == "You bow out. Atuq wins 3 applause."
  expect missed(tab) == "You had an answer: 5, 1, 2, 1, for 6 stamina."
  tab.click("Next exchange")
  expect missed(tab) == "" and hand(tab) == "1 1 2 5 7 7 9 9" and stamina(tab) == 20
  expect saved(tab).moves == moves_of("435 bow")
}

test "a screen reader is told it, by the status that gives the news" {
  tab = first_turn()
  expect tab.has_text(role(:status), "Echo the shape")
  tab.press("b")
  expect tab.has_text(role(:status), "You bow out. Atuq wins 3 applause.")
  expect tab.has_text(role(:status), "You had an answer: 5, 1, 2, 1, for 6 stamina.")
  expect tab.is_focused("Next exchange")
}

test "a card that I draw after the bow doesn't count" {
  tab = resume(Played(3, "21 818 3234"))
  expect hand(tab) == "1 2 3 4 4 5 7" and stamina(tab) == 6
  tab.press("b")
  expect missed(tab) == "You had an answer: 2, 1, 3, 4, 4, for 4 stamina."
  expect hand(tab) == "1 2 3 4 4 5 5 7"
}

test "an answer that takes all of my stamina is one that I had" {
  tab = resume(Played(50, "12 182 5643"))
  expect hand(tab) == "1 3 4 6 7 9 9" and stamina(tab) == 7
  tab.press("b")
  expect missed(tab) == "You had an answer: 6, 7, 4, 3, 1, for 7 stamina."
}

test "the stamina that I regain doesn't count" {
  tab = resume(Played(12, "876 7325 76133"))
  expect hand(tab) == "1 4 4 6 6 9 9" and stamina(tab) == 12
  tab.press("b")
  expect missed(tab) == "Your cheapest answer was 9, 6, 1, 4, 4, 6, for 13 stamina, but you had 12."
  expect stamina(tab) == 20
}

test "nothing is added when a rival bows out" {
  tab = resume(deal_16.through("769744"))
  wait(1s)
  expect prompt(tab) == "Atuq bows out. You win 18 applause!" and missed(tab) == ""
  expect not tab.screen().contains("answer")
}

test "my last bow isn't explained again at the rival's next" {
  tab = resume(deal_16.through("99332"))
  tab.press("b")
  expect missed(tab) != ""
  tab.click("Next exchange")
  wait(10s)
  dance(tab, "9866")
  dance(tab, "541133")
  expect prompt(tab) == "Atuq bows out. You win 18 applause!" and missed(tab) == ""
}

test "too few cards are no answer, and nor are cards that I draw afterward" {
  tab = resume(deal_16.through("14456"))
  expect hand(tab) == "2 3"
  tab.press("b")
  expect missed(tab) == "You had no answer."
  tab.click("Next exchange")
  expect prompt(tab) == "Atuq is thinking…" and missed(tab) == ""
  wait(10s)
  expect words(tab, ".board .node") == "9 9 8" and hand(tab) == "1 2 3 6 8" and missed(tab) == ""
  tab.press("b")
  expect missed(tab) == "You had no answer." and hand(tab) == "1 2 3 5 5 6 8 9"
}

test "the evening's last bow is explained before the solo" {
  tab = resume(deal_2.before_last_bow())
  expect hand(tab) == "1 2 3 4 5 6 7 9"
  tab.press("b")
  expect prompt(tab) == "You bow out. Atuq wins 14 applause."
    and missed(tab) == "You had no answer."
  tab.click("The closing solo")
  expect tab.is_visible("Atuq takes the closing solo") and missed(tab) == ""
}

test "it isn't carried into another evening" {
  tab = first_turn()
  tab.press("b")
  expect missed(tab) != ""
  switch_to(tab, deal_16.through("769744").against(:fox))
  wait(1s)
  expect prompt(tab) == "Atuq bows out. You win 18 applause!" and missed(tab) == ""
}

test "a reload drops it, and the evening goes on from the bow" {
  tab = first_turn()
  tab.press("b")
  expect missed(tab) == "You had an answer: 5, 1, 2, 1, for 6 stamina."
  tab.reload()
  tab.click("Continue with Atuq")
  expect missed(tab) == "" and words(tab, ".woven") == "Atuq +3"
  expect prompt(tab) == "You open. Lay one, two or three cards, in any shape."
}

// Bows out, and compares what's said with trying every answer, and with what Hint laid.
fn check_bow(tab: BrowserTab, prospect: Prospect) {
  tab.press("h")
  hinted = tab.texts(css(".board .second .node")).join(", ")
  tab.press("backspace")
  tab.press("b")
  expect missed(tab) == match prospect.least_price() {
    none => "You had no answer."
    some(least) if least > prospect.stamina =>
      "Your cheapest answer was {hinted}, for {least} stamina, but you had {prospect.stamina}."
    some(least) => "You had an answer: {hinted}, for {least} stamina."
  }
}

test "it's true of a bow at every turn of ten evenings" {
  set_time_limit(120s)
  at_every_turn(check_bow)
}

const lunas_miss = "When you bowed out, you had an answer: 5, 1, 2, 1, for 6 stamina."

// Luna has bowed out of answering 4, 3, 5, and it's her turn to open.
fn after_lunas_bow() -> BrowserTab {
  tab = resume_friends(deal_16.through("435"))
  _ = show(tab, "Luna")
  tab.press("b")
  expect prompt(tab) == "Luna bows out. Sol wins 3 applause." and tab.count(css(".missed")) == 0
  tab.click("Next exchange")
  expect is_covered_for(tab, "Luna") and tab.count(css(".missed")) == 0
  tab
}

test "a friend is told as their hand is next shown, until they lay a card" {
  tab = after_lunas_bow()
  expect show(tab, "Luna") == "1 1 2 5 7 7 9 9" and words(tab, "#hint small") == "3 left"
  expect prompt(tab) == "You open. Lay one, two or three cards, in any shape."

  // None of these lays a card.
  for key in ["3", "h", "b", "backspace"] { tab.press(key) }
  wait(1m)
  expect missed(tab) == lunas_miss and tab.has_text(role(:status), lunas_miss)
  if each(true, false) { lay(tab, "7") } else { tab.press("7") }
  expect missed(tab) == ""
  tab.click("Clear")
  expect missed(tab) == ""
}

test "it waits through the other friend's turn, and goes when a hint lays cards" {
  tab = resume_friends(deal_16.through("769744"))
  _ = show(tab, "Sol")
  tab.press("b")
  tab.click("Next exchange")
  _ = show(tab, "Luna")
  expect missed(tab) == ""
  dance(tab, "67")
  expect is_covered_for(tab, "Sol") and missed(tab) == ""
  _ = show(tab, "Sol")
  expect missed(tab) == "When you bowed out, you had no answer."
  tab.press("h")
  expect words(tab, ".board .first .node") == "1 2 2" and missed(tab) == ""
}

test "a hint that lays nothing leaves it, and it goes with the hand at another bow" {
  tab = resume_friends(deal_16.through("14456"))
  _ = show(tab, "Luna")
  tab.press("b")
  tab.click("Next exchange")
  _ = show(tab, "Sol")
  dance(tab, "998")
  _ = show(tab, "Luna")
  tab.press("h")
  expect prompt(tab) == "Your hand has no answer to this. Bow out, and rest."
  expect missed(tab) == "When you bowed out, you had no answer."
  tab.press("b")
  expect prompt(tab) == "Luna bows out. Sol wins 3 applause." and missed(tab) == ""
}

test "covering the turn hides it, and showing the hand brings it back" {
  tab = after_lunas_bow()
  _ = show(tab, "Luna")
  tab.hide()
  tab.show()
  expect is_covered_for(tab, "Luna") and tab.count(css(".missed")) == 0
  _ = show(tab, "Luna")
  expect missed(tab) == lunas_miss
}

test "it's still there after a friend has read How to play" {
  tab = after_lunas_bow()
  _ = show(tab, "Luna")
  expect missed(tab) == lunas_miss
  for label in ["How to play", "Got it"] { tab.click(label) }
  expect missed(tab) == lunas_miss
}

test "a visit to the first screen drops it, even unread" {
  tab = after_lunas_bow()
  for label in ["Rivals", "Continue with Sol and Luna"] { tab.click(label) }
  expect show(tab, "Luna") == "1 1 2 5 7 7 9 9" and missed(tab) == ""
  expect words(tab, "#hint small") == "3 left"
}

test "the evening's last bow is explained with the news, by name, and not in the rematch" {
  (played, name, said) = each(
    (deal_16.before_last_bow(), "Sol", "Sol, you had no answer."),
    (deal_16.through("989"), "Luna", "Luna, you had an answer: 3, 1, 2, 1, for 4 stamina."),
  )
  tab = resume_friends(played)
  _ = show(tab, name)
  tab.press("b")
  expect is_handless(tab) and missed(tab) == said
  for label in ["The closing solo", "Rematch"] { tab.click(label) }
  _ = show(tab, "Luna")
  expect missed(tab) == ""
}

test "a sixth bow that leaves a tie is still a secret" {
  tab = resume_friends(deal_16.through("777"))
  _ = show(tab, "Luna")
  tab.press("b")
  expect missed(tab) == ""
  tab.click("Next exchange")
  _ = show(tab, "Sol")
  expect missed(tab) == ""
  dance(tab, "989")
  _ = show(tab, "Luna")
  expect missed(tab) == "When you bowed out, you had no answer."
}

test "friends who bow out at every chance are each told of their own bows, once" {
  set_time_limit(120s)
  tab = resume_friends(Played(u32(each(0..3))))
  var owed = Map<Text, Text>()
  while saved(tab).replay() is some(evening) and evening.winner() is none {
    name = if evening.current.turn() == :first { "Sol" } else { "Luna" }
    expect missed(tab) == ""
    _ = show(tab, name)
    expect missed(tab) == (owed.swap_remove(name) else "")
    call = evening.current.call() else {
      dance(tab, tab.texts(css(".hand b"))[..2].join(""))
      continue
    }

    best = every_answer(call, evening.mover().hand).min_by(price)
    owed[name] = match best {
      none => "When you bowed out, you had no answer."
      some(cards) =>
        "When you bowed out, you had an answer: {cards.map(card => "{card}").join(", ")}, "
          + "for {price(cards)} stamina."
    }

    tab.press("b")
    expect (missed(tab) == "") == tab.is_visible("Next exchange")
    tab.press("enter")
  }
}
