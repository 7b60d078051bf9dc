// Steps that the page tests share.
import json
import test_tabs { BrowserTab, css, open_blank_tab, wait }
import ./evenings { Played, cards_of, careless_turns, deal_16, deal_2 }
import ./model { every_answer, price }
import ./rules/record { Record }
import ./rules/rivals { Rival }
import ./rules/sequence { Card }

// Opens an evening with a rival. It's muted, because sound needs a real browser, which is slower.
pub fn resume(played: Played, rival: Rival = :fox, has_touch: Bool = false) -> BrowserTab {
  tab = open_with(played.against(rival), has_touch)
  tab.click("Continue with {rival.title}")
  tab
}

// The same for two friends.
pub fn resume_friends(
  played: Played,
  first: Str = "Sol",
  second: Str = "Luna",
  has_touch: Bool = false,
) -> BrowserTab {
  tab = open_with(played.between(first, second), has_touch)
  tab.click("Continue with {first} and {second}")
  tab
}

fn open_with(record: Record, has_touch: Bool) -> BrowserTab {
  tab = open_blank_tab()
  if has_touch { tab.add_touch_screen() }
  tab.visit("/")
  save_elsewhere(tab, record)
  tab.store(:local, "muted", "true")
  tab
}

// Fills in the names from the first screen, and asks to start.
pub fn give_names(tab: BrowserTab, first: Str, second: Str) {
  if not tab.is_visible("Start") { tab.click(css(".challenge", showing: "Play a friend")) }
  tab.type("First dancer", first)
  tab.type("Second dancer", second)
  tab.click("Start")
}

// Uncovers this friend's hand, and returns its cards.
pub fn show(tab: BrowserTab, name: Str) -> Text {
  tab.click("Show {name}'s hand")
  hand(tab)
}

// Whether no card of a hand is in the page, even a hidden one, and nothing can be played.
pub fn is_handless(tab: BrowserTab) -> Bool {
  tab.count(css("body:has(.hand, button.move, .promised.lit, .aids :enabled, #dance:enabled)")) == 0
}

pub fn is_covered_for(tab: BrowserTab, name: Str) -> Bool {
  is_handless(tab) and words(tab, "#show") == "Show {name}'s hand"
}

// The player holds 1 1 2 5 7 7 9 9, and has to answer 4, 3, 5: a fall and then a rise.
pub fn first_turn(has_touch: Bool = false) -> BrowserTab {
  resume(deal_16.through("435"), has_touch: has_touch)
}

// The player wins with 7 6 9 7 4 4, then 5 4 1 1 3 3, and 9 8 9 7 7 6 in the tiebreak.
pub fn win(rival: Rival = :fox, has_touch: Bool = false) -> BrowserTab {
  tab = resume(deal_16.before_last_bow(), rival: rival, has_touch: has_touch)
  wait(1s)
  expect prompt(tab) == "{rival.title} bows out. You win 18 applause!"
  tab.click("The closing solo")
  tab
}

// A tab in which Atuq has won, and is beginning the solo.
pub fn lose(has_touch: Bool = false) -> BrowserTab {
  tab = resume(deal_2.before_last_bow(), has_touch: has_touch)
  tab.click(css("#bow"))
  tab.click("The closing solo")
  tab
}

// Has the friend whose turn it is bow out of the last exchange, and goes on to the solo.
pub fn concede(tab: BrowserTab) {
  tab.click(css("#show"))
  tab.press("b")
  tab.click("The closing solo")
}

// Leaves the evening in this tab for another one with Atuq.
pub fn switch_to(tab: BrowserTab, record: Record) {
  tab.click("Rivals")
  save_elsewhere(tab, record)
  tab.click("Continue with Atuq")
}

// What a turn offers the player, by trying every answer with what the page shows.
pub data Prospect { stamina: Int, answers: List<List<Card>> }

// How the cheapest answer compares with the stamina. `last_breath` takes all of it.
type Reach = no_answer | too_tiring | last_breath | affordable

pub fn Prospect.least_price(self) -> Int? { @answers.map(price).min() }

fn Prospect.reach(self) -> Reach {
  least = @least_price() else return :no_answer
  if least > @stamina {
    :too_tiring
  } else if least == @stamina {
    :last_breath
  } else {
    :affordable
  }
}

// Makes a check at each turn of ten evenings on which the player has to answer. Those turns have to
// include every kind.
pub fn at_every_turn(check: fn(BrowserTab, Prospect)) {
  tab = first_turn()
  var seen = Set<Reach>()
  for deal in 0..10 {
    for record in careless_turns(u32(deal)) {
      switch_to(tab, record)
      answers = every_answer(cards_in(tab, ".board .first .node"), cards_in(tab, ".hand b"))
      prospect = Prospect { stamina: stamina(tab), answers }
      check(tab, prospect)
      seen.add(prospect.reach())
    }
  }

  expect seen.size == Reach.all.size
}

// Clicks the first card of each number that isn't laid yet.
pub fn lay(tab: BrowserTab, cards: Str) {
  for card in cards_of(cards) {
    for at, number in hand(tab).split(' ').list() {
      if number == "{card}" and tab.attribute(card_at(at), "aria-pressed") != "true" {
        tab.click(card_at(at))
        break
      }
    }
  }
}

pub fn dance(tab: BrowserTab, cards: Str) {
  lay(tab, cards)
  dance_what_is_laid(tab)
}

// Presses Dance, and waits for the dance and any rival's reply to play out.
pub fn dance_what_is_laid(tab: BrowserTab) {
  tab.click(css("#dance"))
  wait(10s)
}

// Does whatever takes the evening on from this screen, if anything does, without waiting.
pub fn press_on(tab: BrowserTab) {
  for label in ["Continue with", "closing solo"] {
    way_back = css(".welcome button", showing: label)
    if tab.count(way_back) > 0 { return tab.click(way_back) }
  }

  if tab.count(css(".tray")) == 0 { return }
  if tab.count(css("#dance")) == 0 { return tab.click(css(".tray .primary")) }
  if tab.is_enabled("Hint") { tab.click("Hint") }
  if prompt(tab).starts_with("You open") { tab.click(card_at(0)) }
  if tab.is_enabled(css("#dance")) { return tab.click(css("#dance")) }
  if tab.is_enabled(css("#bow")) { tab.click(css("#bow")) }
}

pub fn card_at(at: Int) -> Text { css(".hand button:nth-child({at + 1})") }

// The texts of all that matches, with spaces between.
pub fn words(tab: BrowserTab, selector: Str) -> Text { tab.texts(css(selector)).join(" ") }

pub fn hand(tab: BrowserTab) -> Text { words(tab, ".hand b") }

pub fn prompt(tab: BrowserTab) -> Text { words(tab, ".prompt") }

pub fn missed(tab: BrowserTab) -> Text { words(tab, ".missed") }

// The player's stamina, as their gauge shows it.
pub fn stamina(tab: BrowserTab) -> Int {
  words(tab, ".gauge.second .strength b").to_int() else panic("the gauge doesn't show one number")
}

pub fn cards_in(tab: BrowserTab, selector: Str) -> List<Card> {
  tab.texts(css(selector))
    .map(text => Card.of(text.to_int() else 0) else panic("{text} isn't a card"))
}

pub fn saved(tab: BrowserTab) -> Record {
  json.decode<Record>(tab.stored(:local, "evening") else panic("nothing has been saved"))
}

// Saves the record as another tab would. A tab that's frozen doesn't hear of it.
pub fn save_elsewhere(tab: BrowserTab, record: Record, is_heard: Bool = true) {
  tab.store(:local, "evening", json.encode(record), is_heard: is_heard)
}
