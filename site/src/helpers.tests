// Steps that the page tests share.
import json
import random
import test_tabs { BrowserTab, css, open_blank_tab, wait }
import ./evenings { Played, cards_of, deal_16, deal_2 }
import ./model { every_answer, price }
import ./rules/record { Record, dealt }
import ./rules/rivals { Rival, thrifty_move }
import ./rules/sequence { Card }

// Opens an evening with a rival. It's muted, because sound needs a real browser, which is slower.
pub fn resume(played: Played, rival: Rival = :fox, has_touch: Bool = false) -> BrowserTab {
  tab = open_with(played.against(rival), has_touch)
  tab.click("Continue with {rival.title}")
  tab
}

// The same for two friends.
pub fn resume_friends(
  played: Played,
  first: Str = "Sol",
  second: Str = "Luna",
  has_touch: Bool = false,
) -> BrowserTab {
  tab = open_with(played.between(first, second), has_touch)
  tab.click("Continue with {first} and {second}")
  tab
}

fn open_with(record: Record, has_touch: Bool) -> BrowserTab {
  tab = open_blank_tab()
  if has_touch { tab.add_touch_screen() }
  tab.visit("/")
  tab.store(:local, "evening", json.encode(record))
  tab.store(:local, "muted", "true")
  tab
}

// Fills in the names from the first screen, and asks to start.
pub fn give_names(tab: BrowserTab, first: Str, second: Str) {
  if not tab.is_visible("Start") { tab.click(css(".challenge", showing: "Play a friend")) }
  tab.type("First dancer", first)
  tab.type("Second dancer", second)
  tab.click("Start")
}

// Uncovers this friend's hand, and returns its cards.
pub fn show(tab: BrowserTab, name: Str) -> Text {
  tab.click("Show {name}'s hand")
  hand(tab)
}

// Whether no card of a hand is in the page, even a hidden one, and nothing can be played.
pub fn is_handless(tab: BrowserTab) -> Bool {
  tab.count(css("body:has(.hand, button.move, .promised.lit, .aids :enabled, #dance:enabled)")) == 0
}

pub fn is_covered_for(tab: BrowserTab, name: Str) -> Bool {
  is_handless(tab) and words(tab, "#show") == "Show {name}'s hand"
}

// The player holds 1 1 2 5 7 7 9 9, and has to answer 4, 3, 5: a fall and then a rise.
pub fn first_turn(has_touch: Bool = false) -> BrowserTab {
  resume(deal_16.through("435"), has_touch: has_touch)
}

// The player wins with 7 6 9 7 4 4, then 5 4 1 1 3 3, and 9 8 9 7 7 6 in the tiebreak.
pub fn win(rival: Rival = :fox, has_touch: Bool = false) -> BrowserTab {
  tab = resume(deal_16.before_last_bow(), rival: rival, has_touch: has_touch)
  wait(1s)
  expect prompt(tab) == "{rival.title} bows out. You win 18 applause!"
  tab.click("The closing solo")
  tab
}

// A tab in which Atuq has won, and is beginning the solo.
pub fn lose(has_touch: Bool = false) -> BrowserTab {
  tab = resume(deal_2.before_last_bow(), has_touch: has_touch)
  tab.click(css("#bow"))
  tab.click("The closing solo")
  tab
}

// Has the friend whose turn it is bow out of the last exchange, and goes on to the solo.
pub fn concede(tab: BrowserTab) {
  tab.click(css("#show"))
  tab.press("b")
  tab.click("The closing solo")
}

// The record at each turn on which the player has to answer, in an evening with Atuq. This player
// dances any answer that they can afford, and so is often tired.
pub fn careless_turns(deal: u32) -> List<Record> {
  var played = dealt(deal), record = Record { rival: :fox, deal }, turns = List<Record>()
  var whim = random.new(deal)
  while played.winner() is none {
    var move = thrifty_move(played)
    if played.current.turn() == :rival {
      move = Rival.fox.choose(played)
    } else if played.current.call() is some(call) {
      turns.push(record)
      affordable =
        every_answer(call, played.you.hand).filter(cards => price(cards) <= played.you.stamina)
      if whim.choice(affordable) is some(cards) { move = :dance(cards) }
    }

    played.play(move)
    record.moves.push(move)
  }

  turns
}

// Leaves the evening in this tab for another one with Atuq.
pub fn switch_to(tab: BrowserTab, record: Record) {
  tab.click("Rivals")
  tab.store(:local, "evening", json.encode(record))
  tab.click("Continue with Atuq")
}

// Clicks the first card of each number that isn't laid yet.
pub fn lay(tab: BrowserTab, cards: Str) {
  for card in cards_of(cards) {
    for at, number in hand(tab).split(' ').list() {
      if number == "{card}" and tab.attribute(card_at(at), "aria-pressed") != "true" {
        tab.click(card_at(at))
        break
      }
    }
  }
}

// Dances these cards, and waits for the rival's reply to play out.
pub fn dance(tab: BrowserTab, cards: Str) {
  lay(tab, cards)
  tab.click(css("#dance"))
  wait(10s)
}

// Does whatever takes the evening on from this screen, if anything does, without waiting.
pub fn take_turn(tab: BrowserTab) {
  for label in ["Continue with", "closing solo"] {
    way_back = css(".welcome button", showing: label)
    if tab.count(way_back) > 0 { return tab.click(way_back) }
  }

  if tab.count(css(".tray")) == 0 { return }
  if tab.count(css("#dance")) == 0 { return tab.click(css(".tray .primary")) }
  if tab.is_enabled("Hint") { tab.click("Hint") }
  if prompt(tab).starts_with("You open") { tab.click(card_at(0)) }
  if tab.is_enabled(css("#dance")) { return tab.click(css("#dance")) }
  if tab.is_enabled(css("#bow")) { tab.click(css("#bow")) }
}

pub fn card_at(at: Int) -> Text { css(".hand button:nth-child({at + 1})") }

// The texts of all that matches, with spaces between.
pub fn words(tab: BrowserTab, selector: Str) -> Text { tab.texts(css(selector)).join(" ") }

pub fn hand(tab: BrowserTab) -> Text { words(tab, ".hand b") }

pub fn prompt(tab: BrowserTab) -> Text { words(tab, ".prompt") }

pub fn missed(tab: BrowserTab) -> Text { words(tab, ".missed") }

pub fn number_in(tab: BrowserTab, selector: Str) -> Int {
  words(tab, selector).to_int() else panic("{selector} isn't one number")
}

pub fn cards_in(tab: BrowserTab, selector: Str) -> List<Card> {
  tab.texts(css(selector))
    .map(text => Card.of(text.to_int() else 0) else panic("{text} isn't a card"))
}

pub fn saved(tab: BrowserTab) -> Record {
  json.decode<Record>(tab.stored(:local, "evening") else panic("nothing has been saved"))
}
