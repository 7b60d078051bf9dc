// The Hint button: what it lays and says, and then the three hints that each friend has. Between
// friends, Sol is first.
import random
import test_tabs { BrowserTab, css, open_tab, wait }
import ./evenings { Played, deal_16, longest_answer, moves_of }
import ./helpers {
  Prospect, at_every_turn, card_at, cards_in, dance, dance_what_is_laid, first_turn, give_names,
  hand, is_covered_for, is_handless, lay, prompt, resume, resume_friends, save_elsewhere, saved,
  show, words,
}
import ./model { price }
import ./rules/exchange { Side }
import ./rules/rivals/options { thrifty_move }

with test_tabs

test "the hint lays the cheapest answer in place of the player's own, however often it's asked" {
  tab = first_turn()
  lay(tab, "97")
  tab.double_click("Hint")
  expect prompt(tab) == "Your cheapest answer is 5, 1, 2, 1, for 6 stamina."
  expect words(tab, ".hand [aria-pressed=true] b") == "1 1 2 5"
  tab.click(card_at(1))
  expect prompt(tab) == "Now add a step of your own: any card."
}

test "the hint says when there's no answer, and isn't offered for an opening" {
  tab = first_turn()
  dance(tab, "9171")
  tab.click("Hint")
  expect prompt(tab) == "Your hand has no answer to this. Bow out, and rest."
  tab.click(css("#bow"))
  tab.click("Next exchange")
  expect tab.is_disabled("Hint")
  expect prompt(tab) == "You open. Lay one, two or three cards, in any shape."
}

test "the hint says when even the cheapest answer is too tiring" {
  tab = resume(longest_answer)
  tab.click("Hint")
  expect prompt(tab).ends_with("9, 7, 7, 1, 6, 9, 1, for 24 stamina, but you have 16. Bow out.")
  expect tab.is_disabled(css("#dance"))
}

// Presses Hint, and compares what it lays and says with trying every answer.
fn check_hint(tab: BrowserTab, prospect: Prospect) {
  tab.click("Hint")
  laid = cards_in(tab, ".board .second .node")
  expect cards_in(tab, ".hand [aria-pressed=true] b") == laid.sorted()

  least = prospect.least_price() else {
    expect prompt(tab) == "Your hand has no answer to this. Bow out, and rest."
    expect laid.is_empty() and tab.is_disabled(css("#dance"))
    return
  }

  expect prospect.answers.has(laid) and price(laid) == least
  expect tab.is_disabled(css("#dance")) == (least > prospect.stamina)
  said = "Your cheapest answer is {laid.map(card => "{card}").join(", ")}, for {least} stamina"
  if least > prospect.stamina {
    expect prompt(tab) == "{said}, but you have {prospect.stamina}. Bow out."
  } else {
    expect prompt(tab) == "{said}."
  }
}

test "the hint is the cheapest answer at every turn of ten evenings" {
  set_time_limit(120s)
  at_every_turn(check_hint)
}

// What the Hint button says, and the cards that are laid.
fn hinted(tab: BrowserTab) -> (Text, Text) {
  side = if tab.count(css(".hand .second")) > 0 { "second" } else { "first" }
  (words(tab, "#hint small"), words(tab, ".board .{side} .node"))
}

fn come_back(tab: BrowserTab, name: Str) {
  tab.reload()
  tab.click("Continue with Sol and Luna")
  expect is_covered_for(tab, name)
  _ = show(tab, name)
}

fn show_and_dance(tab: BrowserTab, name: Str, cards: Str) {
  _ = show(tab, name)
  dance(tab, cards)
}

test "Luna spends her three hints, one a turn, and Sol's are counted apart" {
  set_time_limit(120s)
  tab = resume_friends(deal_16.through("435"))
  _ = show(tab, "Luna")
  expect hinted(tab) == ("3 left", "")
  tab.click(css("#hint"))
  expect hinted(tab) == ("2 left", "5 1 2 1")
  tab.click("Clear")
  tab.click(css("#hint"))
  expect hinted(tab) == ("2 left", "5 1 2 1")
  come_back(tab, "Luna")
  expect hinted(tab) == ("2 left", "")
  tab.press("h")
  expect hinted(tab) == ("2 left", "5 1 2 1")
  dance_what_is_laid(tab)
  expect words(tab, ".gauge.second .strength b") == "14"
  expect show(tab, "Sol") == "1 1 2 3 7 7 8 8" and hinted(tab) == ("3 left", "")

  dance(tab, "87873")
  _ = show(tab, "Luna")
  tab.press("h")
  expect hinted(tab) == ("1 left", "7 6 9 7 4 4")
  dance_what_is_laid(tab)
  expect show(tab, "Sol") == "1 1 2 2 4 7"
  tab.click(css("#hint"))
  expect prompt(tab) == "Your hand has no answer to this. Bow out, and rest."
  expect hinted(tab) == ("2 left", "")
  tab.press("b")
  tab.click("Next exchange")

  // There's no hint for an opening, so asking for one costs nothing.
  _ = show(tab, "Luna")
  tab.press("h")
  expect hinted(tab) == ("1 left", "")
  dance(tab, "67")
  show_and_dance(tab, "Sol", "122")
  _ = show(tab, "Luna")
  for _ in 0..2 {
    tab.click(css("#hint"))
    expect hinted(tab) == ("0 left", "4 8 8 9")
    tab.click("Clear")
  }

  come_back(tab, "Luna")
  tab.press("h")
  expect hinted(tab) == ("0 left", "4 8 8 9")
  dance_what_is_laid(tab)
  show_and_dance(tab, "Sol", "14456")

  _ = show(tab, "Luna")
  expect_no_hint(tab)
  come_back(tab, "Luna")
  expect_no_hint(tab)
  other = open_tab("/")
  come_back(other, "Luna")
  expect_no_hint(other)
  other.press("b")
  expect is_handless(other) and prompt(other) == "Luna bows out. Sol wins 14 applause."
}

fn expect_no_hint(tab: BrowserTab) {
  before = tab.screen()
  tab.press("h")
  expect tab.screen() == before and tab.is_disabled(css("#hint")) and hinted(tab) == ("0 left", "")
}

test "a hint that's too dear is spent, and the prompt's advice isn't" {
  tab = resume_friends(longest_answer)
  come_back(tab, "Luna")
  lay(tab, "9")
  expect prompt(tab).starts_with("The next card has to fall") and hinted(tab).0 == "3 left"
  tab.press("h")
  expect prompt(tab).ends_with("but you have 16. Bow out.") and hinted(tab).0 == "2 left"
}

test "a hint in one tab sends the other back, and is still spent there" {
  behind = resume_friends(deal_16.through("435"))
  _ = show(behind, "Luna")
  ahead = open_tab("/")
  come_back(ahead, "Luna")
  ahead.press("h")
  expect hand(behind) == "" and behind.is_visible("Play has gone on in another tab.")
  behind.click("Continue with Sol and Luna")
  _ = show(behind, "Luna")
  expect hinted(behind) == ("2 left", "")
}

test "a tab that missed a spent hint doesn't erase it by a move, or give one on a turn that's over" {
  tab = resume_friends(deal_16.through("435"))
  _ = show(tab, "Luna")
  var ahead = saved(tab)
  if edit ahead.company is :friends(friends) { _ = friends.take_hint(:second, 1) }
  key = each("b", "h")
  if key == "h" { ahead.moves += moves_of("5121") }
  save_elsewhere(tab, ahead, is_heard: false)
  tab.press(key)
  expect saved(tab) == ahead and tab.is_visible("Play has gone on in another tab.")
}

test "a hint that a reload would win back is neither given nor spent" {
  tab = resume_friends(deal_16.through("435"))
  _ = show(tab, "Luna")
  tab.set_storage_full(true)
  tab.press("h")
  expect prompt(tab) == "This browser can't save a hint just now, so none was spent."
  expect hinted(tab) == ("3 left", "")
  tab.set_storage_full(false)
  tab.press("h")

  // Once it's saved, it can be seen again whatever happens to the store.
  tab.set_storage_full(true)
  tab.click("Clear")
  tab.press("h")
  expect hinted(tab) == ("2 left", "5 1 2 1")
}

test "a hint that can't be saved leaves the laid cards, and the next card brings back the advice" {
  tab = resume_friends(deal_16.through("435"))
  _ = show(tab, "Luna")
  lay(tab, "97")
  tab.set_storage_full(true)
  tab.press("h")
  expect prompt(tab) == "This browser can't save a hint just now, so none was spent."
  expect hinted(tab) == ("3 left", "9 7")
  lay(tab, "9")
  expect prompt(tab) == "Now add a step of your own: any card."
}

test "friends have hints in an evening that the browser has never been able to save" {
  set_time_limit(120s)
  tab = open_tab("/")
  tab.store(:local, "muted", "true")
  tab.set_storage_full(true)
  give_names(tab, "Sol", "Luna")
  _ = show(tab, "Sol")
  tab.click(card_at(0))
  dance_what_is_laid(tab)
  _ = show(tab, "Luna")
  tab.press("h")
  expect prompt(tab).starts_with("Your cheapest answer is") and hinted(tab).0 == "2 left"
  tab.click("Rivals")
  tab.click("Continue with Sol and Luna")
  expect words(tab, "#hint small") == "2 left"
}

// `fall_behind` is a move in a third tab, which these two miss, as frozen tabs do.
type Step = ask | move | reload | leave | fall_behind

// Takes a step in the tab, once it has a hand on show. Returns whether a hint was given.
fn act(tab: BrowserTab, step: Step) -> Bool {
  for way_on in ["Next exchange", "Continue with Sol and Luna", css("#show")] {
    if tab.is_visible(way_on) { tab.click(way_on) }
  }

  if hand(tab) == "" { return false }
  var record = saved(tab)
  move = thrifty_move(record.replay() else panic("a save always replays"))
  match step {
    :ask => {
      tab.press("h")
      is_given = prompt(tab).starts_with("Your cheapest") or prompt(tab).starts_with("Your hand")
      if is_given { tab.reload() }
      return is_given
    }
    :move => {
      :dance(cards) = move else {
        tab.press("b")
        return false
      }

      for card in cards { tab.press("{card}") }
      tab.press("enter")
      wait(4s)
    }
    :reload => tab.reload()
    :leave => tab.click("Rivals")
    :fall_behind => {
      record.moves.push(move)
      save_elsewhere(tab, record, is_heard: false)
    }
  }

  false
}

test "whatever is done in two tabs, each friend gets hints on three turns, and no move is lost" {
  set_time_limit(480s)
  tabs = [resume_friends(Played(16)), resume_friends(Played(16))]
  var chance = random.new(each(0..3)), hinted_turns = Set<(Side, Int)>(), refusals = 0
  for _ in 0..200 {
    before = saved(tabs[0])
    evening = before.replay() else panic("a save always replays")
    if evening.past.size == 3 { break }
    step = if chance.below(2) == 0 { Step.ask } else { Step.all[chance.below(Step.all.size)] }
    tab = tabs[chance.below(2)]
    if act(tab, step) {
      hinted_turns.add((evening.current.turn(), before.moves.size))
    } else if step is :ask and evening.current.call() is not none and hand(tab) != "" {
      refusals += 1
    }

    expect saved(tabs[0]).moves[..before.moves.size] == before.moves
  }

  for side in Side.all { expect hinted_turns.count(turn => turn.0 == side) == 3 }
  expect refusals > 0
}
