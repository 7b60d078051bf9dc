// The game can be played in a real window: what a player needs is there all at once, and is large
// enough for a finger. These tests use a fixed sample of windows, which needn't follow the style
// sheets. It's test/fit.mjs that looks for anything cut off on each side of every change of layout.
import random
import test_tabs { BoundingBox, BrowserTab, css, wait }
import ./evenings { Played, deal_16, deal_2, dear_early, dear_last, longest_answer }
import ./helpers {
  concede, dance, first_turn, lose, missed, prompt, resume, resume_friends, win, words,
}

with test_tabs

type Screen = (Int, Int)

// The smallest windows that README.md promises.
const smallest: List<Screen> = [(360, 640), (844, 390)]

// A sample of phones and short windows, where there's little room to spare.
const cramped: List<Screen> = [
  (360, 661), (360, 696), (390, 720), (700, 761), (701, 640), (760, 640), (760, 661), (760, 731),
  (761, 640), (761, 762), (844, 521), (844, 631), (844, 431), (1061, 390), (1061, 521),
]

// Those sizes, and some that are drawn from above each of the smallest.
fn screens(seed: Int) -> List<Screen> {
  var chance = random.new(seed), all = smallest + cramped
  for (width, height) in smallest + smallest {
    all.push((width + chance.below(700), height + chance.below(300)))
  }

  all
}

// In pixels. The least that a finger can be relied on to hit is 44, less some rounding.
const fingertip = 43.9
const least_board_card = 20.0
const least_soloist = 120.0

// Each match is wholly on the screen and clear of the others, and nothing scrolls.
fn expect_together(tab: BrowserTab, screen: Screen, selector: Str) {
  (width, height) = (F64(screen.0), F64(screen.1))
  boxes = tab.bounding_boxes(css(selector))
  for at, box in boxes {
    expect box.x >= 0.0 and box.x + box.width <= width
    expect box.y >= 0.0 and box.y + box.height <= height
    expect not boxes[..at].any(other => other.overlaps(box))
  }

  expect tab.bounding_box(css(".page")).height <= height
  expect not tab.overflows_horizontally(css("html"))
}

fn least_side(boxes: [BoundingBox]) -> F64 {
  boxes.map(box => min(box.width, box.height)).min() else panic("nothing was measured")
}

const needed_in_a_turn = ".board svg, .gauge, .prompt, .missed, .tray button"

fn expect_turn_fits(tab: BrowserTab, screen: Screen) {
  tab.resize(screen.0, screen.1)
  expect_together(tab, screen, needed_in_a_turn)
  expect tab.texts(css(".applause b, .strength b")).size == 4
  expect tab.texts(css(".aids button, .tray > .primary")).size == 4
  expect not tab.overflows_horizontally(css(".gauge, .tray button"))
  expect least_side(tab.bounding_boxes(css(".tray button"))) >= fingertip
  expect tab.bounding_boxes(css(".board .node rect")).all(box => box.height >= least_board_card)
}

test "a turn fits a small phone, upright or sideways" {
  set_time_limit(120s)
  screen = smallest[each(0..2)]
  tab = first_turn(has_touch: each(true, false))
  expect_turn_fits(tab, screen)
  tab.click("Hint")
  expect_turn_fits(tab, screen)
  tab.click("Clear")
  dance(tab, "2157")
  expect_turn_fits(tab, screen)
  tab.click("Hint")
  expect words(tab, ".board .node") == "2 1 3 7 7 6 4 7 9 9 4"
  expect_turn_fits(tab, screen)
}

test "the news, what I missed and the way on fit a small phone together" {
  set_time_limit(120s)
  tab = resume(Played(12, "876 7325 76133"), has_touch: each(true, false))
  tab.click(css("#bow"))
  for screen in smallest {
    expect_turn_fits(tab, screen)
    expect missed(tab).ends_with("but you had 12.") and tab.is_visible("Next exchange")
  }
}

test "a turn and the news of a bow fit a tablet's window" {
  set_time_limit(120s)
  (screen, has_touch) = each(((1024, 721), true), ((800, 661), true), ((800, 730), false))
  tab = first_turn(has_touch: has_touch)
  tab.resize(screen.0, screen.1)
  expect_together(tab, screen, needed_in_a_turn)
  tab.click(css("#bow"))
  expect missed(tab) == "You had an answer: 5, 1, 2, 1, for 6 stamina."
  expect_together(tab, screen, needed_in_a_turn)
}

test "a hinted turn fits a phone, a tablet and a small laptop, with a board as wide as the phone" {
  set_time_limit(120s)
  screen = each((390, 720), (820, 1100), (1024, 768), (1366, 650))
  tab = first_turn()
  tab.resize(screen.0, screen.1)
  tab.click("Hint")
  expect_together(tab, screen, needed_in_a_turn)
  expect tab.bounding_box(css(".board")).width >= 390.0
}

// The moments that take the most room.
type Crowding = first_prompt | longest_answer | tiebreak | bow | longest_miss

fn crowded(crowding: Crowding) -> BrowserTab {
  played = match crowding {
    :first_prompt | :bow => deal_16.through("435")
    :longest_answer | :longest_miss => longest_answer
    :tiebreak => deal_16.through("43655")
  }

  tab = resume(played, has_touch: true)
  match crowding {
    :first_prompt => expect prompt(tab).starts_with("Echo the shape")
    :longest_answer | :tiebreak => tab.click("Hint")
    :bow | :longest_miss => tab.click(css("#bow"))
  }

  tab
}

test "the most crowded turns fit every screen that's at least as large" {
  set_time_limit(120s)
  crowding = Crowding.all[each(0..Crowding.all.size)]
  tab = crowded(crowding)
  for screen in screens(Int(crowding)) { expect_turn_fits(tab, screen) }
}

fn expect_solo_fits(tab: BrowserTab, screen: Screen) {
  tab.resize(screen.0, screen.1)
  expect_together(tab, screen, ".verdict > :not(.row), .soloist svg, .prompt, main button")
  expect tab.texts(css(".verdict button")) == ["Rematch", "Encore", "Another rival"]
  expect tab.bounding_box(css(".soloist svg")).height >= least_soloist
  expect least_side(tab.bounding_boxes(css("main button"))) >= fingertip
}

test "my solo fits a small phone, upright or sideways" {
  set_time_limit(120s)
  tab = win(has_touch: each(true, false))
  expect_solo_fits(tab, smallest[each(0..2)])
  expect words(tab, ".hand b") == "1 2 3 4 5 6 7 8 9"
}

test "either dancer's solo fits every screen that's at least as large" {
  set_time_limit(120s)
  has_won = each(true, false)
  tab = if has_won { win(has_touch: true) } else { lose(has_touch: true) }
  wait(4s)
  expect tab.texts(css(".hand b")).size == if has_won { 9 } else { 0 }
  for screen in screens(Int(has_won)) { expect_solo_fits(tab, screen) }
}

test "a card's price stays on one line, however small the card" {
  set_time_limit(120s)
  tab = first_turn(has_touch: true)
  tab.press("9")
  for (width, height) in smallest + cramped {
    tab.resize(width, height)
    expect tab.bounding_boxes(css(".price")).all(tag => tag.width > 2.0 * tag.height)
  }
}

// The widest names there are in Latin letters.
fn wide_friends(played: Played) -> BrowserTab {
  resume_friends(played, first: "WWWWWWWWWW", second: "MMMMMMMMMM", has_touch: true)
}

// No name runs over a figure or out of its place, and some of each is left to read.
fn expect_names_fit(tab: BrowserTab, screen: Screen) {
  expect_together(tab, screen, ".gauge strong, .applause, .woven span, main button, .prompt")
  expect not tab.overflows_horizontally(css(".woven, .prompt, .verdict, main button"))
  expect tab.bounding_boxes(css(".gauge strong, .woven .name")).all(box => box.width >= 20.0)
}

test "a covered turn, a shown one and the news of a bow fit with the longest names" {
  set_time_limit(120s)
  steps = each(0..3)
  tab = wide_friends(deal_16.before_last_bow())
  if steps > 0 { tab.click(css("#show")) }
  if steps > 1 { tab.click(css("#bow")) }
  for screen in screens(steps) {
    expect_turn_fits(tab, screen)
    expect_names_fit(tab, screen)
    if steps > 1 {
      (board, remark) = (tab.bounding_box(css(".board")), tab.bounding_box(css(".remark")))
      expect remark.x >= board.x and remark.x + remark.width <= board.x + board.width
    }
  }
}

fn told_on_next_turn() -> BrowserTab {
  tab = wide_friends(dear_early)
  for key in ["enter", "b", "enter", "enter"] { tab.press(key) }
  dance(tab, "246")
  tab.click(css("#show"))
  expect prompt(tab).starts_with("Echo the shape")
  tab
}

test "what a friend missed fits beside the advice, or the last news with the longest names" {
  set_time_limit(120s)
  is_last = each(true, false)
  tab = if is_last { wide_friends(dear_last) } else { told_on_next_turn() }
  if is_last {
    for key in ["enter", "b"] { tab.press(key) }
  }

  expect missed(tab)
    == if is_last {
      "MMMMMMMMMM, your cheapest answer was 9, 9, 3, 6, 8, 9, for 12 stamina, but you had 10."
    } else {
      "When you bowed out, your cheapest answer was 8, 8, 2, 3, 6, 7, for 11 stamina, but you had 10."
    }

  for screen in screens(Int(is_last)) {
    expect_turn_fits(tab, screen)
    expect_names_fit(tab, screen)
  }
}

test "the last bow fits a tablet's window with names of ten emoji" {
  set_time_limit(120s)
  tab = resume_friends(
    deal_16.before_last_bow(),
    first: "🦊".repeat(10),
    second: "🦅".repeat(10),
    has_touch: true,
  )
  for key in ["enter", "b"] { tab.press(key) }
  expect tab.is_visible("The closing solo")
  expect_turn_fits(tab, each((1024, 762), (761, 721)))
}

test "the hand stays under the finger when a card is laid, and what was missed goes" {
  set_time_limit(120s)
  tab = told_on_next_turn()
  (width, height) = smallest[each(0..2)]
  tab.resize(width, height)
  before = tab.bounding_box(css(".hand"))
  tab.press("2")
  expect missed(tab) == "" and tab.bounding_box(css(".hand")) == before
}

test "either friend's solo fits with the longest names" {
  set_time_limit(120s)
  is_first = each(true, false)
  tab = wide_friends((if is_first { deal_2 } else { deal_16 }).before_last_bow())
  concede(tab)
  wait(4s)
  expect words(tab, ".hand b") == "1 2 3 4 5 6 7 8 9"
  for screen in screens(Int(is_first)) {
    expect_solo_fits(tab, screen)
    expect_names_fit(tab, screen)
  }
}
