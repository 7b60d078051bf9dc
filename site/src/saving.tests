// Nothing that's been played is lost, however the player comes and goes.
import random
import test_tabs { BrowserTab, css, open_tab, wait }
import ./evenings { Played, deal_16, deal_2, moves_of }
import ./helpers {
  dance, first_turn, hand, lay, lose, press_on, prompt, resume, save_elsewhere, saved, words,
}
import ./rules/record { Record }
import ./rules/rivals/options { thrifty_move }

with test_tabs

const five_exchanges = deal_16.through("541133 bow")

test "each new evening has a new deal, and replaces the saved one at once" {
  tab = first_turn()
  tab.click("Rivals")
  tab.click(css(".as-condor"))
  tab.click("Start a new one")
  first = saved(tab)
  expect first.company == :rival(:condor) and first.moves.is_empty()
  tab.click("Rivals")
  tab.click(css(".as-condor"))
  expect saved(tab).deal != first.deal
}

test "an evening goes on after a reload in the middle of a dance" {
  tab = first_turn()
  lay(tab, "5121")
  tab.click(css("#dance"))
  tab.reload()
  tab.click("Continue with Atuq")
  expect prompt(tab) == "Atuq is thinking…"
  expect hand(tab) == "4 4 6 7 7 9 9"
}

test "an unfinished evening is given up only after a question" {
  tab = first_turn()
  dance(tab, "5121")
  lay(tab, "9")
  tab.click("Rivals")
  tab.click(css(".as-condor"))
  tab.click("Keep it")
  expect tab.is_visible("Continue with Atuq")
  tab.click(css(".as-condor"))
  tab.click("Start a new one")
  expect prompt(tab) == "Kuntur is thinking…"
  expect tab.count(css(".hand [aria-pressed=false]")) == 8
}

test "a damaged or cheating save isn't offered" {
  tab = open_tab("/")
  tab.store(:local, "evening", `{"rival":"fox","deal":16,"moves":[{"dance":[8]}]}`)
  expect tab.is_visible("Continue with Atuq")
  tab.store(:local, "evening", each(`{"rival":"fox","deal":16,"moves":[{"dance":[9]}]}`, `{"ri`))

  // An open page keeps the last save that it could read.
  tab.reload()
  expect not tab.is_visible("Continue with Atuq")
}

test "two tabs that play at once keep to the evening that was saved first" {
  first = first_turn()
  second = first_turn()
  lay(first, "5121")
  expect not first.is_visible("Play has gone on in another tab.")
  second.click(css("#bow"))
  expect first.is_visible("Play has gone on in another tab.")
  first.click("Continue with Atuq")
  expect (hand(first), hand(second)) == ("1 1 2 5 7 7 9 9", "1 1 2 5 7 7 9 9")
  dance(first, "7")
  second.reload()
  second.click("Continue with Atuq")
  expect hand(second) == hand(first) and saved(second).moves[1..3] == moves_of("bow 7")
}

test "a tab that was left behind doesn't undo what's been played in another" {
  behind = first_turn()
  ahead = open_tab("/")
  ahead.click("Continue with Atuq")
  dance(ahead, "5121")
  behind.press("b")
  expect saved(ahead).moves == moves_of(deal_16.through("87873").moves)
}

test "a tab that missed another's moves doesn't erase them, and goes on from the latest" {
  tab = first_turn()
  has_left = each(true, false)
  if has_left { tab.click("Rivals") }
  ahead = five_exchanges.against(:fox)
  save_elsewhere(tab, ahead, is_heard: false)
  if not has_left {
    tab.press("b")
    expect tab.is_visible("Play has gone on in another tab.")
  }

  tab.click("Continue with Atuq")
  expect saved(tab) == ahead and words(tab, ".now") == "Midnight"
}

test "an evening that's been given up isn't brought back by the tab that still shows it" {
  behind = first_turn()
  other = open_tab("/")
  other.click(css(".as-condor"))
  other.click("Start a new one")
  behind.press("b")
  wait(1s)
  expect saved(other).company == :rival(:condor) and prompt(other) == "Kuntur dances."
}

test "an evening goes on, and is saved again, if its save is erased or damaged" {
  tab = first_turn()
  tab.store(:local, "evening", each(none, `{"ri`, `{"rival":"fox","deal":1,"moves":["bow_out"]}`))
  tab.click(css("#bow"))
  expect saved(tab) == Played(16, "435 bow").against(:fox)
}

test "a new evening can be played, left and continued while nothing can be saved" {
  tab = first_turn()
  tab.set_storage_full(true)
  tab.click("Rivals")
  tab.click(css(".as-condor"))
  tab.click("Start a new one")
  wait(5s)
  tab.click(css("#bow"))
  tab.click("Rivals")
  tab.click("Continue with Kuntur")
  expect words(tab, ".now") == "Sunset" and saved(tab).company == :rival(:fox)
  tab.set_storage_full(false)
  press_on(tab)
  expect saved(tab).company == :rival(:condor) and saved(tab).moves.size == 3
}

test "a rematch asks before it replaces an evening from another tab" {
  finished = lose()
  other = resume(five_exchanges)
  before = saved(other)
  finished.click("Rematch")
  expect saved(other) == before
  finished.click("Keep it")
  expect saved(other) == before and finished.is_visible("Atuq takes the closing solo")
  finished.click("Rematch")
  finished.click("Start a new one")
  expect saved(other).moves.is_empty() and prompt(finished) == "Atuq is thinking…"
}

test "a rival's card asks about an evening that this tab hadn't heard of" {
  tab = open_tab("/")
  kept = five_exchanges.against(:fox)
  save_elsewhere(tab, kept, is_heard: false)
  tab.click(css(".as-condor"))
  expect saved(tab) == kept and tab.is_visible("Give up your evening with Atuq?")
}

test "giving up one evening doesn't give up another that was begun while the question was open" {
  tab = first_turn()
  tab.click("Rivals")
  tab.click(css(".as-fox"))
  kept = five_exchanges.against(:condor)
  save_elsewhere(tab, kept)
  tab.click("Start a new one")
  expect saved(tab) == kept and tab.is_visible("Give up your evening with Kuntur?")
}

test "a winner who leaves after the last bow still gets the solo" {
  tab = resume(deal_16.before_last_bow())
  wait(1s)
  expect prompt(tab) == "Atuq bows out. You win 18 applause!"
  if each(true, false) { tab.reload() } else { tab.click("Rivals") }
  tab.click("See the closing solo")
  expect tab.is_visible("The closing solo is yours") and tab.is_visible("54 applause to 36")
  wait(3s)
  expect words(tab, ".node") == "7 6 9 7 4 4 5 4"
}

test "an evening that's left after every move still ends in its result and solo" {
  set_time_limit(120s)
  opened = each(deal_2.through("987"), deal_16.through("435"))
  reloads = each(true, false)
  tab = resume(opened)
  for _ in 0..63 {
    if tab.is_visible("Rematch") { break }
    if prompt(tab).ends_with("is thinking…") { wait(1s) } else { press_on(tab) }
    before = saved(tab)
    if reloads { tab.reload() } else { tab.click("Rivals") }
    press_on(tab)
    expect saved(tab) == before and not tab.is_visible("Choose your rival")
  }

  ended = saved(tab).replay() else panic("a save always replays")
  (yours, theirs) = (ended.applause(:second), ended.applause(:first))
  expect tab.is_visible("{max(yours, theirs)} applause to {min(yours, theirs)}")
  expect words(tab, ".node") == "{ended.solo()[0]}"
}

// `move_unheard` is a move in a third tab, which these two miss, as frozen tabs do.
// `try_another` asks for a new evening, but never agrees to give one up.
type Step = play | leave | reload | pause | move_unheard | try_another

// Half of the steps are play, so that the evening gets somewhere.
fn draw_step(edit chance: random.Rng) -> Step {
  if chance.below(2) == 0 { :play } else { Step.all[chance.below(Step.all.size)] }
}

fn is_over(record: Record) -> Bool { record.replay()?.winner() is not none }

fn act(tab: BrowserTab, step: Step) {
  match step {
    :play => press_on(tab)
    :leave => if tab.is_visible("Rivals") { tab.click("Rivals") }
    :reload => tab.reload()
    :pause => wait(3s)
    :move_unheard => {
      var ahead = saved(tab)
      evening = ahead.replay() else panic("a save always replays")
      if evening.winner() is none { ahead.moves.push(thrifty_move(evening)) }
      save_elsewhere(tab, ahead, is_heard: false)
    }
    :try_another => {
      if tab.is_visible("Rivals") and not tab.is_visible("Rematch") { tab.click("Rivals") }
      tab.click(if tab.is_visible("Rematch") { "Rematch" } else { css(".as-fox") })
      if tab.is_visible("Keep it") { tab.click("Keep it") }
    }
  }
}

test "whatever is done in two tabs, an unfinished evening keeps every saved move" {
  set_time_limit(120s)
  opened = deal_2.through("987")
  (played, is_one_over) = each((opened, false), (deal_2.before_last_bow(), false), (opened, true))
  first = if is_one_over { lose() } else { resume(played) }
  tabs = [first, resume(played)]
  var chance = random.new(each(0..8))
  for _ in 0..30 {
    step = draw_step(edit chance)
    before = saved(tabs[0])
    act(tabs[chance.below(2)], step)
    if step is :try_another and (before.moves.is_empty() or is_over(before)) { continue }
    after = saved(tabs[0])
    expect Record { ..after, moves: after.moves[..min(before.moves.size, after.moves.size)] }
      == before
  }
}
