// Two friends pass one screen between them. Sol is first, and the deal is 16.
import test_tabs { css, open_tab, wait }
import ./evenings { Played, deal_16, deal_2, moves_of }
import ./helpers {
  concede, dance, hand, is_covered_for, is_handless, lay, prompt, resume_friends, saved, show,
  words,
}
import ./game
import ./rules/friends { Friends }

with test_tabs

test "the evening begins covered, and nothing can be played until the hand is shown" {
  tab = resume_friends(Played(16))
  expect prompt(tab) == "It's Sol's turn. Luna, look away." and tab.is_focused("Show Sol's hand")
  for key in ["4", "h", "b"] { tab.press(key) }
  expect is_covered_for(tab, "Sol") and words(tab, ".board text") == "Sol opens"
  expect show(tab, "Sol") == "1 1 3 3 4 5 7 8" and not is_handless(tab)
  expect tab.name_of(css(".hand")) == "Sol's hand" and tab.count(css(".hand .first")) == 8
}

test "the hand goes as its dancer dances, and nobody moves for the other" {
  tab = resume_friends(Played(16))
  _ = show(tab, "Sol")
  lay(tab, "435")
  expect words(tab, ".board .first .node") == "4 3 5"
  expect tab.count(css(".first .lit.promised")) == 3 and tab.count(css(".second .promised")) == 0
  expect words(tab, "#dance small") == "Spend 3, draw 3"
  tab.click(css("#dance"))
  expect prompt(tab) == "Sol dances." and words(tab, ".gauge.first .strength b") == "17"
  for _ in 0..50 {
    expect is_handless(tab) and words(tab, ".board .node") == "4 3 5"
    wait(200ms)
  }

  for key in ["5", "h", "b"] { tab.press(key) }
  expect is_covered_for(tab, "Luna") and tab.is_focused("Show Luna's hand")
  expect saved(tab).moves == moves_of("435") and words(tab, ".board .label") == "fall rise any"
  expect tab.name_of(css(".board svg")) == "Sol: 4, 3, 5. Luna: no cards."
  expect show(tab, "Luna") == "1 1 2 5 7 7 9 9" and tab.count(css(".hand .second")) == 8
}

test "the news, the gauges and the sash use the friends' names" {
  tab = resume_friends(deal_16.through("769744"))
  expect show(tab, "Sol") == "1 1 2 2 4 7"
  lay(tab, "21")
  tab.click(css("#bow"))
  expect is_handless(tab) and prompt(tab) == "Sol bows out. Luna wins 18 applause."
  expect words(tab, ".board .first") == "Sol bows out" and words(tab, ".woven.second") == "Luna +18"
  expect words(tab, ".gauge.first strong, .gauge.first b") == "Sol 0 18"
  expect words(tab, ".gauge.second strong, .gauge.second b") == "Luna 18 9"
  tab.click("Next exchange")
  expect is_covered_for(tab, "Luna") and show(tab, "Luna") == "2 6 7 8 9"
}

test "a turn is covered even when the same dancer moved last" {
  tab = resume_friends(deal_16.through("14456 bow"))
  _ = show(tab, "Sol")
  dance(tab, "998")
  _ = show(tab, "Luna")
  tab.press("b")
  expect prompt(tab) == "Luna bows out. Sol wins 3 applause."
  tab.press("enter")
  expect is_covered_for(tab, "Luna") and show(tab, "Luna") == "1 2 3 5 5 6 8 9"
}

test "a turn that's left is covered again, with nothing laid, even the first" {
  (played, name) = each((Played(16), "Sol"), (deal_16.through("435"), "Luna"))
  tab = resume_friends(played)
  cards = show(tab, name)
  lay(tab, "51")
  if each(true, false) { tab.reload() } else { tab.click("Rivals") }
  tab.click("Continue with Sol and Luna")
  expect is_covered_for(tab, name) and show(tab, name) == cards
  expect tab.count(css(".hand [aria-pressed=true]")) == 0
}

test "a hand goes from this tab when its dancer moves in another" {
  behind = resume_friends(Played(16))
  _ = show(behind, "Sol")
  ahead = open_tab("/")
  ahead.click("Continue with Sol and Luna")
  _ = show(ahead, "Sol")
  dance(ahead, "435")
  expect hand(behind) == "" and behind.is_visible("Play has gone on in another tab.")
}

test "an evening between friends is given up only after a question, even before its first move" {
  tab = resume_friends(Played(16))
  before = saved(tab)
  tab.click("Rivals")
  tab.click(css(".as-fox"))
  expect tab.is_visible("Give up the evening between Sol and Luna?")
  tab.click("Keep it")
  expect saved(tab) == before
}

test "a whole evening is played by keys, and the first friend dances the solo" {
  set_time_limit(120s)
  tab = resume_friends(Played(2))
  for move in moves_of(deal_2.moves) {
    expect is_handless(tab)
    tab.press("enter")
    match move {
      :dance(cards) => for card in cards { tab.press("{card}") }
      :bow_out => tab.press("b")
    }

    tab.press("enter")
    if move is :dance(_) { wait(3s) }
  }

  expect tab.is_visible("Sol wins the solo") and tab.is_visible("47 applause to 18")
  expect words(tab, ".hand .first b") == "1 2 3 4 5 6 7 8 9"
  var danced = List<Text>()
  wait(100ms)
  for _ in 0..20 {
    danced.push(words(tab, ".on-beat"))
    wait(game.beat_length)
  }

  expect danced.join(" ") == "8 8 9 7 9 1 1 4 4 4 7 6 5 5 5 9 9 8 8 7"
}

test "whichever friend wins can take over the solo, and no rival gains a star" {
  (played, name, begun) = each((deal_2, "Sol", 8), (deal_16, "Luna", 7))
  tab = resume_friends(played.before_last_bow())
  concede(tab)
  expect tab.is_visible("{name} wins the solo")
  expect prompt(tab) == "{name}, dance any move you like: it costs nothing now."
  tab.click("1, Splits")
  tab.press("9")
  wait(10s)
  expect words(tab, ".node") == "{begun} 1 9"
  tab.reload()
  expect words(tab, ".challenge .kicker") == "Gentle Steady Fierce Two dancers"
  tab.click("See the closing solo")
  expect tab.is_visible("{name} wins the solo")
}

test "a rematch swaps the friends' places, with a new deal and three hints each" {
  tab = resume_friends(deal_2.before_last_bow())
  _ = show(tab, "Luna")
  for key in ["h", "b", "enter"] { tab.press(key) }
  expect saved(tab).company.friend_on(:second)?.hints_left() == 2
  tab.click("Rematch")
  expect is_covered_for(tab, "Luna") and tab.is_focused("Show Luna's hand")
  expect words(tab, ".board .first") == "Luna opens" and words(tab, "#hint small") == "3 left"
  expect saved(tab).company == :friends(Friends.named("Luna", "Sol"))
  expect saved(tab).deal != 2 and saved(tab).moves.is_empty()
}
