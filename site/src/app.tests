// The page as a whole. Each part has its tests in a file of its own.
import test_tabs { css, wait }
import ./helpers { card_at, first_turn, prompt }

with test_tabs

test "nothing breaks under random clicks" {
  set_time_limit(120s)
  first_turn().run_random_steps(80)
}

test "a whole evening can be played by taking every hint" {
  set_time_limit(120s)
  tab = first_turn()
  for _ in 0..60 {
    if tab.is_visible("Rematch") { break }
    tab.press("h")
    tab.press(if prompt(tab).contains("Bow out") { "b" } else { "enter" })
    if prompt(tab).starts_with("You open") {
      tab.click(card_at(0))
      tab.click(css("#dance"))
    }

    wait(10s)
  }

  expect tab.is_visible("Rematch")
  panels = tab.texts(css(".woven"))
  (yours, theirs) = (woven_total(panels, "You +"), woven_total(panels, "Atuq +"))
  expect tab.is_visible("{max(yours, theirs)} applause to {min(yours, theirs)}")
  expect tab.is_visible("The closing solo is yours") == (yours > theirs)
}

fn woven_total(panels: [Text], prefix: Str) -> Int {
  panels.filter_map(panel => panel.strip_prefix(prefix)?.to_int()).sum()
}
