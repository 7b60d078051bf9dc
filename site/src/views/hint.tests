import test_tabs { BrowserTab, css }
import ../helpers { Prospect, at_every_turn, cards_in, prompt }
import ../model { price }

with test_tabs

// Presses Hint, and compares what it lays and says with trying every answer.
fn check_hint(tab: BrowserTab, prospect: Prospect) {
  tab.click("Hint")
  laid = cards_in(tab, ".board .you .node")
  expect cards_in(tab, ".hand [aria-pressed=true] b") == laid.sorted()

  least = prospect.least_price() else {
    expect prompt(tab) == "Your hand has no answer to this. Bow out, and rest."
    expect laid.is_empty() and tab.is_disabled(css("#dance"))
    return
  }

  expect prospect.answers.has(laid) and price(laid) == least
  expect tab.is_disabled(css("#dance")) == (least > prospect.stamina)
  said = "Your cheapest answer is {laid.map(card => "{card}").join(", ")}, for {least} stamina"
  if least > prospect.stamina {
    expect prompt(tab) == "{said}, but you have {prospect.stamina}. Bow out."
  } else {
    expect prompt(tab) == "{said}."
  }
}

test "the hint is the cheapest answer at every turn of ten evenings" {
  set_time_limit(120s)
  at_every_turn(check_hint)
}
