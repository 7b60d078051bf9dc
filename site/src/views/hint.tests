import test_tabs { BrowserTab, css }
import ../helpers { cards_in, careless_turns, first_turn, number_in, prompt, switch_to }
import ../model { every_answer, price }

with test_tabs

// Presses Hint, and compares what it lays and says with trying every answer that the page shows.
// Returns which kind of turn it was.
fn check_hint(tab: BrowserTab) -> Text {
  call = cards_in(tab, ".board .rival .node")
  stamina = number_in(tab, ".gauge.you .strength b")
  valid = every_answer(call, cards_in(tab, ".hand b"))
  tab.click("Hint")
  laid = cards_in(tab, ".board .you .node")
  expect cards_in(tab, ".hand [aria-pressed=true] b") == laid.sorted()

  least = valid.map(price).min() else {
    expect prompt(tab) == "Your hand has no answer to this. Bow out, and rest."
    expect laid.is_empty() and tab.is_disabled(css("#dance"))
    return "none"
  }

  expect valid.has(laid) and price(laid) == least
  expect tab.is_disabled(css("#dance")) == (least > stamina)
  said = "Your cheapest answer is {laid.map(card => "{card}").join(", ")}, for {least} stamina"
  if least > stamina {
    expect prompt(tab) == "{said}, but you have {stamina}. Bow out."
    return "too tiring"
  }

  expect prompt(tab) == "{said}."
  if least == stamina { "last breath" } else { "affordable" }
}

test "the hint is the cheapest answer at every turn of ten evenings" {
  set_time_limit(120s)
  var seen = List<Text>()
  tab = first_turn()
  for deal in 0..10 {
    for record in careless_turns(u32(deal)) {
      switch_to(tab, record)
      seen.push(check_hint(tab))
    }
  }

  for kind in ["none", "too tiring", "last breath", "affordable"] { expect seen.has(kind) }
}
