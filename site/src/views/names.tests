import test_tabs { BrowserTab, css, open_tab, role }
import ../helpers { first_turn, give_names, is_covered_for, prompt, saved, words }

with test_tabs

test "the evening begins with the names tidied, and is saved at once" {
  tab = open_tab("/")
  give_names(tab, " Sol ", "")
  expect words(tab, ".gauge.first strong") == "Sol"
    and words(tab, ".gauge.second strong") == "Dancer 2"
  expect is_covered_for(tab, "Sol") and tab.is_focused("Show Sol's hand")
  tab.reload()
  expect tab.is_visible("Continue with Sol and Dancer 2")
}

test "names are refused with the reason, and can be mended" {
  alike = "Both dancers would have the same name. Capitals don't make a difference."
  (first, second, reason) = each(
    ("Sol", "sol", alike),
    ("dancer 2", "", alike),
    ("Abcdefghijk", "Luna", "The first name has more than 10 characters."),
    ("Sol", "Abcdefghijk", "The second name has more than 10 characters."),
  )
  tab = open_tab("/")
  give_names(tab, first, second)
  expect tab.texts(css(".refusal")) == [reason] and tab.stored(:local, "evening") is none
  expect tab.value("First dancer") == first
  give_names(tab, "Abcdefghij", "Luna")
  expect is_covered_for(tab, "Abcdefghij")
}

// Whether each field is marked as invalid.
fn marks(tab: BrowserTab) -> List<Bool> {
  ["First dancer", "Second dancer"].map(field => tab.attribute(field, "aria-invalid") == "true")
}

test "the fields that are at fault are marked, until a name is changed" {
  tab = open_tab("/")
  give_names(tab, "Sol", "Abcdefghijk")
  expect marks(tab) == [false, true] and tab.count(css(".refusal")) == 1
  tab.type("Second dancer", "SOL")
  expect marks(tab) == [false, false] and tab.count(css(".refusal")) == 0
  tab.click("Start")
  expect marks(tab) == [true, true]
}

test "case is compared without Turkish's special rules" {
  tab = open_tab("/")
  give_names(tab, "Işık", "IŞIK")
  expect prompt(tab) == "It's Işık's turn. IŞIK, look away."
}

test "an unfinished evening is still there after cancelling the names or the question" {
  tab = first_turn()
  before = saved(tab)
  tab.click("Rivals")
  way_out = each("Cancel", "escape", "Keep it")
  if way_out == "Keep it" {
    give_names(tab, "Sol", "Luna")
    expect tab.is_visible("Give up your evening with Atuq?")
  } else {
    tab.click(css(".challenge", showing: "Play a friend"))
    tab.type("First dancer", "Sol")
  }

  if way_out == "escape" { tab.press(way_out) } else { tab.click(way_out) }
  expect tab.count(role(:dialog)) == 0 and saved(tab) == before
  tab.click("Continue with Atuq")
  expect words(tab, ".board .node") == "4 3 5"
}

test "an unfinished evening gives way to friends once the question is answered" {
  tab = first_turn()
  tab.click("Rivals")
  give_names(tab, "Sol", "Luna")
  tab.click("Start a new one")
  expect is_covered_for(tab, "Sol") and tab.is_focused("Show Sol's hand")
  expect saved(tab).company is :friends(_) and saved(tab).moves.is_empty() and saved(tab).deal != 16
}
