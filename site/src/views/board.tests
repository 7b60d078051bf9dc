import test_tabs { css, wait }
import ../evenings { deal_16 }
import ../helpers { first_turn, lay, resume, words }

with test_tabs

test "the call is drawn with its shape and costs, above a place for each card of the answer" {
  tab = first_turn()
  expect words(tab, ".board h2") == "Afternoon · exchange 1 of 6"
  expect words(tab, ".stake") == "3 applause at stake"
  expect words(tab, ".board .first .node") == "4 3 5"
  expect words(tab, ".board .first .jump") == "1 2"
  expect words(tab, ".board .label") == "fall rise any"
  expect tab.count(css(".board .second .blank")) == 4
}

test "the player's cards are drawn at their heights as they're laid, and a slip is marked" {
  tab = first_turn()
  lay(tab, "911")
  expect tab.name_of(css(".board svg")) == "Atuq: 4, 3, 5. You: 9, 1, 1."
  expect words(tab, ".board .second .node") == "9 1 1"
  expect words(tab, ".board .second .jump") == "8 0"
  expect tab.attribute(css(".board .second .step:not(.slip) path"), "d") == "M 36 18 L 108 98"
  expect tab.attribute(css(".board .slip path"), "d") == "M 108 98 L 180 98"
  expect tab.count(css(".board .second .blank")) == 1
}

test "the rival's answer is turned up a card at a time, and then becomes the call" {
  tab = first_turn()
  lay(tab, "5121")
  tab.click(css("#dance"))
  expect words(tab, ".board .on-beat") == "5"
  wait(3100ms)
  expect words(tab, ".board .second .node") == "5 1 2 1"
  expect words(tab, ".board .first .node") == "8 7"
  expect words(tab, ".board .label") == "fall rise fall any"
  wait(3s)
  expect tab.name_of(css(".board svg")) == "Atuq: 8, 7, 8, 7, 3. You: no cards."
  expect words(tab, ".board .label") == "fall rise fall fall any"
  expect words(tab, ".stake") == "12 applause at stake"
}

test "an exchange stays on the board after a bow, until the player goes on" {
  tab = first_turn()
  tab.click(css("#bow"))
  expect words(tab, ".board .first .node") == "4 3 5"
  expect words(tab, ".board .second") == "You bow out"
  expect words(tab, ".stake") == "3 applause won"
  tab.click("Next exchange")
  expect words(tab, ".board h2") == "Sunset · exchange 2 of 6"
  expect words(tab, ".board text") == "Your opening"
}

test "the arrows point the way that each step goes, and the last place is for the added card" {
  tab = first_turn()
  expect tab.attribute(css(".board .label:nth-child(1) path"), "transform")
    == "translate(0 -8) rotate(35)"
  expect tab.attribute(css(".board .label:nth-child(2) path"), "transform")
    == "translate(0 -8) rotate(-35)"
  expect tab.texts(css(".board .blank")) == ["", "", "", "+"]
}

test "a rival's bow is shown in the rival's lane" {
  tab = resume(deal_16.through("769744"))
  wait(1s)
  expect words(tab, ".board .first") == "Atuq bows out"
}
