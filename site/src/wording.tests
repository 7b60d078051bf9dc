import ./evenings { careless_turns }
import ./rules/evening { Move }
import ./rules/rivals/options { thrifty_move }
import ./rules/dancer { Dancer, Stamina }

// The advice for a player with 1 1 2 5 7 7 9 9, who has to answer a fall and then a rise.
fn told(draft: List<Card>, stamina: Stamina) -> Text {
  var evening =
    Evening(Dancer.holding([3, 4, 5]), Dancer.holding([1, 1, 2, 5, 7, 7, 9, 9], stamina: stamina))
  evening.play(:dance([4, 3, 5]))
  advice(evening, draft)
}

// Each change of advice is tried with the stamina on both sides of it.
test told {
  [9], 8          => "The next card has to fall below 9."
  [9], 7          => "The next card has to fall below 9, and cost 7 or less."
  [9], 2          => "The next card has to fall below 9, and cost 2 or less."
  [9], 1          => "The next card has to fall below 9, and you can't afford that. Take one back."
  [1], 20         => "The next card has to fall below 1, and none of yours does. Take one back."
  [9, 2], 10      => "The next card has to rise above 2, and cost 3 or less."
  [9, 2], 7       => "The next card has to rise above 2, and you can't afford that. Take one back."
  [9, 2], 6       => "That costs 7 stamina, and you have 6."
  [9, 7, 9], 12   => "Now add a step of your own: any card."
  [9, 7, 9], 11   => "Now add a step of your own: any card that costs 7 or less."
  [9, 7, 9], 6    => "Now add a step of your own: any card that costs 2 or less."
  [9, 7, 9], 5    => "You can't afford to add a step, with 1 stamina left. Take one back."
  [9, 7, 9, 7], 6 => "That answers it, and adds a step. Dance!"
  [9, 7, 9, 7], 5 => "That costs 6 stamina, and you have 5."
  [1, 9], 0       => "Card 2 breaks the shape. It has to fall below 1."
}

test "an opening that's too tiring is pointed out" {
  var evening = Evening(Dancer.holding([5]), Dancer.holding([1, 1, 9], stamina: 0))
  for move in [Move.dance([5]), Move.bow_out] { evening.play(move) }
  expect advice(evening, [1, 9]) == "You open. Lay one, two or three cards, in any shape."
  expect advice(evening, [1, 9, 1]) == "That costs 16 stamina, and you have 8."
}

test "a hint that takes the last of the stamina is still affordable" {
  expect hint([1, 4], 3) == "Your cheapest answer is 1, 4, for 3 stamina."
  expect hint([1, 4], 2) == "Your cheapest answer is 1, 4, for 3 stamina, but you have 2. Bow out."
}

// A hand with too few cards is told so, which gives away nothing that can't be counted.
test "an answer always begins with the offer of a bow, in words that give nothing away" (
  deal: u32,
) {
  for record in careless_turns(deal) {
    evening = record.replay() else panic("it was played by the rules")
    call = evening.current.call() else panic("these turns are answers")
    said = advice(evening, [])
    expect said.lower_ascii().contains("bow out") and evening.refusal(:bow_out) is none
    if evening.second.hand.size > call.size { expect said == told([], 20) }
  }
}

test "the buttons' forecasts come true" (deal: u32) {
  for record in careless_turns(deal) {
    before = record.replay() else panic("it was played by the rules")
    var bowed = copy before
    bowed.play(:bow_out)
    conceded = bowed.applause(:first) - before.applause(:first)
    expect bow_forecast(before)
      == "Concede {conceded}, regain {bowed.second.stamina - before.second.stamina}"

    :dance(cards) = thrifty_move(before) else continue
    var danced = copy before
    danced.play(:dance(cards))
    drawn = danced.second.hand.size - (before.second.hand.size - cards.size)
    expect dance_forecast(before, cards)
      == "Spend {before.second.stamina - danced.second.stamina}, draw {drawn}"
  }
}

test "the first dancer is told what the second would be, with the same cards" {
  (tired, fresh) = (Dancer.holding([1, 2, 5, 9], stamina: 7), Dancer.holding([3, 4, 5, 6, 6, 6]))
  var mine = Evening(fresh, tired), theirs = Evening(tired, fresh)
  mine.play(:dance([4, 3]))
  for move in [Move.dance([1]), Move.dance([4, 3])] { theirs.play(move) }
  theirs = theirs.recast(mine.second, mine.first)
  expect theirs.current.turn() == :first
  draft: List<Card> = each([9], [9, 2], [9, 1], [5, 2, 1])
  expect advice(theirs, draft) == advice(mine, draft)
  expect dance_forecast(theirs, [5, 2, 1]) == "Spend 4, draw 1"
  expect bow_forecast(theirs) == "Concede 3, regain 8"
}
