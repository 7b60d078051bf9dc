import ../evenings { careless_turns }
import ../model { every_answer, price }
import ./dancer { Dancer }

test "it's the first of the cheapest answers, of all that the hand had" (deal: u32) {
  for record in careless_turns(deal) {
    before = record.replay() else panic("it was played by the rules")
    call = before.current.call() else panic("these turns are answers")
    missed = Hindsight(before)
    expect missed.answer == (every_answer(call, before.second.hand).min_by(price) else [])
    expect (missed.side, missed.stamina) == (Side.second, before.second.stamina)
  }
}

test "it's about whichever dancer bows out" {
  var played = Evening(Dancer.holding([1, 2, 5, 9], stamina: 3), Dancer.holding([4, 6]))
  played.play(:dance([1]))
  played.play(:dance([6, 4]))
  played = played.recast(Dancer.holding([2, 5, 9], stamina: 3), played.second)
  expect Hindsight(played) == Hindsight { side: :first, answer: [9, 5, 2], stamina: 3 }
}
