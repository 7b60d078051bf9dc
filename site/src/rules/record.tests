import ./rivals/options { thrifty_move }

test "a saved evening comes back as it was, at every move" (deal: u32) {
  var evening = dealt(deal), record = Record { company: :rival(:fox), deal }
  while evening.past.size < 2 {
    move = thrifty_move(evening)
    evening.play(move)
    record.moves.push(move)
    again = json.decode<Record>(json.encode(record)).replay() else panic("it wasn't replayed")
    expect (again.past, again.current) == (evening.past, evening.current)
    expect (again.second.hand, again.second.stamina)
      == (evening.second.hand, evening.second.stamina)
    expect (again.first.hand, again.first.stamina) == (evening.first.hand, evening.first.stamina)
  }
}

test "a record that breaks the rules isn't replayed" {
  expect Record { company: :rival(:fox), deal: 1, moves: [:bow_out] }.replay() is none
  expect Record { company: :rival(:fox), deal: 1, moves: [:dance([1, 1, 1, 1])] }.replay() is none
}

test "a save is written as it always has been, and is read as the same evening" {
  text = `{"rival":"fox","deal":16,"moves":[{"dance":[4,3,5]},{"dance":[5,1,2,1]},"bow_out"]}`
  record = json.decode<Record>(text)
  expect json.encode(record) == text
  evening = record.replay() else panic("it wasn't replayed")
  expect (evening.applause(:second), evening.second.stamina, evening.first.stamina) == (7, 18, 20)
  expect evening.second.hand == [4, 4, 6, 7, 7, 7, 9, 9]
}

test "a save between friends is written like this, and has at most three hints for each" {
  first = `"first":{"name":"Sol","hinted_turns":[]}`
  second = `"second":{"name":"Luna","hinted_turns":[1,3,7]}`
  text = "\{\"friends\":\{{first},{second}},\"deal\":16,\"moves\":[]}"
  expect json.encode(json.decode<Record>(text)) == text
  expect json.try_decode<Record>(text.replace("1,3,7", "1,3,7,9")) is none
}

test "a save has either a rival or two friends, whose names have to be valid" {
  friends = `"friends":{"first":{"name":"Sol"},"second":{"name":"Luna"}}`
  expect json.try_decode<Record>("\{{friends},\"deal\":16}") is not none
  expect json.try_decode<Record>("\{{friends.replace("Sol", "")},\"deal\":16}") is none
  expect json.try_decode<Record>("\{{friends},\"rival\":\"fox\",\"deal\":16}") is none
  expect json.try_decode<Record>(`{"deal":16}`) is none
}

test "a record reads back as it was written, whoever it's with" (rival: Rival, deal: u32) {
  for company in [Company.rival(rival), Company.friends(Friends.named("Sol", "Luna"))] {
    record = Record { company, deal, moves: [:dance([4, 3, 5]), :bow_out] }
    expect json.decode<Record>(json.encode(record)) == record
  }
}

test "a record that goes on after the evening is over isn't replayed" {
  var evening = dealt(2), record = Record { company: :rival(:fox), deal: 2 }
  while evening.winner() is none {
    move = thrifty_move(evening)
    evening.play(move)
    record.moves.push(move)
  }

  expect record.replay() is not none
  record.moves.push(thrifty_move(evening))
  expect record.replay() is none
}

test "a save gives way only to the same evening with all of its moves" {
  kept = Record { company: :rival(:fox), deal: 16, moves: [:dance([4, 3, 5]), :bow_out] }
  expect kept.gives_way_to(kept)
  expect kept.gives_way_to(Record { ..kept, moves: kept.moves + [:dance([7])] })
  expect not kept.gives_way_to(Record { ..kept, moves: [:dance([4, 3, 5])] })
  expect not kept.gives_way_to(Record { ..kept, moves: [:dance([4, 3, 5]), :dance([5, 1, 2, 1])] })
  expect not kept.gives_way_to(Record { ..kept, deal: 17 })
  expect not kept.gives_way_to(Record { ..kept, company: :rival(:condor) })

  shared = Record { company: :friends(Friends.named("Sol", "Luna")), deal: 16, moves: kept.moves }
  expect shared.gives_way_to(shared)
  expect not kept.gives_way_to(shared) and not shared.gives_way_to(kept)
  expect not shared.gives_way_to(Record {
    ..shared,
    company: :friends(Friends.named("Luna", "Sol")),
  })
}
