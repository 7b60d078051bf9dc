test "a saved evening comes back as it was, at every move" (deal: u32) {
  var evening = dealt(deal), record = Record { rival: :fox, deal }
  while evening.past.size < 2 {
    move = rivals.thrifty_move(evening)
    evening.play(move)
    record.moves.push(move)
    again = json.decode<Record>(json.encode(record)).replay() else panic("it wasn't replayed")
    expect (again.past, again.current) == (evening.past, evening.current)
    expect (again.you.hand, again.you.stamina) == (evening.you.hand, evening.you.stamina)
    expect (again.rival.hand, again.rival.stamina) == (evening.rival.hand, evening.rival.stamina)
  }
}

test "a record that breaks the rules isn't replayed" {
  expect Record { rival: :fox, deal: 1, moves: [:bow_out] }.replay() is none
  expect Record { rival: :fox, deal: 1, moves: [:dance([1, 1, 1, 1])] }.replay() is none
}
