fn names(first: Str, second: Str) -> Text {
  friends = Friends.named(first, second)
  "{friends.on(:first).name}|{friends.on(:second).name}"
}

test "spaces around a name are dropped, and a blank one is filled in" {
  expect names(" Sol ", "") == "Sol|Dancer 2"
  expect names("\u{a0}\t", "\u{3000}Ana Luz ") == "Dancer 1|Ana Luz"
  expect names("", " ") == "Dancer 1|Dancer 2"
}

test "a name has at most ten characters, as a reader counts them" {
  expect names("  Abcdefghij  ", "Luna") == "Abcdefghij|Luna"
  expect names("Abcdefghijk", "Luna") fails BadNames.too_long(:first)
  expect names("Sol", "Abcdefghijk") fails BadNames.too_long(:second)
  character = each("ñ", "n\u{303}", "🇵🇪")
  expect names(character.repeat(10), "Luna") == "{character.repeat(10)}|Luna"
  expect names(character.repeat(11), "Luna") fails BadNames.too_long(:first)
}

test "two names have to differ in more than case" {
  (first, second) = each(
    ("Sol", "Sol"),
    ("Sol", " sol"),
    ("dancer 2", ""),
    ("", "DANCER 1"),
    ("ÑUSTA", "n\u{303}usta"),
  )
  expect names(first, second) fails BadNames.alike
  expect names("Ñusta", "Nusta") == "Ñusta|Nusta"
}

test "each friend is given hints on just the first three turns that they ask on" (
  asked: List<(Side, u8)>,
) {
  var friends = Friends.named("Sol", "Luna"), given = Set<(Side, Int)>()
  for (side, number) in asked {
    turn = Int(number % 5)
    is_due = given.has((side, turn)) or given.count(it => it.0 == side) < 3
    expect friends.on(side).can_have_hint(turn) == is_due
    expect friends.take_hint(side, turn) == is_due
    if is_due { given.add((side, turn)) }
    expect friends.on(side).hints_left() == 3 - given.count(it => it.0 == side)
  }
}
