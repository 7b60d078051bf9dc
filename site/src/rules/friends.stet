// Two people who play each other on one screen.
import json { Json }
import unicode
import ./exchange { Side }

pub const longest_name = 10
pub const hints_each = 3

// An accented letter or an emoji is one character, however it was typed.
pub type Name = Text where 1 <= unicode.grapheme_count(it) <= longest_name

// A turn is numbered by how many moves came before it.
pub type Friend { pub readonly name: Name, pub readonly hinted_turns: List<Size> = [] }
  claim @hinted_turns.size <= 3

pub Friend is Json

pub type Friends { pub readonly first: Friend, pub readonly second: Friend }
pub Friends is Json

pub type BadNames = too_long(side: Side) | alike

// What a dancer is called who gives no name.
pub table stand_in(side: Side) -> Str {
  :first  => "Dancer 1"
  :second => "Dancer 2"
}

// Takes the names as they were typed.
pub fn Friends.named(first: Str, second: Str) -> Friends {
  one = tidy(first, stand_in(:first)) else fail BadNames.too_long(:first)
  other = tidy(second, stand_in(:second)) else fail BadNames.too_long(:second)
  if unicode.name_key(one) == unicode.name_key(other) { fail BadNames.alike }
  Friends { first: Friend { name: one }, second: Friend { name: other } }
}

fn tidy(typed: Str, if_blank: Str) -> Name? {
  trimmed = unicode.trim(typed)
  Name.of(if trimmed.is_empty() { if_blank } else { trimmed })
}

pub fn Friends.on(self, side: Side) -> read Friend {
  claim identical(result, match side {
    :first => @first
    :second => @second
  })

  if side == :first { @first } else { @second }
}

// The same two in each other's places, with no hints spent.
pub fn Friends.swapped(self) -> Friends {
  Friends { first: Friend { name: @second.name }, second: Friend { name: @first.name } }
}

pub fn Friend.hints_left(self) -> Int { hints_each - @hinted_turns.size }

pub fn Friend.can_have_hint(self, turn: Size) -> Bool {
  @hinted_turns.has(turn) or @hints_left() > 0
}

// Spends a hint on this turn, unless one has been already. Returns whether the hint may be given.
pub fn Friends.take_hint(edit self, side: Side, turn: Size) -> Bool {
  spec before = (old self).on(side).hinted_turns
  claim result == (before.has(turn) or before.size < 3)
  claim if result and not before.has(turn) {
    @on(side).hinted_turns == before + [turn] and @on(side).name == (old self).on(side).name
  } else {
    self == old self
  }

  claim @on(side.other()) == (old self).on(side.other())

  // A hint is never given on a turn that isn't on the list, and the list has room for only three.
  claim if result { @on(side).hinted_turns.has(turn) }

  edit friend = if side == :first { @first } else { @second }
  if not friend.can_have_hint(turn) { return false }
  if not friend.hinted_turns.has(turn) { friend.hinted_turns.push(turn) }
  true
}

// Whether `later` has the same two in the same places, with every hint that they've spent here.
pub fn Friends.is_carried_on_by(self, later: Friends) -> Bool {
  Side.all.all(side => {
    (now, then) = (@on(side), later.on(side))
    now.name == then.name and now.hinted_turns.all(turn => then.hinted_turns.has(turn))
  })
}
