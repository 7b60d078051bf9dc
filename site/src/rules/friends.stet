// Two people who play each other on one screen.
import json { Json }
import unicode
import ./exchange { Side }

pub const longest_name = 10

// An accented letter or an emoji is one character, however it was typed.
pub type Name = Text where 1 <= unicode.grapheme_count(it) <= longest_name

pub type Friend { pub readonly name: Name }
pub Friend is Json

// The first takes a rival's place, and so opens the evening. The second takes the player's.
pub type Friends { pub readonly first: Friend, pub readonly second: Friend }
pub Friends is Json

pub type BadNames = too_long(side: Side) | alike

// What a dancer is called who gives no name.
pub table stand_in(side: Side) -> Str {
  :rival => "Dancer 1"
  :you   => "Dancer 2"
}

// Takes the names as they were typed.
pub fn Friends.named(first: Str, second: Str) -> Friends {
  one = tidy(first, stand_in(:rival)) else fail BadNames.too_long(:rival)
  other = tidy(second, stand_in(:you)) else fail BadNames.too_long(:you)
  if unicode.name_key(one) == unicode.name_key(other) { fail BadNames.alike }
  Friends { first: Friend { name: one }, second: Friend { name: other } }
}

fn tidy(typed: Str, if_blank: Str) -> Name? {
  trimmed = unicode.trim(typed)
  Name.of(if trimmed.is_empty() { if_blank } else { trimmed })
}

pub fn Friends.on(self, side: Side) -> read Friend {
  if side == :rival { @first } else { @second }
}
