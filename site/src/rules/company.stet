// Who an evening is with, and what follows from that.
import ./exchange { Side }
import ./friends { Friend, Friends }
import ./rivals { Rival }

// One player against a rival, or two friends against each other.
pub type Company = rival(Rival) | friends(Friends)

// The rival who moves for this side, or none if somebody at the screen does.
pub fn Company.rival_on(self, side: Side) -> Rival? {
  if self is :rival(rival) and side == :first { rival } else { none }
}

pub fn Company.friend_on(self, side: Side) -> Friend? {
  if self is :friends(friends) { friends.on(side) } else { none }
}

// What this side's dancer is called. A rival's challenger has no name, and is called "you".
pub fn Company.name_of(self, side: Side) -> Text? {
  match self {
    :rival(rival) => if side == :first { rival.title } else { none }
    :friends(friends) => friends.on(side).name
  }
}

// Whether a hand has to be kept from somebody else at the screen.
pub fn Company.hides_hands(self) -> Bool { self is :friends(_) }

pub fn Company.for_rematch(self) -> Company {
  match self {
    :rival(rival) => :rival(rival)
    :friends(friends) => :friends(friends.swapped())
  }
}

// Whether `later` is the same company, with every hint that's been spent in this one.
pub fn Company.is_carried_on_by(self, later: Company) -> Bool {
  match self {
    :rival(rival) => later == :rival(rival)
    :friends(now) => later is :friends(then) and now.is_carried_on_by(then)
  }
}
