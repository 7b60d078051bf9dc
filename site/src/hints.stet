// The Hint button. It's free against a rival, and a friend pays with one of their three.
import ./draft
import ./game
import ./rules/cheapest
import ./rules/friends { Friend, Friends }
import ./saving

// While a hint is `given`, the draft is just as it left it, which is empty if it found no answer.
// One is `withheld` if it couldn't be saved as spent.
pub type Status = unasked | given | withheld
pub var status = Status.unasked

// Who would pay for a hint now, or none if it's free.
pub live payer: Friend? = game.company.friend_on(game.player)
live turn = saving.record.moves.size

pub live can_give = game.is_choosing
  and game.evening.current.call() is not none
  and (@payer?.can_have_hint(@turn) else true)

// A friend is given a hint only on a turn that it's been spent on.
tested claim if @status is :given and @payer is some(friend) { friend.hinted_turns.has(@turn) }

// Lays the cheapest answer.
pub fn give() {
  if not @can_give { return }
  call = game.evening.current.call() else return
  if game.company is :friends(friends) and not charge(friends) { return }
  draft.lay_instead(cheapest.places(call, game.evening.mover().hand))
  @status = :given
}

// Saves a friend's hint as spent, and returns whether it can be given.
fn charge(take friends: Friends) -> Bool {
  if not friends.take_hint(game.player, @turn) { return false }
  match saving.spend_hint(friends) {
    :saved => return true
    :overtaken => game.leave()
    :failed => @status = :withheld
  }

  false
}

pub fn dismiss() { @status = :unasked }
