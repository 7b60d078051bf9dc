// The evening that's being played, and the pace at which it's shown.
import ./music
import ./rules/company { Company }
import ./rules/evening as rules { Evening, Move }
import ./rules/exchange { Exchange, Side, longest_opening }
import ./rules/friends as pairs { Friends }
import ./rules/hindsight { Hindsight }
import ./rules/cheapest
import ./rules/record { dealt }
import ./rules/rivals { Rival }
import ./rules/sequence { Card }
import ./saving

pub const beat_length = 420ms
const thinking_time = 800ms

// A move takes effect at once. `dancing` then shows it a card at a time, and `bowed` waits for the
// player to go on. Between friends, each turn is `covered` until its dancer asks to see their hand.
pub type Phase =
  | welcome
  | covered
  | choosing
  | thinking(Rival)
  | dancing(beat: Size)
  | bowed
  | finale

pub var evening = dealt(0)
pub var phase = Phase.welcome

// The positions in the player's hand of the cards that they've laid so far, in order.
pub var picked: List<Int> = []

// While a hint is `given`, `picked` is just as it left it, which is empty if it found no answer.
pub type Hinting = unasked | given | withheld
pub var hinting = Hinting.unasked

// What the last person to bow out missed, until they've been told it and have gone on. One is
// enough for two friends, since the other can't bow out before this one has had a turn.
var hindsight: Hindsight? = none

// What would be saved always replays to the evening on the screen.
tested claim saving.record.replay() is some(replayed)
  and (replayed.past, replayed.current) == (@evening.past, @evening.current)
  and (replayed.second.hand, replayed.first.hand) == (@evening.second.hand, @evening.first.hand)

// No card is laid twice, and none is left laid once the turn is over or covered.
tested claim @picked.all(at => @picked.count(other => other == at) == 1)
tested claim @picked.is_empty() or @phase is :choosing

pub live company = saving.record.company
live hides_hands = @company.hides_hands()

// Whose cards the tray holds.
pub live player: Side = if is_played(:first) { @evening.current.turn() } else { :second }
live held = @evening.dancer(@player).hand

// The hand that may be seen. A friend's is there only from when it's shown until they move.
pub live hand: List<Card>? = if @is_choosing or not @hides_hands { @held } else { none }

// What a friend missed gives away cards that they still hold, so it waits until their hand is
// shown, unless the evening is over.
pub live told: Hindsight? = match @phase {
  :bowed if not @hides_hands or @evening.winner() is not none => @hindsight
  :choosing if @hindsight?.side == @player => @hindsight
  else => none
}

// It never shows while a hand that's still in play is covered, or once a card has been laid.
tested claim if @told is not none {
  (@hand is not none or @evening.winner() is not none) and @picked.is_empty()
}

pub live draft: List<Card> = cheapest.cards_at(@held, @picked)
pub live is_choosing = @phase is :choosing
pub live can_dance = @is_choosing and @evening.refusal(:dance(@draft)) is none
pub live can_bow = @is_choosing and @evening.refusal(:bow_out) is none

pub live can_hint = @is_choosing
  and @evening.current.call() is not none
  and (@company.friend_on(@player)?.can_have_hint(saving.record.moves.size) else true)

// A friend is given a hint only on a turn that it's been spent on.
tested claim if @hinting is :given and @company is :friends(friends) {
  friends.on(@player).hinted_turns.has(saving.record.moves.size)
}

live longest_draft = @evening.current.call().map(call => call.size + 1) else longest_opening
pub live can_pick = @is_choosing and @picked.size < @longest_draft

// An exchange that's over stays on show until the player goes on.
pub live exchange_index = @evening.past.size - Int(@phase is :bowed | :finale)
pub live shown: Exchange = @evening.past.get(@exchange_index) else @evening.current

// Which card of the latest sequence is being danced.
pub live beat: Int? = if @phase is :dancing(at) { at } else { none }

// Whether somebody at this screen moves for this side.
pub fn is_played(side: Side) -> Bool { @company.rival_on(side) is none }

pub fn label_of(side: Side) -> Text { @company.name_of(side) else "You" }

task step_back {
  run while saving.is_overtaken and @evening.winner() is none

  leave()
}

pub fn rematch() { begin(@company.for_rematch()) }

// Starts a new evening, in place of the saved one. If that's unfinished, it asks first.
pub action begin(chosen: Company) {
  skip if running

  if await saving.may_start() { open(saving.start(chosen)) }
}

pub fn resume() {
  if saving.load() is some(kept) { open(kept) }
}

fn open(take opened: Evening) {
  @evening = opened
  @hindsight = none
  clear()
  go_on()
}

pub fn leave() {
  put_hand_away()
  @phase = :welcome
}

// What hasn't been told yet is kept.
fn dismiss_told() {
  if @told is not none { @hindsight = none }
}

pub fn go_on() {
  dismiss_told()
  @phase = match @company.rival_on(@evening.current.turn()) {
    _ if @evening.winner() is not none => :finale
    some(rival) => :thinking(rival)
    none if @hides_hands => :covered
    none => :choosing
  }
}

pub fn show_hand() {
  // This turn may have been played in another tab.
  saving.catch_up()
  if saving.is_overtaken { return leave() }
  if @phase is :covered { @phase = :choosing }
}

// A page that's put out of sight is kept as it is, and either friend may be the one to come back.
task cover_when_left {
  run while @hides_hands and @is_choosing

  while Window.is_visible() { await Window.wait_for(["visibilitychange"]) }
  put_hand_away()
  @phase = :covered
}

// Lays the card at this position in the hand, or takes it back if it's already laid.
pub fn toggle(at: Int) {
  @hinting = :unasked
  if @picked.has(at) {
    @picked.retain(other => other != at)
  } else if @can_pick {
    dismiss_told()
    @picked.push(at)
    music.pluck(@held[at])
  }
}

// Lays a card with this number, if there's one left in the hand and room for it.
pub fn lay(card: Card) {
  if not @can_pick { return }
  for at in 0..@held.size {
    if @held[at] == card and not @picked.has(at) { return toggle(at) }
  }
}

pub fn clear() {
  @picked = []
  @hinting = :unasked
}

// A note that rang on would tell a friend which card had been laid.
fn put_hand_away() {
  clear()
  if @hides_hands { music.damp() }
}

// Lays the cheapest answer in place of whatever was laid.
pub fn hint() {
  if not @can_hint { return }
  call = @evening.current.call() else return
  if @company is :friends(friends) and not pay_for_hint(friends) { return }
  @picked = cheapest.places(call, @held)
  @hinting = :given
  if not @picked.is_empty() { dismiss_told() }
  for card in @draft { music.pluck(card) }
}

// Saves a friend's hint as spent, and returns whether it can be given.
fn pay_for_hint(take pair: Friends) -> Bool {
  if not pair.take_hint(@player, saving.record.moves.size) { return false }
  match saving.spend_hint(pair) {
    :saved => return true
    :overtaken => leave()
    :failed => @hinting = :withheld
  }

  false
}

pub fn dance() {
  if @can_dance { play(:dance(@draft)) }
}

pub fn bow_out() {
  if not @can_bow { return }
  @hindsight = Hindsight(@evening)
  play(:bow_out)
}

fn play(move: Move) {
  put_hand_away()
  @evening.play(move) catch _ { panic("a move is checked before it's played") }
  saving.add_move(move)
  if saving.is_overtaken { return leave() }

  @phase = if move is :bow_out { :bowed } else { :dancing(0) }
  if @evening.winner() == :second and @company is :rival(rival) { saving.remember_win(rival) }
}

// All waiting is here, so leaving an evening stops whatever was about to happen in it.
task keep_time {
  restart on @phase

  match @phase {
    :thinking(rival) => {
      await sleep(thinking_time)
      play(rival.choose(@evening))
    }
    :dancing(beat) => {
      cards = @shown.call() else panic("a dance has just been played")
      music.accompany(cards[beat])
      await sleep(beat_length)
      if beat + 1 < cards.size { @phase = :dancing(beat + 1) } else { go_on() }
    }
    else => {}
  }
}
