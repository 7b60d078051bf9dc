// The evening that's being played, and the phases that it goes through on the screen.
import ./draft
import ./missed
import ./music
import ./rules/company { Company }
import ./rules/evening as rules { Evening, Move }
import ./rules/exchange { Exchange, Side }
import ./rules/record { dealt }
import ./rules/rivals { Rival }
import ./rules/sequence { Card }
import ./saving

pub const beat_length = 420ms
const thinking_time = 800ms

// A move takes effect at once. `dancing` then shows it a card at a time, and `bowed` waits for the
// player to go on. Between friends, each turn is `covered` until its dancer asks to see their hand.
pub type Phase =
  | welcome
  | covered
  | choosing
  | thinking(Rival)
  | dancing(beat: Size)
  | bowed
  | finale

pub var evening = dealt(0)
pub var phase = Phase.welcome

// What would be saved always replays to the evening on the screen.
tested claim saving.record.replay() is some(replayed)
  and (replayed.past, replayed.current) == (@evening.past, @evening.current)
  and (replayed.second.hand, replayed.first.hand) == (@evening.second.hand, @evening.first.hand)

pub live company = saving.record.company
live hides_hands = @company.hides_hands()

// Whose cards the tray holds.
pub live player: Side = if is_played(:first) { @evening.current.turn() } else { :second }

// A friend's hand may be seen only from when it's shown until they move.
pub live visible_hand: List<Card>? = if @is_choosing or not @hides_hands {
  @evening.dancer(@player).hand
} else {
  none
}

pub live is_choosing = @phase is :choosing
pub live can_dance = @is_choosing and @evening.refusal(:dance(draft.cards)) is none
pub live can_bow = @is_choosing and @evening.refusal(:bow_out) is none

// An exchange that's over stays on show until the player goes on.
pub live exchange_index = @evening.past.size - Int(@phase is :bowed | :finale)
pub live shown: Exchange = @evening.past.get(@exchange_index) else @evening.current

// Which card of the latest sequence is being danced.
pub live beat: Int? = if @phase is :dancing(at) { at } else { none }

// Whether somebody at this screen moves for this side.
pub fn is_played(side: Side) -> Bool { @company.rival_on(side) is none }

pub fn label_of(side: Side) -> Text { @company.name_of(side) else "You" }

task step_back {
  run while saving.is_overtaken and @evening.winner() is none

  leave()
}

pub fn rematch() { begin(@company.for_rematch()) }

// Starts a new evening, in place of the saved one. If that's unfinished, it asks first.
pub action begin(chosen: Company) {
  skip if running

  if await saving.may_start() { open(saving.start(chosen)) }
}

pub fn resume() {
  if saving.load() is some(kept) { open(kept) }
}

fn open(take opened: Evening) {
  @evening = opened
  missed.forget()
  draft.clear()
  go_on()
}

pub fn leave() {
  put_hand_away()
  @phase = :welcome
}

pub fn go_on() {
  missed.dismiss()
  @phase = match @company.rival_on(@evening.current.turn()) {
    _ if @evening.winner() is not none => :finale
    some(rival) => :thinking(rival)
    none if @hides_hands => :covered
    none => :choosing
  }
}

pub fn show_hand() {
  // This turn may have been played in another tab.
  saving.catch_up()
  if saving.is_overtaken { return leave() }
  if @phase is :covered { @phase = :choosing }
}

// A page that's put out of sight is kept as it is, and either friend may be the one to come back.
task cover_when_left {
  run while @hides_hands and @is_choosing

  while Window.is_visible() { await Window.wait_for(["visibilitychange"]) }
  put_hand_away()
  @phase = :covered
}

// A note that rang on would tell a friend which card had been laid.
fn put_hand_away() {
  draft.clear()
  if @hides_hands { music.damp() }
}

pub fn dance() {
  if @can_dance { play(:dance(draft.cards)) }
}

pub fn bow_out() {
  if not @can_bow { return }
  missed.remember()
  play(:bow_out)
}

fn play(move: Move) {
  put_hand_away()
  @evening.play(move) catch _ { panic("a move is checked before it's played") }
  saving.add_move(move)
  if saving.is_overtaken { return leave() }

  @phase = if move is :bow_out { :bowed } else { :dancing(0) }
  if @evening.winner() == :second and @company is :rival(rival) { saving.remember_win(rival) }
}

// All waiting is here, so leaving an evening stops whatever was about to happen in it.
task keep_time {
  restart on @phase

  match @phase {
    :thinking(rival) => {
      await sleep(thinking_time)
      play(rival.choose(@evening))
    }
    :dancing(beat) => {
      cards = @shown.call() else panic("a dance has just been played")
      music.accompany(cards[beat])
      await sleep(beat_length)
      if beat + 1 < cards.size { @phase = :dancing(beat + 1) } else { go_on() }
    }
    else => {}
  }
}
