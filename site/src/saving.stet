// What the browser keeps, and which tab may save it. Nothing here changes the screen, so whoever
// finds that this tab `is_overtaken` has to leave the evening.
import json
import storage
import widgets/dialog
import ./rules/company { Company }
import ./rules/evening { Evening, Move }
import ./rules/friends { Friends }
import ./rules/record as records { Record }
import ./rules/rivals { Rival }
import ./wording

const slot_key = "evening"

// The one saved evening, which all tabs share.
live slot = storage.slot(slot_key, records.blank)

// The evening that this tab is playing.
pub var record = records.blank

// Whether another tab has saved something that this one would erase if it played on.
pub live is_overtaken = @record.is_begun() and not @slot.value.gives_way_to(@record)

// Who the saved evening is with, if it's begun and isn't over.
pub live waiting: Company? = if is_unfinished(@slot.value) { @slot.value.company } else { none }

// Whether the saved evening is over. It may have been left before its solo.
pub live has_solo = @slot.value.replay()?.winner() is not none

live stars = storage.slot("beaten", List<Rival>())

fn is_unfinished(kept: Record) -> Bool {
  kept.is_begun() and kept.replay() is some(replayed) and replayed.winner() is none
}

// A tab that was frozen may not have heard what the others have saved.
pub fn catch_up() { @slot.read_again() }

// Whether a new evening may take the saved one's place. If that's unfinished, it asks.
pub fn may_start() -> Bool {
  // Another tab may play on while the question is open, and then the answer no longer holds.
  var given_up: Record? = none
  loop {
    catch_up()
    if not is_unfinished(@slot.value) or given_up == @slot.value { return true }
    given_up = @slot.value
    question = wording.giving_up(@slot.value.company)
    if not await dialog.confirm(question, accept: "Start a new one", decline: "Keep it") {
      return false
    }
  }
}

// Deals a new evening, and saves it in place of whatever is there.
pub fn start(company: Company) -> Evening {
  @record = Record { company, deal: u32(Random.below(1 << 32)) }
  @slot.set(@record)
  records.dealt(@record.deal)
}

// Takes up the saved evening, unless it's damaged.
pub fn load() -> Evening? {
  catch_up()
  evening = try @slot.value.replay()
  @record = @slot.value
  evening
}

pub fn add_move(move: Move) {
  @record.moves.push(move)
  save_unless_overtaken()
}

pub type Outcome = saved | overtaken | failed

// Saves the friends with a hint spent. Unlike a move, that's undone if it fails.
pub fn spend_hint(charged: Friends) -> Outcome {
  before = @record
  @record.company = :friends(charged)
  save_unless_overtaken()
  if @is_overtaken { return :overtaken }

  // If the save failed, and left this evening in the browser, a reload would win the hint back.
  if found_by_a_reload() is some(kept)
      and kept.is_carried_on_by(before)
      and kept.company != @record.company {
    @record = before
    @slot.set(before)
    return :failed
  }

  :saved
}

fn save_unless_overtaken() {
  played = @record
  @slot.change(it => if it.gives_way_to(played) { it = copy played })
}

// The slot differs from this while it's holding a save that failed.
fn found_by_a_reload() -> Record? { json.try_decode<Record>(try Storage.get(:local, slot_key)) }

pub fn is_beaten(rival: Rival) -> Bool { @stars.value.has(rival) }

pub fn remember_win(loser: Rival) {
  @stars.change(it => if not it.has(loser) { it.push(loser) })
}
