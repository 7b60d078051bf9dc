// The winner's closing solo, which needs no answer and costs no stamina.
import ./game
import ./music
import ./rules/sequence { Card }

const trail_length = 8

// The latest cards of the solo. The last is still being danced while `is_dancing`.
pub var trail: List<Card> = []
pub live is_dancing = perform.running

pub fn encore() {
  @trail = []
  perform(game.evening.solo())
}

// A player or a friend who has won can take over at any time, and dance whatever they like.
pub fn improvise(card: Card) {
  if game.evening.winner() is some(winner) and game.is_played(winner) { perform([card]) }
}

action perform(cards: List<Card>) {
  restart if running

  for card in cards {
    if game.phase is not :finale { return }
    if @trail.size == trail_length { _ = @trail.remove(0) }
    @trail.push(card)
    music.accompany(card)
    await sleep(game.beat_length)
  }

  // The last pose is held.
  await sleep(game.beat_length)
}

task begin {
  run while game.phase is :finale

  encore()
}
