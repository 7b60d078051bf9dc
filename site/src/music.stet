// A harp note for each card, so that a sequence's shape can be heard, and the ring of the scissors.
import browser
import storage
import ./rules/sequence { Card }

// A minor pentatonic scale, in hertz.
const pitches = [220.0, 261.63, 293.66, 329.63, 392.0, 440.0, 523.25, 587.33, 659.25]

// Overtones that aren't in tune with each other sound like struck metal.
const blade_overtones = [2730.0, 4110.0, 6350.0]

live muted = storage.slot("muted", false)
pub live is_on = not @muted.value

// A browser allows sound only after a click or a key press, so this is made for the first note.
var audio: AudioContext? = none

// The notes that are ringing all pass through this, so that they can be stopped together.
var ringing: GainNode? = none

// With sound off, the page keeps nothing that could make a sound.
tested claim @is_on or (@audio is none and @ringing is none)

pub fn toggle() { @muted.set(@is_on) }

// Notes that are still ringing stop too, even if it's another tab that turns sound off.
task hush {
  run while not @is_on

  damp()
  context = @audio.take() else return
  await context.close()
}

pub fn damp() {
  if @ringing.take() is some(output) { output.disconnect() }
}

pub fn pluck(card: Card) {
  tone(pitches[card - 1], volume: 0.1, seconds: 1.2)
  tone(pitches[card - 1] * 2.0, volume: 0.025, seconds: 0.5)
}

pub fn accompany(card: Card) {
  pluck(card)
  for delay in [0.0, 0.21, 0.315] {
    for pitch in blade_overtones { tone(pitch, volume: 0.012, seconds: 0.16, delay: delay) }
  }
}

fn tone(pitch: F64, volume: F64, seconds: F64, delay: F64 = 0.0) {
  if not @is_on { return }
  if @audio is none and window.supports("AudioContext") { @audio = AudioContext() }
  context = @audio else return
  output = @ringing else GainNode(context)
  output.connect(context.destination)
  @ringing = output

  start = context.current_time + delay
  source = OscillatorNode(context, frequency: pitch, type: :triangle)
  envelope = GainNode(context, gain: 0.0)
  envelope.gain.set_value_at_time(volume, start)
  envelope.gain.exponential_ramp_to_value_at_time(0.0005, start + seconds)
  source.connect(envelope)
  envelope.connect(output)
  source.start(start)
  source.stop(start + seconds)
}
