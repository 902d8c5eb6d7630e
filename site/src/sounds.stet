// The game's few sounds, which are made on the spot.
import browser
import storage

live setting = storage.slot("ducklings-sound", true)

pub live is_on = @setting.value

// A browser allows sound only after a click or a key press, so this is made for the first one.
var audio: AudioContext? = none

pub fn toggle() { @setting.set(not @is_on) }

// Two knocks on a wooden clapper.
pub fn call() {
  for delay in [0.0, 0.13] { play(880.0, 520.0, 0.07, delay: delay, volume: 0.16) }
}

pub fn peeps() {
  for i in 0..4 {
    play(2300.0 + 160.0 * F64(i), 3200.0, 0.09, delay: 0.15 * F64(i), volume: 0.05)
  }
}

pub fn quacks() {
  for delay in [0.0, 0.22] {
    play(420.0, 270.0, 0.17, delay: delay, volume: 0.05, wave: :sawtooth)
  }
}

pub fn evening_bell() {
  for pitch in [392.0, 588.0] { play(pitch, pitch, 1.8, volume: 0.035, wave: :sine) }
}

pub fn fanfare() {
  for i, pitch in [523.0, 659.0, 784.0, 1047.0] { play(pitch, pitch, 0.9, delay: 0.16 * F64(i)) }
}

// Plays a note that slides from one pitch to another as it dies away.
fn play(
  from: F64,
  to: F64,
  seconds: F64,
  delay: F64 = 0.0,
  volume: F64 = 0.1,
  wave: OscillatorType = :triangle,
) {
  if not @is_on { return }
  if @audio is none and window.supports("AudioContext") { @audio = AudioContext() }
  context = @audio else return
  start = context.current_time + delay
  tone = OscillatorNode(context, type: wave)
  tone.frequency.set_value_at_time(from, start)
  tone.frequency.exponential_ramp_to_value_at_time(to, start + seconds)
  loudness = GainNode(context)
  loudness.gain.set_value_at_time(volume, start)
  loudness.gain.exponential_ramp_to_value_at_time(0.001, start + seconds)
  tone.connect(loudness)
  loudness.connect(context.destination)
  tone.start(start)
  tone.stop(start + seconds)
}
