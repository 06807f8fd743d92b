// The game's few sounds, all made from plain tones.
import browser
import storage

// The library's notice of a failed save would cover the pads. The choice still lasts for the visit.
live muted = storage.slot("muted", false, shows_notice: false)
pub live is_on = not @muted.value

var audio: AudioContext? = none

pub fn toggle() { @muted.set(@is_on) }

// A browser allows sound only after a click or a key press, so call this from one.
pub fn wake() {
  if @audio is none and window.supports("AudioContext") { @audio = AudioContext() }
}

pub fn chime() {
  play(784.0, 0.9, 0.07)
  play(622.0, 1.2, 0.07, delay: 0.28)
}

pub fn count(is_go: Bool) {
  play(if is_go { 1046.0 } else { 523.0 }, 0.3, 0.1)
}

// Hail rings on a bare roof, and grows duller as the heap deepens.
pub fn patter(load: Int) {
  play(F64(2400 - 16 * load + Random.below(500)), 0.04, 0.035, wave: :triangle)
}

pub fn spill() { play(F64(3000 + Random.below(2500)), 0.07, 0.02) }

pub fn bump() {
  for frequency in [82.0, 131.0, 213.0] { play(frequency, 0.5, 0.14, wave: :triangle) }
}

pub fn fanfare() {
  for i, frequency in [440.0, 523.0, 587.0, 659.0, 784.0, 880.0] {
    play(frequency, 0.7, 0.09, delay: F64(i) * 0.11, wave: :triangle)
  }
}

fn play(
  frequency: F64,
  seconds: F64,
  loudness: F64,
  delay: F64 = 0.0,
  wave: OscillatorType = :sine,
) {
  if not @is_on { return }
  context = @audio else return
  start = context.current_time + delay
  tone = OscillatorNode(context, frequency: frequency, type: wave)
  volume = GainNode(context)
  volume.gain.set_value_at_time(loudness, start)
  volume.gain.exponential_ramp_to_value_at_time(0.001, start + seconds)
  tone.connect(volume)
  volume.connect(context.destination)
  tone.start(start)
  tone.stop(start + seconds)
}
