// The game's few sounds, which are all made from plain tones.
import browser
import ./memory

// A browser allows sound only after a click or a key press, so this is made for the first tone.
var audio: AudioContext? = none

// The notes of a pentatonic scale, so that any run of them sounds well.
const scale = [262.0, 294.0, 330.0, 392.0, 440.0, 523.0, 587.0, 659.0, 784.0, 880.0]

// Each trader in the loop is a note higher than the last.
pub fn pluck(position: Int) { tone(scale[position], 0.25) }

// Each seat has its own voice.
pub fn shout(seat: Int) {
  tone(150.0 + F64(seat * 7 % 10) * 18.0, 0.16, volume: 0.09, slide: 1.5)
}

pub fn coins(count: Int) {
  for i in 0..=count {
    tone(scale[i % scale.size] * 4.0, 0.3, delay: F64(i) * 0.06, volume: 0.08)
  }
}

pub fn thud() { tone(150.0, 0.35, volume: 0.3, slide: 0.5) }

pub fn whistle() {
  tone(1100.0, 0.18, volume: 0.07, slide: 1.6)
  tone(1100.0, 0.4, delay: 0.2, volume: 0.07, slide: 1.9)
}

pub fn tick() { tone(900.0, 0.05) }

pub fn bell() {
  for strike in 0..3 {
    for overtone in [1.0, 2.0, 2.76, 4.1] {
      tone(520.0 * overtone, 1.8, delay: F64(strike) * 0.3, volume: 0.12 / overtone)
    }
  }
}

// `slide` is what the pitch has been multiplied by when the tone ends.
fn tone(pitch: F64, seconds: F64, delay: F64 = 0.0, volume: F64 = 0.15, slide: F64 = 1.0) {
  if memory.is_muted { return }
  if @audio is none and window.supports("AudioContext") { @audio = AudioContext() }
  context = @audio else return
  start = context.current_time + delay
  voice = OscillatorNode(context, type: :triangle)
  voice.frequency.set_value_at_time(pitch, start)
  voice.frequency.exponential_ramp_to_value_at_time(pitch * slide, start + seconds)
  loudness = GainNode(context)
  loudness.gain.set_value_at_time(volume, start)
  loudness.gain.exponential_ramp_to_value_at_time(0.001, start + seconds)
  voice.connect(loudness)
  loudness.connect(context.destination)
  voice.start(start)
  voice.stop(start + seconds)
}
