// The game's sounds, which are all short sliding tones.
import browser
import storage

live muted = storage.slot("juice-in-orbit.muted", false)
pub live is_muted = @muted.value

pub data Tone { from: F64, to: F64, length: F64, delay: F64, volume: F64 }

// A speaker is silent until it has been woken.
pub port Speaker {
  wake()
  play(tone: Tone)
}

// A browser only allows sound that's set up during a click or a key press, and a finger counts only
// as it lifts. These listeners capture, so they run ahead of the snip that the same press makes.
pub fn wake_at_any_press() {
  document.on_pointerdown(down => if down.pointer_type == "mouse" { Speaker.wake() }, capture: true)
  document.on_pointerup(_ => Speaker.wake(), capture: true)
  document.on_click(_ => Speaker.wake(), capture: true)
  document.on_keydown(down => if down.key is " " | "Enter" { Speaker.wake() }, capture: true)
}

pub fn toggle() { @muted.set(not @is_muted) }

// The thread twangs, and each new piece rings at its own pitch.
pub fn snap(pieces: [Size]) {
  tone(1900.0, 500.0, length: 0.05, volume: 0.1)
  for i, drops in pieces {
    tone(pitch_of(drops), pitch_of(drops) * 1.8, delay: 0.04 + 0.08 * F64(i))
  }
}

pub fn merge(drops: Int) {
  tone(pitch_of(drops) * 1.5, pitch_of(drops) * 0.6, length: 0.3)
}

// There's a rising note for each star, or a groan if there are none.
pub fn verdict(stars: Int) {
  if stars == 0 { tone(260.0, 150.0, length: 0.7) }
  for i, pitch in [523.25, 659.25, 783.99][..stars] {
    tone(pitch, pitch, length: 0.6, delay: 0.13 * F64(i))
  }
}

// Like its wobble, a blob's voice is higher the smaller it is.
fn pitch_of(drops: Int) -> F64 { 2400.0 / (F64(drops) + 4.0).sqrt() }

fn tone(from: F64, to: F64, length: F64 = 0.16, delay: F64 = 0.0, volume: F64 = 0.2) {
  if not @is_muted { Speaker.play(Tone { from, to, length, delay, volume }) }
}

var audio: AudioContext? = none

pub data BrowserSpeaker {}

pub BrowserSpeaker is Speaker {
  fn wake(self) {
    if sound.audio is none and window.supports("AudioContext") { sound.audio = AudioContext() }
  }

  fn play(self, tone: Tone) {
    context = sound.audio else return
    start = context.current_time + tone.delay
    voice = OscillatorNode(context, type: :sine)
    voice.frequency.set_value_at_time(tone.from, start)
    voice.frequency.exponential_ramp_to_value_at_time(tone.to, start + tone.length)
    loudness = GainNode(context)
    loudness.gain.set_value_at_time(0.001, start)
    loudness.gain.exponential_ramp_to_value_at_time(tone.volume, start + 0.01)
    loudness.gain.exponential_ramp_to_value_at_time(0.001, start + tone.length)
    voice.connect(loudness)
    loudness.connect(context.destination)
    voice.start(start)
    voice.stop(start + tone.length)
  }
}
