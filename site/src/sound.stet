// The toaster's noises, which are all made of a few fading tones.
import browser
import storage

live muted = storage.slot("sock-dryer-muted", false)
pub live is_on = not @muted.value

// A browser allows sound only after a click or a key press, so this is made for the first tone.
var audio: AudioContext? = none

pub fn toggle() { @muted.set(@is_on) }

// The pitch ends up multiplied by `slide`.
fn tone(hertz: F64, seconds: F64, volume: F64, delay: F64 = 0.0, slide: F64 = 1.0) {
  if not @is_on { return }
  if @audio is none and window.supports("AudioContext") { @audio = AudioContext() }
  context = @audio else return
  start = context.current_time + delay
  oscillator = OscillatorNode(context, type: :triangle)
  oscillator.frequency.set_value_at_time(hertz, start)
  oscillator.frequency.exponential_ramp_to_value_at_time(hertz * slide, start + seconds)
  fader = GainNode(context)
  fader.gain.set_value_at_time(volume, start)
  fader.gain.exponential_ramp_to_value_at_time(0.001, start + seconds)
  oscillator.connect(fader)
  fader.connect(context.destination)
  oscillator.start(start)
  oscillator.stop(start + seconds)
  if context.state == :suspended { wake(context) }
}

// On a phone the first tone comes while a finger is still down, which is too soon to be allowed.
action wake(context: AudioContext) {
  restart if running

  await context.resume() catch _ { return }
}

// Like a string, a longer wire sounds lower.
pub fn twang(length_cm: Int) { tone(70_000.0 / F64(length_cm + 90), 0.12, 0.07) }

pub fn clunk() { tone(170, 0.18, 0.35, slide: 0.3) }

// A spring and a bell, and then a rising note for each star.
pub fn pop(stars: Int) {
  tone(130, 0.25, 0.25, slide: 4)
  tone(1568, 1.3, 0.12, delay: 0.08)
  for i, hertz in [523.25, 659.25, 783.99][..stars] {
    tone(hertz, 0.5, 0.15, delay: 0.6 + 0.16 * F64(i))
  }
}
