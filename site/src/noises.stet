// The game's sounds, which are all made by oscillators.
import browser
import storage

pub type Sound = yelp(voice: Int) | thud | oof | fanfare

// A notice would cover a phone's buttons.
live setting = storage.slot("runaway-cheese.sound", true, shows_notice: false)
pub live is_on = @setting.value

var audio: AudioContext? = none

pub fn toggle() { @setting.set(not @is_on) }

// A browser only allows sound to start during a click or a key press, so call this in one.
pub fn wake() {
  if @is_on and @audio is none and window.supports("AudioContext") { @audio = AudioContext() }
}

pub fn make(sound: Sound) {
  match sound {
    :yelp(voice) => {
      pitch = 330.0 + 55.0 * F64(voice % 5)
      slide(pitch, pitch * 2.2, 0.18, volume: 0.1)
    }
    :thud => slide(150.0, 45.0, 0.18, volume: 0.4)
    :oof => slide(300.0, 110.0, 0.25, volume: 0.25)
    :fanfare => {
      for i, pitch in [392.0, 523.25, 659.25, 783.99, 1046.5] {
        slide(pitch, pitch, 0.5, volume: 0.12, delay: 0.09 * F64(i))
      }
    }
  }
}

// One note that slides between two pitches as it fades. Pitches are in hertz, and times in seconds.
fn slide(from: F64, to: F64, length: F64, volume: F64 = 0.2, delay: F64 = 0.0) {
  if not @is_on { return }
  context = @audio else return
  start = context.current_time + delay
  tone = OscillatorNode(context, type: :triangle)
  tone.frequency.set_value_at_time(from, start)
  tone.frequency.exponential_ramp_to_value_at_time(to, start + length)
  fade = GainNode(context)
  fade.gain.set_value_at_time(volume, start)
  fade.gain.exponential_ramp_to_value_at_time(0.001, start + length)
  tone.connect(fade)
  fade.connect(context.destination)
  tone.start(start)
  tone.stop(start + length)
}
