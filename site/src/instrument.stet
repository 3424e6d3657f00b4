// What the page's notes are played on. It's a port, so that a test can listen in its place.
import browser

pub port Instrument {
  // A browser allows sound only after a click or a key press, so call this from a handler.
  tune_up()

  // The note starts at once. One that was booked for later might start on a muted page.
  strike(pitch: F64, seconds: F64)
}

var audio: AudioContext? = none

pub data Oscillators {}

pub Oscillators is Instrument {
  fn tune_up(self) {
    if instrument.audio is none and window.supports("AudioContext") {
      instrument.audio = AudioContext()
    }
  }

  fn strike(self, pitch: F64, seconds: F64) {
    context = instrument.audio else return
    start = context.current_time
    tone = OscillatorNode(context, frequency: pitch, type: :triangle)
    volume = GainNode(context, gain: 0.0)
    volume.gain.set_value_at_time(0.14, start)
    volume.gain.exponential_ramp_to_value_at_time(0.001, start + seconds)
    tone.connect(volume)
    volume.connect(context.destination)
    tone.start(start)
    tone.stop(start + seconds)
  }
}
