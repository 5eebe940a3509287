// A bicycle bell: two quick strikes on a dome whose overtones aren't in tune with each other.
import browser

const overtones = [(2093.0, 0.1), (2104.0, 0.06), (5230.0, 0.025), (7010.0, 0.012)]

pub var is_on = true

// A browser allows sound only after a click or a key press, so this is made for the first ring.
var audio: AudioContext? = none

pub fn toggle() { @is_on = not @is_on }

pub fn play() {
  if @is_on { Bell.sound() }
}

// A test can't hear the page, so the sound goes through a port, where a test can count it.
pub port Bell {
  sound()
}

pub data AudioBell {}

pub AudioBell is Bell {
  fn sound(self) { strike_twice() }
}

fn strike_twice() {
  if @audio is none and window.supports("AudioContext") { @audio = AudioContext() }
  context = @audio else return
  for delay in [0.0, 0.11] {
    for (frequency, loudness) in overtones {
      strike(context, frequency, loudness, context.current_time + delay)
    }
  }
}

fn strike(context: AudioContext, frequency: F64, loudness: F64, time: F64) {
  tone = OscillatorNode(context, frequency: frequency)
  volume = GainNode(context)
  volume.gain.set_value_at_time(loudness, time)
  volume.gain.exponential_ramp_to_value_at_time(0.0002, time + 1.3)
  tone.connect(volume)
  volume.connect(context.destination)
  tone.start(time)
  tone.stop(time + 1.3)
}
