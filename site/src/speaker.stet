// Plays a note. It's a port, so that a test can listen.
import browser

// The pitch is in hertz, and the delay in seconds.
pub port Speaker {
  play(pitch: F64, delay: F64)
}

// A browser allows sound only after a click or a key press, so this is made for the first note.
var audio: AudioContext? = none

pub data WebAudio {}

pub WebAudio is Speaker {
  fn play(self, pitch: F64, delay: F64) {
    if speaker.audio is none and window.supports("AudioContext") { speaker.audio = AudioContext() }
    context = speaker.audio else return
    start = context.current_time + delay
    tone = OscillatorNode(context, frequency: pitch, type: :sine)
    volume = GainNode(context)
    volume.gain.set_value_at_time(0.09, start)
    volume.gain.exponential_ramp_to_value_at_time(0.0005, start + 0.9)
    tone.connect(volume)
    volume.connect(context.destination)
    tone.start(start)
    tone.stop(start + 0.9)
  }
}
