// The two notes that announce a call.
import browser

// A browser allows sound only after a press, so the first chime has to come from one.
var audio: AudioContext? = none

pub fn ring() {
  if @audio is none and window.supports("AudioContext") { @audio = AudioContext() }
  context = @audio else return
  play_note(context, 659.25, context.current_time)
  play_note(context, 523.25, context.current_time + 0.35)
}

fn play_note(context: AudioContext, frequency: F64, start: F64) {
  tone = OscillatorNode(context, frequency: frequency, type: :triangle)
  volume = GainNode(context)
  volume.gain.set_value_at_time(0.3, start)
  volume.gain.exponential_ramp_to_value_at_time(0.001, start + 1.2)
  tone.connect(volume)
  volume.connect(context.destination)
  tone.start(start)
  tone.stop(start + 1.2)
}
