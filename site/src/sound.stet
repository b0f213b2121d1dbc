// Plays knocks through Web Audio.
import browser
import ./knocks { Knock }

pub var is_on = false

// A browser allows sound only after a click or a key press, so this is made when it's turned on.
var audio: AudioContext? = none

pub fn toggle() {
  @is_on = not @is_on
  if @audio is none and window.supports("AudioContext") { @audio = AudioContext() }
}

// `rate` is the toy's seconds in each of ours.
pub fn play(knocks: [Knock], rate: F64) {
  if not @is_on { return }
  context = @audio else return
  for knock in knocks {
    // The small lead leaves the browser time to start each one when it's asked to.
    start = context.current_time + 0.02 + knock.delay / rate
    speaker = StereoPannerNode(context, pan: knock.pan)
    speaker.connect(context.destination)

    // A wood block is a short note with a shorter overtone, which isn't in tune with it.
    ring(context, speaker, start, knock.pitch, knock.loudness, 0.07)
    ring(context, speaker, start, knock.pitch * 2.76, knock.loudness / 2.0, 0.02)
  }
}

fn ring(
  context: AudioContext,
  speaker: StereoPannerNode,
  start: F64,
  pitch: F64,
  loudness: F64,
  seconds: F64,
) {
  tone = OscillatorNode(context, frequency: pitch)
  volume = GainNode(context, gain: loudness)
  volume.gain.set_value_at_time(loudness, start)
  volume.gain.exponential_ramp_to_value_at_time(0.0005, start + seconds)
  tone.connect(volume)
  volume.connect(speaker)
  tone.start(start)
  tone.stop(start + seconds)
}
