// Plays tones through Web Audio. It's behind a port, so that a test can listen.
import browser
import ./rules/music { Timbre, Tone }

pub port Speaker {
  // A browser only allows sound that begins with a click, so this is called in one.
  wake()
  play(tone: Tone)

  // Ends every tone that's sounding.
  hush()
}

pub data WebAudio {}

pub WebAudio is Speaker {
  fn wake(self) { start_audio() }

  fn play(self, tone: Tone) { sound(tone) }

  fn hush(self) { fade_out() }
}

const middle_c = 261.63
const release = 0.12

// A tone that's cut off any faster clicks.
const fade = 0.04

var audio: AudioContext? = none

// Every tone since the last hush goes through this.
var outlet: GainNode? = none

// A tone slides up to its pitch from `scoop` times that, and takes `attack` seconds to swell.
data Patch { wave: OscillatorType, scoop: F64, attack: F64, brightness: F64 }

table patch_for(timbre: Timbre) -> Patch {
  :hiccup => Patch { wave: :triangle, scoop: 0.5, attack: 0.01, brightness: 3000.0 }
  :honk   => Patch { wave: :sawtooth, scoop: 0.7, attack: 0.02, brightness: 2200.0 }
  :voice  => Patch { wave: :triangle, scoop: 0.94, attack: 0.04, brightness: 1800.0 }
  :hum    => Patch { wave: :sawtooth, scoop: 1.0, attack: 0.4, brightness: 420.0 }
}

fn start_audio() {
  if @audio is none and window.supports("AudioContext") { @audio = AudioContext() }
}

fn frequency_of(pitch: Int) -> F64 { middle_c * (F64(pitch) / 12.0).exp2() }

fn outlet_of(context: AudioContext) -> GainNode {
  if @outlet is some(outlet) { return outlet }
  fresh = GainNode(context)
  fresh.connect(context.destination)
  @outlet = fresh
  fresh
}

// The tones run out unheard, and later ones get a new outlet.
fn fade_out() {
  closing = @outlet.take() else return
  now = closing.context.current_time
  closing.gain.set_value_at_time(1, now)
  closing.gain.linear_ramp_to_value_at_time(0, now + fade)
}

fn sound(tone: Tone) {
  context = @audio else return
  patch = patch_for(tone.timbre)
  start = context.current_time
  (end, level) = (start + tone.seconds + release, 0.3 * tone.volume)
  frequency = frequency_of(tone.pitch)

  source = OscillatorNode(context, type: patch.wave)
  source.frequency.set_value_at_time(frequency * patch.scoop, start)
  source.frequency.exponential_ramp_to_value_at_time(frequency, start + 0.06)
  throat = BiquadFilterNode(context, type: :lowpass, frequency: patch.brightness)
  volume = GainNode(context)
  volume.gain.set_value_at_time(0, start)
  volume.gain.linear_ramp_to_value_at_time(level, start + patch.attack)
  volume.gain.linear_ramp_to_value_at_time(level * 0.7, start + tone.seconds * 0.7)
  volume.gain.exponential_ramp_to_value_at_time(0.001, end)

  source.connect(throat)
  throat.connect(volume)
  volume.connect(outlet_of(context))
  source.start(start)
  source.stop(end)
}
