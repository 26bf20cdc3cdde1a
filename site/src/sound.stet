// The cabin's noises, which are all synthesized.
import browser
import random
import storage

live muted = storage.slot("muted", false)

pub live is_on = not @muted.value

var audio: AudioContext? = none

pub fn toggle() { @muted.set(@is_on) }

pub fn click() { tone(1400.0, 0.0, 0.04) }
pub fn hiss(seconds: F64) { noise(1800.0, 0.16, seconds) }
pub fn crunch() { noise(220.0, 1.0, 1.4) }

pub fn fanfare() {
  for at, frequency in [392.0, 523.25, 659.25, 784.0] { tone(frequency, 0.13 * F64(at), 0.9) }
}

fn speaker() -> AudioContext? {
  // Sounds that were made before the first click would be held back, and then all play at once.
  if not @is_on or not navigator.user_activation.has_been_active { return none }
  if @audio is none and window.supports("AudioContext") { @audio = AudioContext() }
  @audio
}

fn tone(frequency: F64, delay: F64, seconds: F64) {
  context = speaker() else return
  start = context.current_time + delay
  source = OscillatorNode(context, frequency: frequency, type: :triangle)
  source.connect(fader(context, 0.12, start, seconds))
  source.start(start)
  source.stop(start + seconds)
}

fn noise(cutoff: F64, volume: F64, seconds: F64) {
  context = speaker() else return
  buffer =
    AudioBuffer(length: (seconds * context.sample_rate).ceil(), sample_rate: context.sample_rate)
  var rng = random.new(1)
  buffer.copy_to_channel(
    Float32Array(List.filled_by(buffer.length, _ => F32(rng.float() * 2.0 - 1.0))),
    0,
  )
  source = AudioBufferSourceNode(context, buffer: buffer)
  filter = BiquadFilterNode(context, frequency: cutoff, type: :lowpass)
  source.connect(filter)
  filter.connect(fader(context, volume, context.current_time, seconds))
  source.start()
}

fn fader(context: AudioContext, volume: F64, start: F64, seconds: F64) -> GainNode {
  node = GainNode(context)
  node.gain.set_value_at_time(volume, start)
  node.gain.linear_ramp_to_value_at_time(0, start + seconds)
  node.connect(context.destination)
  node
}
