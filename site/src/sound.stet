// The game's few noises, which are all synthesized.
import browser
import random
import storage
import ./words { Letter, is_vowel }

live setting = storage.slot("sound", true)
pub live is_on = @setting.value

// A browser allows sound only after a click or a key press, so this is made for the first noise.
var audio: AudioContext? = none

pub fn toggle() { @setting.set(not @is_on) }

fn speaker() -> AudioContext? {
  if not @is_on { return none }
  if @audio is none and window.supports("AudioContext") { @audio = AudioContext() }
  @audio
}

// A volume that swells to `peak` and dies away. The times are in seconds from now.
fn swell(context: AudioContext, peak: F64, begins: F64, peaks: F64, ends: F64) -> GainNode {
  now = context.current_time
  volume = GainNode(context, gain: 0.0)
  volume.gain.set_value_at_time(0.0, now + begins)
  volume.gain.linear_ramp_to_value_at_time(peak, now + peaks)
  volume.gain.exponential_ramp_to_value_at_time(0.001, now + ends)
  volume.connect(context.destination)
  volume
}

fn note(frequency: F64, delay: F64 = 0.0, length: F64 = 0.14) {
  context = speaker() else return
  tone = OscillatorNode(context, frequency: frequency, type: :triangle)
  tone.connect(swell(context, 0.16, delay, delay + 0.008, delay + length))
  tone.start(context.current_time + delay)
  tone.stop(context.current_time + delay + length)
}

// A consonant thuds, and a vowel drips.
pub fn word(letters: [Letter]) {
  for at, letter in letters {
    note(if is_vowel(letter) { 660.0 } else { 130.0 }, delay: 0.07 * F64(at))
  }
}

pub fn wave() {
  context = speaker() else return
  samples = 48_000
  hiss = AudioBuffer(length: samples, sample_rate: 16_000)
  var dice = random.new(1)
  hiss.copy_to_channel(Float32Array(List.filled_by(samples, _ => F32(2.0 * dice.float() - 1.0))), 0)

  source = AudioBufferSourceNode(context, buffer: hiss)
  muffle = BiquadFilterNode(context, frequency: 700, type: :lowpass)
  source.connect(muffle)
  muffle.connect(swell(context, 0.3, 0.0, 1.5, 3.0))
  source.start()
}

pub fn morning(is_happy: Bool) {
  tune = if is_happy { [392.0, 494.0, 587.0, 784.0] } else { [392.0, 370.0, 349.0, 330.0] }
  for at, frequency in tune { note(frequency, delay: 0.18 * F64(at), length: 0.9) }
}
