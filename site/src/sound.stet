// A steelpan that follows his stride, the creak of the rope, and the goat. It starts switched off.
import browser
import ./rules/cues
import ./rules/pair { Pair }
import ./rules/units { meter_per_second }

// The pentatonic scale, in semitones above middle C.
const scale = [0, 2, 4, 7, 9, 12, 14, 16, 19, 21, 24]

var audio: AudioContext? = none
pub var is_on = false

// A browser allows sound only after a click or a key press, so this is where it's set up.
pub fn toggle() {
  if @audio is none and window.supports("AudioContext") { @audio = AudioContext() }
  @is_on = not @is_on
  if @is_on and @audio is some(audio) { bleat(audio) }
}

pub fn follow(before: Pair, after: Pair) {
  if not @is_on { return }
  context = @audio else return
  for cue in cues.between(before, after) {
    match cue {
      :footfall => pan(context, note_for(after), 0.0)
      :inch_lost => _ = tone(context, :sawtooth, 95.0, 0.07, 0.0, 0.07)
      :bleat => bleat(context)
      :finish => for i, note in [3, 5, 7, 8, 7, 10] { pan(context, note, 0.11 * F64(i)) }
    }
  }
}

// The tune climbs with his speed, and rocks between his two feet.
fn note_for(pair: Pair) -> Int {
  rock = if pair.feet.feet[0].is_down() { 0 } else { 2 }
  (pair.jockey.speed * 6 / (10 * meter_per_second) + rock).clamp(0, scale.size - 1)
}

// A pan's note is tuned to ring with its octave and its twelfth.
fn pan(context: AudioContext, note: Int, delay: F64) {
  pitch = 261.63 * (F64(scale[note]) / 12.0).exp2()
  for i, volume in [0.09, 0.06, 0.02] {
    _ = tone(context, :sine, pitch * F64(i + 1), volume, delay, 0.6)
  }
}

fn bleat(context: AudioContext) {
  voice = tone(context, :sawtooth, 420.0, 0.09, 0.0, 1.1)
  for i in 1..20 {
    pitch = 440.0 - 3.0 * F64(i) + 55.0 * F64(i % 2)
    voice.frequency.linear_ramp_to_value_at_time(pitch, context.current_time + 0.045 * F64(i))
  }
}

fn tone(
  context: AudioContext,
  shape: OscillatorType,
  pitch: F64,
  volume: F64,
  delay: F64,
  seconds: F64,
) -> OscillatorNode {
  start = context.current_time + delay
  source = OscillatorNode(context, frequency: pitch, type: shape)
  envelope = GainNode(context, gain: 0.0)
  envelope.gain.set_value_at_time(0.0, start)
  envelope.gain.linear_ramp_to_value_at_time(volume, start + 0.01)
  envelope.gain.exponential_ramp_to_value_at_time(0.001, start + seconds)
  source.connect(envelope)
  envelope.connect(context.destination)
  source.start(start)
  source.stop(start + seconds)
  source
}
