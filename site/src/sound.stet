// Sound, all of it made on the spot: slaps, the swish of the ropes, the rhyme's tune and the beat.
import browser
import random
import ./cues { Cue }
import ./rhyme { place_after }

// The rushing air is noise that never stops, and is only turned up and down.
data Instruments {
  context: AudioContext,
  noise: AudioBuffer,
  swish: GainNode,
  swish_pitch: BiquadFilterNode,
}

pub var is_on = false

// A browser allows sound only after a click, so these are made when it's first turned on.
var instruments: Instruments? = none

pub fn toggle() {
  @is_on = not @is_on
  if @instruments is none and window.supports("AudioContext") { @instruments = make_instruments() }
}

fn make_instruments() -> Instruments {
  context = AudioContext()
  noise = AudioBuffer(length: 48000, sample_rate: 48000)
  var rng = random.new(1)
  noise.copy_to_channel(Float32Array(List.filled_by(48000, _ => F32(rng.float() * 2.0 - 1.0))), 0)
  source = AudioBufferSourceNode(context, buffer: noise, loop_value: true)
  swish_pitch = BiquadFilterNode(context, type: :bandpass, q: 1.6)
  swish = GainNode(context, gain: 0)
  source.connect(swish_pitch)
  swish_pitch.connect(swish)
  swish.connect(context.destination)
  source.start()
  Instruments { context, noise, swish, swish_pitch }
}

// Call this on every frame. `speed` is the ropes', in meters a second, and `weight` is theirs too.
pub fn perform(cues: [Cue], speed: F64, weight: F64) {
  if not @is_on { return }
  band = @instruments else return
  band.swish_at(speed, weight)
  for cue in cues {
    match cue {
      :slap(loudness) => band.slap(loudness, weight)
      :jump(count) => band.sing(count)
      :pulse => band.click()
      :trip => {
        band.note(-5, 0.0)
        band.note(-11, 0.16)
      }
    }
  }
}

// The swish is always about to fade, so it dies away by itself if the frames stop.
fn Instruments.swish_at(self, speed: F64, weight: F64) {
  now = @context.current_time
  @swish.gain.cancel_scheduled_values(now)
  @swish.gain.set_target_at_time(min(speed * speed * 0.0012, 0.16), now, 0.03)
  @swish.gain.set_target_at_time(0, now + 0.15, 0.05)
  @swish_pitch.frequency.set_target_at_time(150.0 + speed * 55.0 / weight, now, 0.03)
}

// Heavy rope thuds, and light cord ticks.
fn Instruments.slap(self, loudness: F64, weight: F64) {
  now = @context.current_time
  source = AudioBufferSourceNode(@context, buffer: @noise)
  tone = BiquadFilterNode(@context, type: :bandpass, frequency: 520.0 / (weight * weight), q: 0.8)
  source.connect(tone)
  tone.connect(@fading(0.25 + 0.6 * loudness, now, 0.12 * weight))
  source.start(now)
  source.stop(now + 0.15)
}

// This is short and high, so that it can be told from a slap.
fn Instruments.click(self) {
  now = @context.current_time
  tone = OscillatorNode(@context, type: :square, frequency: 1760.0)
  tone.connect(@fading(0.14, now, 0.04))
  tone.start(now)
  tone.stop(now + 0.04)
}

fn Instruments.sing(self, count: Int) {
  place = place_after(count) else return
  notes = place.notes()
  for i, semitones in notes { @note(semitones, 0.3 * F64(i) / F64(notes.size)) }
}

// Plays the note that's `semitones` above the C above middle C, after `delay` seconds.
fn Instruments.note(self, semitones: Int, delay: F64) {
  start = @context.current_time + delay
  tone =
    OscillatorNode(@context, type: :triangle, frequency: 523.25 * (F64(semitones) / 12.0).exp2())
  tone.connect(@fading(0.11, start, 0.4))
  tone.start(start)
  tone.stop(start + 0.4)
}

// A way to the speakers that opens at `start`, and closes over the next `seconds`.
fn Instruments.fading(self, volume: F64, start: F64, seconds: F64) -> GainNode {
  fader = GainNode(@context)
  fader.gain.set_value_at_time(volume, start)
  fader.gain.exponential_ramp_to_value_at_time(0.001, start + seconds)
  fader.connect(@context.destination)
  fader
}
