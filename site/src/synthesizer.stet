// Makes the page's sounds with Web Audio.
import browser
import random
import ./speaker { Sound, Speaker }
import ./throws { Ball }
import ./tones { Note, octave_count, partials }

// Every sound is played this long after its landing, which takes the frames' jitter out of the
// rhythm.
const delay_seconds = 0.05

const echo_seconds = 2.2
const thud_seconds = 0.6

// `input` is the node that every sound is connected to.
data Studio { context: AudioContext, input: GainNode }

var studio: Studio? = none

pub data Synthesizer {}

pub Synthesizer is Speaker {
  fn wake(self) { wake_studio() }

  fn play(self, sound: Sound) { play_in_studio(sound) }
}

fn wake_studio() {
  if @studio is none and window.supports("AudioContext") { @studio = build_studio() }
  if @studio is some(studio) { resume(studio.context) }
}

// A phone suspends its audio for a call, and doesn't always bring it back.
action resume(context: AudioContext) {
  restart if running

  // If the browser refuses, the page plays on in silence, and the next throw asks again.
  await context.resume() catch _ {}
}

fn build_studio() -> Studio {
  context = AudioContext()
  input = GainNode(context, gain: 0.22)
  echo = ConvolverNode(context, buffer: stairwell_echo(context))
  echo_level = GainNode(context, gain: 0.45)
  limiter = DynamicsCompressorNode(context, threshold: -14, knee: 10, ratio: 12)
  input.connect(limiter)
  input.connect(echo)
  echo.connect(echo_level)
  echo_level.connect(limiter)
  limiter.connect(context.destination)
  Studio { context, input }
}

// Noise that dies away sounds like the echo of a stone room.
fn stairwell_echo(context: AudioContext) -> AudioBuffer {
  length = (context.sample_rate * echo_seconds).to_int_clamped(1, 1_000_000)
  buffer = AudioBuffer(length: length, number_of_channels: 2, sample_rate: context.sample_rate)
  var noise = random.new(1)
  for channel in 0..2 {
    samples =
      List.filled_by(length, i => F32((noise.float() - 0.5) * (-7.0 * F64(i) / F64(length)).exp()))
    buffer.copy_to_channel(Float32Array(samples), channel)
  }

  buffer
}

fn play_in_studio(sound: Sound) {
  Studio { context, input } = @studio else return

  // Sounds would pile up while the clock is stopped, and all come out at once.
  if context.state != :running { return }

  start = context.current_time + max(delay_seconds - sound.seconds_late, 0.0)
  (source, seconds) = match sound.voice {
    :tone(note, ball) => (tone(context, note, ball, start), ring_seconds(ball))
    :thud => (thud(context, start), thud_seconds)
  }

  envelope = GainNode(context, gain: 0)
  envelope.gain.set_value_at_time(0, start)
  envelope.gain.linear_ramp_to_value_at_time(sound.volume, start + 0.006)
  envelope.gain.exponential_ramp_to_value_at_time(0.0005, start + seconds)
  panner = StereoPannerNode(context, pan: sound.pan)
  source.connect(envelope)
  envelope.connect(panner)
  panner.connect(input)
}

table ring_seconds(ball: Ball) -> F64 {
  :wood   => 1.0
  :rubber => 1.9
  :glass  => 3.0
}

// A tone starts bright, and soon loses what's above this frequency.
table mellow_hertz(ball: Ball) -> F64 {
  :wood   => 700.0
  :rubber => 1200.0
  :glass  => 6000.0
}

fn tone(context: AudioContext, note: Note, ball: Ball, start: F64) -> AudioNode {
  // The octaves are harmonics 1, 2, 4, 8 and so on of the lowest, so one oscillator makes them all.
  octaves = partials(note)
  var harmonics = List.filled(1 << octave_count, 0.0)
  for octave, partial in octaves { harmonics[1 << octave] = partial.loudness }

  wave = PeriodicWave(context, imag: harmonics, disable_normalization: true)
  oscillator = OscillatorNode(context, frequency: octaves[0].hertz, periodic_wave: wave)
  filter = BiquadFilterNode(context, type: :lowpass)
  filter.frequency.set_value_at_time(9000, start)
  filter.frequency.exponential_ramp_to_value_at_time(mellow_hertz(ball), start + 0.25)
  oscillator.connect(filter)
  oscillator.start(start)
  oscillator.stop(start + ring_seconds(ball))
  filter
}

// A stumble is the only sound on the page that falls.
fn thud(context: AudioContext, start: F64) -> AudioNode {
  oscillator = OscillatorNode(context, type: :triangle)
  oscillator.frequency.set_value_at_time(260, start)
  oscillator.frequency.exponential_ramp_to_value_at_time(40, start + thud_seconds)
  oscillator.start(start)
  oscillator.stop(start + thud_seconds)
  oscillator
}
