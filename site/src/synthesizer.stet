// Makes the page's sounds with Web Audio.
import browser
import random
import ./speaker { Sound, Speaker }
import ./throws { Ball }
import ./tones { Note, octave_count, partials, tread_count }

// Every sound is played this long after its landing, which takes the frames' jitter out of the
// rhythm.
const delay_seconds = 0.05

const echo_seconds = 2.2
const thud_seconds = 0.6

// A device that's given too many sounds falls behind, so that they never end. Beyond this many, the
// oldest is damped to make room.
const most_ringing = 32
const damping_seconds = 0.05

// `input` is the node that every sound is connected to. `waves` has one for each note, since
// they're large and slow to make.
data Studio { context: AudioContext, input: GainNode, waves: List<PeriodicWave> }

// A sound that hasn't ended. Its times are on the context's clock.
data Ringing { oscillator: OscillatorNode, damper: GainNode, start: F64, end: F64 }

var studio: Studio? = none
var ringing: List<Ringing> = []

pub data Synthesizer {}

pub Synthesizer is Speaker {
  fn wake(self) { wake_studio() }

  fn is_ready(self) -> Bool { is_clock_running() }

  fn play(self, sound: Sound) { play_in_studio(sound) }
}

fn wake_studio() {
  if @studio is none and window.supports("AudioContext") { @studio = build_studio() }
  if @studio is some(studio) { resume(studio.context) }
}

// A browser may call a context "running" before the device has started its clock.
fn is_clock_running() -> Bool {
  @studio is some(studio) and studio.context.state == :running and studio.context.current_time > 0.0
}

// A phone suspends its audio for a call, and doesn't always bring it back.
action resume(context: AudioContext) {
  restart if running

  // If the browser refuses, the page plays on in silence, and the next throw asks again.
  await context.resume() catch _ {}
}

fn build_studio() -> Studio {
  context = AudioContext()
  input = GainNode(context, gain: 0.22)
  echo = ConvolverNode(context, buffer: stairwell_echo(context))
  echo_level = GainNode(context, gain: 0.45)
  limiter = DynamicsCompressorNode(context, threshold: -14, knee: 10, ratio: 12)
  input.connect(limiter)
  input.connect(echo)
  echo.connect(echo_level)
  echo_level.connect(limiter)
  limiter.connect(context.destination)
  Studio { context, input, waves: List.filled_by(tread_count, note => wave_of(context, note)) }
}

// The octaves are harmonics 1, 2, 4, 8 and so on of the lowest, so one oscillator makes them all.
fn wave_of(context: AudioContext, note: Note) -> PeriodicWave {
  var harmonics = List.filled(1 << octave_count, 0.0)
  for octave, partial in partials(note) { harmonics[1 << octave] = partial.loudness }

  PeriodicWave(context, imag: harmonics, disable_normalization: true)
}

// Noise that dies away sounds like the echo of a stone room. The first sound waits for this.
fn stairwell_echo(context: AudioContext) -> AudioBuffer {
  length = (context.sample_rate * echo_seconds).to_int_clamped(1, 1_000_000)
  buffer = AudioBuffer(length: length, number_of_channels: 2, sample_rate: context.sample_rate)
  var noise = random.new(1), level = F32(1.0)
  var left = List.filled(length, F32(0.0)), right = List.filled(length, F32(0.0))
  decay = F32((-7.0 / F64(length)).exp())
  for i in 0..length {
    (to_left, to_right) = noise.float32_pair()
    left[i] = (to_left - 0.5) * level
    right[i] = (to_right - 0.5) * level
    level *= decay
  }

  buffer.copy_to_channel(Float32Array(left), 0)
  buffer.copy_to_channel(Float32Array(right), 1)
  buffer
}

fn play_in_studio(sound: Sound) {
  Studio { context, input, waves } = @studio else return

  // Sounds would pile up while the clock is stopped, and all come out at once.
  if not is_clock_running() { return }

  start = context.current_time + max(delay_seconds - sound.seconds_late, 0.0)
  oscillator = OscillatorNode(context)
  (source, end) = match sound.voice {
    :tone(note, ball) =>
      (tone(oscillator, waves[note], note, ball, start), start + ring_seconds(ball))
    :thud => (thud(oscillator, start), start + thud_seconds)
  }

  envelope = GainNode(context, gain: 0)
  envelope.gain.set_value_at_time(0, start)
  envelope.gain.linear_ramp_to_value_at_time(sound.volume, start + 0.006)
  envelope.gain.exponential_ramp_to_value_at_time(0.0005, end)
  damper = GainNode(context)
  panner = StereoPannerNode(context, pan: sound.pan)
  source.connect(envelope)
  envelope.connect(damper)
  damper.connect(panner)
  panner.connect(input)
  oscillator.start(start)
  oscillator.stop(end)

  make_room(context.current_time)
  @ringing.push(Ringing { oscillator, damper, start, end })
}

fn make_room(now: F64) {
  @ringing.retain(it => it.end > now)
  if @ringing.size < most_ringing { return }

  oldest = @ringing.remove(0)
  if oldest.start >= now { return oldest.oscillator.stop(now) }

  // Stopping it at once would click.
  silent_at = min(now + damping_seconds, oldest.end)
  oldest.damper.gain.set_value_at_time(1, now)
  oldest.damper.gain.linear_ramp_to_value_at_time(0, silent_at)
  oldest.oscillator.stop(silent_at)
}

table ring_seconds(ball: Ball) -> F64 {
  :wood   => 1.0
  :rubber => 1.9
  :glass  => 3.0
}

// A tone starts bright, and soon loses what's above this frequency.
table mellow_hertz(ball: Ball) -> F64 {
  :wood   => 700.0
  :rubber => 1200.0
  :glass  => 6000.0
}

fn tone(
  oscillator: OscillatorNode,
  wave: PeriodicWave,
  note: Note,
  ball: Ball,
  start: F64,
) -> AudioNode {
  oscillator.set_periodic_wave(wave)
  oscillator.frequency.value = partials(note)[0].hertz
  filter = BiquadFilterNode(oscillator.context, type: :lowpass)
  filter.frequency.set_value_at_time(9000, start)
  filter.frequency.exponential_ramp_to_value_at_time(mellow_hertz(ball), start + 0.25)
  oscillator.connect(filter)
  filter
}

// A stumble is the only sound on the page that falls.
fn thud(oscillator: OscillatorNode, start: F64) -> AudioNode {
  oscillator.type = :triangle
  oscillator.frequency.set_value_at_time(260, start)
  oscillator.frequency.exponential_ramp_to_value_at_time(40, start + thud_seconds)
  oscillator
}
