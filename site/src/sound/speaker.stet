// Plays the synthesized sounds through Web Audio. It's a port so that the tests can listen in.
import browser
import ./synth { Sound, sample_rate, samples_of }

pub port Speaker {
  // Working a sound out takes a moment, so this does it before it's needed.
  prepare(sound: Sound)
  play(sound: Sound, delay: Duration)
}

pub data WebAudio {}

pub WebAudio is Speaker {
  fn prepare(self, sound: Sound) {
    if open_mixer() is not none { _ = buffer_for(sound) }
  }

  fn play(self, sound: Sound, delay: Duration) { play_through_browser(sound, delay) }
}

data Mixer { context: AudioContext, input: DynamicsCompressorNode }

// A browser allows sound only after a click or a key press, so this is made for the first one.
var mixer: Mixer? = none
var buffers = Map<Sound, AudioBuffer>()

// How far the audio clock is ahead of the page's, in seconds.
var clock_gap = 0.0

fn play_through_browser(sound: Sound, delay: Duration) {
  output = open_mixer() else return
  start = audio_time(output.context, delay)
  source = AudioBufferSourceNode(output.context, buffer: buffer_for(sound))
  source.connect(output.input)
  source.start(start)
}

fn open_mixer() -> Mixer? {
  if @mixer is none and window.supports("AudioContext") { @mixer = new_mixer() }
  output = try @mixer
  if output.context.state != :running { wake(output.context) }
  output
}

// The compressor keeps sounds that land together from clipping.
fn new_mixer() -> Mixer {
  context = AudioContext()
  input = DynamicsCompressorNode(context, threshold: -8, knee: 6, ratio: 12, attack: 0.001)

  // A new compressor starts out clamped. Unless it lets go at once, it swallows the first hit.
  input.release.value = 0.0
  input.release.set_value_at_time(0.25, context.current_time + 0.05)

  input.connect(context.destination)
  Mixer { context, input }
}

// If the browser refuses, the page stays silent and the next sound asks again.
action wake(context: AudioContext) {
  overlap if running

  await context.resume() catch _ {}
}

// The audio clock moves in coarse steps, which would make a rhythm limp. So this goes by the page's
// clock, and measures the gap between the two again only when they've drifted apart.
fn audio_time(context: AudioContext, delay: Duration) -> F64 {
  now = F64(Clock.monotonic_micros()) / 1e6
  gap = context.current_time - now
  if (gap - @clock_gap).abs() > 0.04 { @clock_gap = gap }
  max(now + @clock_gap + F64(delay.ms()) / 1000.0, context.current_time)
}

fn buffer_for(sound: Sound) -> AudioBuffer {
  if @buffers.get(sound) is some(buffer) { return buffer }
  samples = samples_of(sound)
  buffer = AudioBuffer(length: samples.size, sample_rate: sample_rate)
  buffer.copy_to_channel(samples, 0)
  @buffers[sound] = buffer
  buffer
}
