// Times sixteen voices for a minute each, at several pitches.

import resampler { Loop, Recording, Voice }
import ../support/signals { noise }

const rate = 48_000
const voice_count = 16
const block_size = 256
const blocks = 60 * rate / block_size

// The voices are a quarter of a semitone apart, going down from the top one.
fn time_chord(recording: Recording, top: F64) -> Duration {
  var voices = List<Voice>(), block = [F32(0); block_size], checksum = 0.0
  for i in 0..voice_count { voices.push(Voice.new(recording, top - F64(i) / 4.0, rate)) }
  start = Clock.monotonic()
  for _ in 0..blocks {
    for edit voice in voices {
      _ = voice.render(edit block)
      checksum += block[0]
    }
  }

  // Using the output keeps the compiler from leaving the work out.
  if not checksum.is_finite() { panic("noise stays finite") }
  Clock.monotonic() - start
}

fn main() {
  samples = noise(2 * rate, 1)
  recording = Recording.new(samples, rate, Loop { start: 0, end: samples.size })
  for top in [-24.0, 0.0, 7.0, 12.0, 24.0, 36.0, 60.0] {
    elapsed = time_chord(recording, top)
    each_ns = elapsed.float_seconds() * 1e9 / F64(blocks * block_size * voice_count)
    Console.print("{top} semitones: {elapsed.ms()} ms, or {each_ns.to_fixed(1)} ns a sample")
  }
}
