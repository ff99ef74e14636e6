// Times uses that bench/piece.stet has none of: tiny blocks, loops and recordings, releases and
// offsets.

import resampler { Loop, Recording, Voice }
import ../support/signals { noise }

const rate = 48_000
const size = 4_000_000

fn time_voice(name: Str, recording: Recording, semitones: F64, block_size: Size) {
  var voice = Voice.new(recording, semitones, rate)
  var block = List.filled(block_size, F32(0)), checksum = 0.0
  start = Clock.monotonic()
  for _ in 0..size / block_size {
    _ = voice.render(edit block)
    checksum += block[0]
  }

  report("{name}, at {semitones} semitones", Clock.monotonic() - start, size, checksum)
}

// Each note is played out within 1,024 samples of where it leaves its loop, where blocks cost most.
fn time_releases(samples: [F32], block_size: Size) {
  recording = Recording.new(samples[..2048], rate, Loop { start: 0, end: 1025 })
  var block = List.filled(block_size, F32(0)), checksum = 0.0, count = 0
  start = Clock.monotonic()
  while count < size / 10 {
    var voice = Voice.new(recording, -5.3, rate)
    voice.release()
    while not voice.is_finished() {
      count += voice.render(edit block)
      checksum += block[0]
    }
  }

  report(
    "Samples leaving a loop, in blocks of {block_size}",
    Clock.monotonic() - start,
    count,
    checksum,
  )
}

// Starts a note, and renders its first sample.
fn time_starts(recording: Recording, offset: Int) {
  var block = [F32(0); 1], checksum = 0.0
  start = Clock.monotonic()
  for i in 0..size / 10 {
    var voice = Voice.new_at(recording, F64(i % 12), rate, offset)
    _ = voice.render(edit block)
    checksum += block[0]
  }

  report("A note started at {offset}", Clock.monotonic() - start, size / 10, checksum)
}

// Loads a recording of three samples, and plays it to its end.
fn time_blips() {
  var block = [F32(0); 8], checksum = 0.0
  start = Clock.monotonic()
  for i in 0..size / 100 {
    var voice = Voice.new(Recording.new([0.5, F32(i % 2), -0.5], rate), 3.3, rate)
    _ = voice.render(edit block)
    checksum += block[0]
  }

  report("A recording of 3 samples", Clock.monotonic() - start, size / 100, checksum)
}

// Using the output keeps the compiler from leaving the work out.
fn report(name: Str, elapsed: Duration, count: Int, checksum: F64) {
  if not checksum.is_finite() { panic("the output stays finite") }
  Console.print("{name}: {(elapsed.float_seconds() * 1e9 / F64(count)).to_fixed(1)} ns each")
}

fn main() {
  samples = noise(rate, 1)
  long = Recording.new(samples, rate, Loop { start: 0, end: samples.size })
  short = Recording.new(samples, rate, Loop { start: 0, end: 33 })
  for semitones in [-5.3, 18.3] {
    for block_size in [1, 3, 7, 16, 100_000] {
      time_voice("Samples in blocks of {block_size}", long, semitones, block_size)
    }

    time_voice("Samples from a loop of 33", short, semitones, 128)
  }

  for block_size in [1, 16, 128] { time_releases(samples, block_size) }
  for offset in [0, 1, samples.size - 1] { time_starts(long, offset) }
  time_blips()
}
