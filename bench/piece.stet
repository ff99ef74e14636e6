// Times a sampler that plays a dense piece on one core: 64 voices from 24 recordings, for three
// minutes. It prints the mix's level, for comparing one build with another, and logs the times.

import math { tau }
import random
import resampler { Loop, Recording, Voice }

const rate = 48_000
const recording_count = 24
const voice_count = 64
const block_size = 128
const blocks = 180 * rate / block_size

// Notes that run out are replaced too, which makes about 30 new ones a second in all.
const blocks_per_note = 14

// A fading tone over a little noise, of 2 to 10 seconds. Every other one has a loop.
fn load(number: Int, edit rng: random.Rng) -> Recording {
  sample_rate = if number % 4 < 2 { 44_100 } else { 48_000 }
  size = 2 * sample_rate + rng.below(8 * sample_rate)
  turn = 2.0 * (tau * (100.0 + 900.0 * rng.float()) / F64(sample_rate)).cos()
  var now = 0.01, last = 0.0
  samples = List.filled_by(size, _ => {
    (now, last) = (turn * now - 0.99999 * last, now)
    F32(now + 0.02 * (rng.float() - 0.5))
  })

  sustain: Loop? = if number % 2 == 0 { Loop { start: size / 2, end: size } } else { none }
  Recording.new(samples, sample_rate, sustain)
}

type Note { voice: Voice, semitones: F64 }

// Nine notes in ten are within two octaves of their recording, and the rest within three.
fn strike(recordings: [Recording], edit rng: random.Rng) -> Note {
  distance = if rng.below(10) < 9 { 24.0 * rng.float() } else { 24.0 + 12.0 * rng.float() }
  semitones = if rng.below(2) == 0 { distance } else { -distance }
  Note { voice: Voice.new(recordings[rng.below(recordings.size)], semitones, rate), semitones }
}

fn main() {
  var rng = random.new(1)
  start = Clock.monotonic()
  recordings = List.filled_by(recording_count, number => load(number, edit rng))
  loaded = Clock.monotonic()

  var notes = List.filled_by(voice_count, _ => strike(recordings, edit rng))
  var block = [F32(0); block_size], energy = 0.0, started = 0
  for number in 0..blocks {
    vibrato = 0.3 * (tau * 5.5 * F64(number * block_size) / F64(rate)).sin()
    var mix = [F32(0); block_size]
    for i, edit note in notes {
      is_due = number % blocks_per_note == 0 and i == number / blocks_per_note % voice_count
      if is_due or note.voice.is_finished() {
        note = strike(recordings, edit rng)
        started += 1
      }

      if i % 4 == 0 { note.voice.set_pitch(note.semitones + vibrato) }
      _ = note.voice.render(edit block)
      for k in 0..block_size { mix[k] += block[k] }
    }

    for sample in mix { energy += F64(sample * sample) }
  }

  playing = Clock.monotonic() - loaded
  each_ns = playing.float_seconds() * 1e9 / F64(blocks * block_size * voice_count)
  level = (energy / F64(blocks * block_size)).sqrt()
  Console.print("{started} notes, at a level of {level.to_fixed(5)}")
  Log.line("loaded in {(loaded - start).ms()} ms")
  Log.line("played in {playing.ms()} ms, or {each_ns.to_fixed(2)} ns a sample")
}
