// A note is in tune and clean, and keeps its level.

import math { tau }
import resampler { Loop, Recording, Voice }
import ../support/signals { tone }
import ./helpers { Cents, Percent, next_block, rate, settling, speed_of, start }

type CentsUp = Int where 0 <= it <= 6000

// Plays a tone, and returns the largest difference from one that has this level and the new pitch.
fn error_of_tone(frequency: F64, cents: Cents, level: F64) -> F64 {
  speed = speed_of(cents)
  skipped = (F64(settling) / min(speed, 1.0)).to_int_clamped()
  size = skipped + 100
  var voice = start(tone((F64(size + skipped) * speed).to_int_clamped(), frequency), cents)
  out = next_block(edit voice, size)
  var worst = 0.0
  for i in skipped..size {
    worst = max(worst, (F64(out[i]) - level * (tau * frequency * speed * F64(i)).sin()).abs())
  }

  worst
}

test "a tone comes out at the new pitch, with its level and timing" (cents: Cents, share: Percent) {
  // A filter is flat to 80% of its own limit, which between keys is up to a semitone lower than
  // the output's. That leaves 75%.
  heard = 0.375 * F64(share) / 100.0

  // The error is the window's ripple, plus what a tone bends away from a straight line between two
  // phases. Those are 1/160 of a sample of output apart, or that semitone more.
  ripple = 0.00002
  bend = (tau * heard * 1.06 / 160.0).powi(2) / 8.0
  expect error_of_tone(heard / max(speed_of(cents), 1.0), cents, 1.0) < ripple + bend
}

test "a recording at another sample rate keeps its pitch" {
  recording_rate = each(22_050, 44_100, 96_000)
  sustain: Loop? = each(none, Loop { start: 0, end: 1000 })
  recording = Recording.new(tone(1000, 440.0 / F64(recording_rate)), recording_rate, sustain)
  var voice = Voice.new(recording, 0.0, rate)
  out = next_block(edit voice, 400)
  expected = tone(400, 440.0 / F64(rate))
  for i in 100..400 { expect out[i].is_near(expected[i], 0.00005) }
}

test "a tone that's pushed past the output's limit is suppressed" (cents: CentsUp, share: Percent) {
  limit = 0.5 / speed_of(cents)
  expect error_of_tone(limit + (0.5 - limit) * F64(share) / 100.0, cents, 0.0) < 0.00003
}

// At these speeds, the samples keep falling on the same two or three places between phases.
test "a high tone is as clean as README.md states when the rates are in a simple ratio" {
  (recording_rate, output_rate) = each((48_000, 32_000), (32_000, 48_000), (16_000, 48_000))
  hertz = 0.372 * F64(min(recording_rate, output_rate))
  recording = Recording.new(tone(5000, hertz / F64(recording_rate)), recording_rate)
  var voice = Voice.new(recording, 0.0, output_rate)
  out = next_block(edit voice, 3200)[200..].map(sample => F64(sample))
  pure = tone(3200, hertz / F64(output_rate))[200..].map(sample => F64(sample))

  // The grit is what's left once as much of the pure tone as fits is taken away.
  tone_power = pure.sum(sample => sample * sample)
  var gain = 0.0, grit_power = 0.0
  for i, sample in out { gain += sample * pure[i] / tone_power }
  for i, sample in out { grit_power += (sample - gain * pure[i]).powi(2) }
  expect 10.0 * (grit_power / tone_power).log10() < -95.0
}

test "the treble is as far down as README.md states, at the recording's pitch and a cent higher" {
  (hertz, on_key, above_key) = each((16_000, 0.0, 0.0), (19_000, 1.0, 2.3), (20_000, 7.7, 22.5))
  (semitones, loss) = each((0.0, on_key), (0.01, above_key))
  recording = Recording.new(tone(5000, F64(hertz) / 44_100.0), 44_100)
  var voice = Voice.new(recording, semitones, 44_100)
  out = next_block(edit voice, settling + 4410)[settling..]

  // A full-scale tone has a mean square of a half.
  power = 2.0 * out.sum(sample => F64(sample).powi(2)) / F64(out.size)
  expect (-10.0 * power.log10()).is_near(loss, 0.1)
}
