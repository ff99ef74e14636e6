// Measures the figures that README.md states, by playing test tones at pitches over the whole
// range. It exits with 1 if one of them isn't met.

import math { tau }
import resampler { Recording, Voice }

const rate = 48_000

// How many samples of output are measured, and how many a filter needs to settle at each end.
const measured = 128
const settling = 48.0

// How finely the tones past the limit are spaced, for each pitch.
const sweep_steps = 60

// What came out for one tone, with each level as a share of the tone's own.
data Response {
  peak: F64,    // The highest level.
  change: F64,  // The most that any sample changes the level of the tone itself, in decibels.
  grit: F64,    // The highest level of everything else.
}

// Plays a tone as both a cosine and a sine, which together show its level at every sample. The
// frequency is in cycles per recorded sample.
fn response(semitones: F64, frequency: F64) -> Response {
  speed = (semitones / 12.0).exp2()
  skipped = (settling / min(speed, 1.0)).to_int_clamped()
  size = (F64(measured + 2 * skipped) * speed).to_int_clamped()
  cosine =
    play(List.filled_by(size, i => F32((tau * frequency * F64(i)).cos())), semitones, skipped)
  sine = play(List.filled_by(size, i => F32((tau * frequency * F64(i)).sin())), semitones, skipped)

  // Turning each sample back by the angle that it should have leaves 1 if it's perfect.
  var turned = List<(F64, F64)>(), peak = 0.0, least = F64.infinity(), most = -F64.infinity()
  for i in skipped..skipped + measured {
    (x, y) = (F64(cosine[i]), F64(sine[i]))
    angle = tau * frequency * speed * F64(i)
    along = x * angle.cos() + y * angle.sin()
    turned.push((along, y * angle.cos() - x * angle.sin()))
    peak = max(peak, x.hypot(y))
    least = min(least, along)
    most = max(most, along)
  }

  // The grit is that of the worst sample. An average would only hold for this pitch, since one
  // that's very near it may put all its samples in the worst places.
  var grit = 0.0
  for (along, across) in turned {
    grit = max(grit, (along - (least + most) / 2.0).hypot(across))
  }

  Response { peak, change: max(decibels(most), -decibels(least)), grit }
}

fn play(samples: [F32], semitones: F64, skipped: Int) -> List<F32> {
  var voice = Voice.new(Recording.new(samples, rate), semitones, rate)
  var out = List.filled(skipped + measured, F32(0))
  _ = voice.render(edit out)
  out
}

// Every key, where a filter works at its top speed, and a pitch just above it, where the next
// filter works at its lowest.
fn pitches() -> List<F64> {
  var all: List<F64> = [60.0]
  for key in -60..60 { all.extend([F64(key), F64(key) + 0.07]) }
  all
}

// The highest level of any tone that's pushed to at least so many times the output's limit.
fn worst_leak(times_limit: F64) -> F64 {
  var worst = 0.0
  for semitones in pitches() {
    lowest = 0.5 * times_limit / (semitones / 12.0).exp2()
    if lowest > 0.5 { continue }

    // The tones are closest together at the low end, where a filter leaks most.
    for step in 0..=sweep_steps {
      frequency = lowest + (0.5 - lowest) * (F64(step) / F64(sweep_steps)).powi(3)
      worst = max(worst, response(semitones, frequency).peak)
    }
  }

  worst
}

// The largest change of level, and the most grit, for tones up to 75% of the limit both as they're
// recorded and as they're played.
fn worst_damage() -> (F64, F64) {
  var change = 0.0, grit = 0.0
  for semitones in pitches() {
    for step in 0..=25 {
      tone = response(semitones, 0.375 * F64(step) / 25.0 / max((semitones / 12.0).exp2(), 1.0))
      change = max(change, tone.change)
      grit = max(grit, tone.grit)
    }
  }

  (change, grit)
}

fn decibels(level: F64) -> F64 { 20.0 * level.log10() }

fn meets(name: Str, found: F64, stated: F64) -> Bool {
  Console.print("{name}: {found.to_fixed(4)} dB, and README.md allows {stated} dB")
  found <= stated
}

fn main() -> u8 {
  (change, grit) = worst_damage()
  results = [
    meets("Tones at or past the limit", decibels(worst_leak(1.0)), -93.0),
    meets("Tones at 1.25 times the limit or more", decibels(worst_leak(1.25)), -105.0),
    meets("Change of level below the limit", change, 0.001),
    meets("Grit added below the limit", decibels(grit), -95.0),
  ]

  if results.has(false) { 1 } else { 0 }
}
