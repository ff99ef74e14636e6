// Synthesizes the one note that the demo plays: a plucked string with harmonics up to 19 kHz, which
// a crude resampler would turn to grit.

import math { pi, tau }
import resampler { Loop, Recording }

// This isn't the output's rate, as often happens with a library of samples.
const sample_rate = 44_100

// The note is the A below middle C.
pub const key = 57
const frequency = 220.0
const harmonics = 86

// The pluck dies away into a steady tone, and a tenth of a second of that is exactly 22 cycles.
const pluck_size = 2 * sample_rate
const loop_size = sample_rate / 10

pub fn record() -> Recording {
  size = pluck_size + loop_size
  Recording.new(List.filled_by(size, sample), sample_rate, Loop { start: pluck_size, end: size })
}

fn sample(index: Int) -> F32 {
  seconds = F64(index) / F64(sample_rate)
  fading = max(1.0 - F64(index) / F64(pluck_size), 0.0).pow(0.75)
  var sum = 0.0, brightness = 1.0
  for harmonic in 1..=harmonics {
    n = F64(harmonic)

    // A string that's plucked a seventh of the way along. Its upper harmonics fade first.
    brightness *= fading
    strength = (pi * n / 7.0).sin() * (0.6 / (n * n) + 0.4 * brightness / n)
    sum += strength * (tau * n * frequency * seconds).sin()
  }

  F32(sum * min(seconds / 0.003, 1.0))
}
