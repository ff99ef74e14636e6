import math { tau }

fn Filter.half_row(self, phase: Int) -> [F32] { @weights.chunk(phase, @groups * lanes) }

// How much a row changes the level of a tone, whose frequency is in cycles per recorded sample.
fn Filter.gain(self, phase: Int, frequency: F64) -> F64 {
  var real = 0.0, imaginary = 0.0
  for tap, weight in @half_row(@phases - phase).reversed() + @half_row(phase) {
    real += F64(weight) * (tau * frequency * F64(tap)).cos()
    imaginary += F64(weight) * (tau * frequency * F64(tap)).sin()
  }

  real.hypot(imaginary)
}

// The output's frequency limit at the filter's top speed, in cycles per recorded sample.
fn Filter.limit(self) -> F64 { 0.5 * F64(one_sample) / F64(@max_speed) }

expect bessel_i0(0.0) == 1.0
expect bessel_i0(10.0).is_near(2815.716628466254, 1e-4)

test "every row keeps the level of a tone up to 80% of the limit" {
  filter = filters[each(0..=max_semitones)]
  for phase in 0..=filter.phases {
    for share in [0.0, 0.4, 0.8] {
      expect filter.gain(phase, share * filter.limit()).is_near(1.0, 0.0001)
    }
  }
}

test "every row stops a tone that's past the limit" {
  filter = filters[each(2..=max_semitones)]
  for phase in 0..=filter.phases {
    for frequency in [1.05 * filter.limit(), 0.5] { expect filter.gain(phase, frequency) < 0.00002 }
  }
}

// checks/quality.stet only reaches the phases that its pitches happen to land on. A blend of two
// rows leaks no more than the worse of them, so this covers the other phases and pitches too.
test "every row is as clean as README.md states, where it leaks most" {
  filter = filters[each(0..=max_semitones)]
  (times_limit, decibels) = each((1.0, -93.0), (1.25, -105.0))

  // A leak rises and falls about once in 1 / taps, so these steps cross two of its ripples.
  spacing = 1.0 / F64(12 * filter.groups * tap_group)
  for step in 0..=24 {
    frequency = times_limit * filter.limit() + spacing * F64(step)
    if frequency > 0.5 { break }
    for phase in 0..=filter.phases {
      expect 20.0 * filter.gain(phase, frequency).log10() < decibels
    }
  }
}

test "no row can raise any input by over 2.5 times, so the loudest can't overflow" {
  filter = filters[each(0..=max_semitones)]
  for phase in 0..=filter.phases {
    weights = filter.half_row(filter.phases - phase) + filter.half_row(phase)
    expect weights.sum(weight => F64(weight.abs())) < 2.5
  }
}

test "a speed gets the first band that's fast enough for it" (speed: Speed) {
  band = band_for(speed)
  expect speed <= filters[band].max_speed
  expect band == 0 or speed > filters[band - 1].max_speed
}

test "each key has its own band, and a pitch just above it has the next" {
  key = each(0..max_semitones)
  expect band_for(speed.of_pitch(F64(key), 44_100, 44_100)) == key
  expect band_for(speed.of_pitch(F64(key) + 0.001, 44_100, 44_100)) == key + 1
}

test "a bend gets the band that a new note would, even at a band's very edge" {
  edge = filters[each(0..max_semitones)].max_speed
  for speed in [edge - 1, edge, edge + 1] {
    for last in 0..=max_semitones { expect band_after_bend(speed, last) == band_for(speed) }
  }
}

expect band_for(one_sample / 32) == 0
expect band_for(one_sample * 32) == max_semitones
