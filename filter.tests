import math { tau }

fn Filter.half_row(self, phase: Int) -> [F32] { @weights.chunk(phase, @groups * lanes) }

fn Filter.whole_row(self, phase: Int) -> List<F32> {
  @half_row(@phases - phase).reversed() + @half_row(phase)
}

// How much a row changes the level of a tone, whose frequency is in cycles per recorded sample.
fn Filter.gain(self, phase: Int, frequency: F64) -> F64 {
  var real = 0.0, imaginary = 0.0
  for tap, weight in @whole_row(phase) {
    real += F64(weight) * (tau * frequency * F64(tap)).cos()
    imaginary += F64(weight) * (tau * frequency * F64(tap)).sin()
  }

  real.hypot(imaginary)
}

// The output's frequency limit at the filter's top speed, in cycles per recorded sample.
fn Filter.limit(self) -> F64 { 0.5 * F64(one_sample) / F64(@max_speed) }

expect bessel_i0(0.0) == 1.0
expect bessel_i0(10.0).is_near(2815.716628466254, 1e-4)

test "every row keeps the level of a tone up to 80% of the limit" {
  filter = filters[each(0..=max_semitones)]
  for phase in 0..=filter.phases {
    for share in [0.0, 0.4, 0.8] {
      expect filter.gain(phase, share * filter.limit()).is_near(1.0, 0.0001)
    }
  }
}

test "every row stops a tone that's past the limit" {
  filter = filters[each(2..=max_semitones)]
  for phase in 0..=filter.phases {
    for frequency in [1.05 * filter.limit(), 0.5] { expect filter.gain(phase, frequency) < 0.00002 }
  }
}

// checks/quality.stet only reaches the phases that its pitches happen to land on. A blend of two
// rows leaks no more than the worse of them, so this covers the other phases and pitches too.
test "every row is as clean as README.md states, where it leaks most" {
  filter = filters[each(0..=max_semitones)]
  (times_limit, decibels) = each((1.0, -93.0), (1.25, -105.0))

  // A leak rises and falls about once in 1 / taps, so these steps cross two of its ripples.
  spacing = 1.0 / F64(12 * filter.groups * tap_group)
  for step in 0..=24 {
    frequency = times_limit * filter.limit() + spacing * F64(step)
    if frequency > 0.5 { break }
    for phase in 0..=filter.phases {
      expect 20.0 * filter.gain(phase, frequency).log10() < decibels
    }
  }
}

// What a sample makes of a tone, as a share of what it should be. `along` is the part that's in
// step with the tone, which should be 1, and `across` is the part that's a quarter of a cycle out.
data Response { along: F64, across: F64 }

// The responses at each phase, and at each quarter of the way from one phase to the next.
fn Filter.responses(self, frequency: F64) -> List<Response> {
  half = @groups * lanes
  angles = List.filled_by(2 * half, tap => tau * frequency * F64(tap + 1 - half))
  cosines = @row_sums(angles.map(angle => angle.cos()))
  sines = @row_sums(angles.map(angle => angle.sin()))
  List.filled_by(4 * @phases, place => {
    (phase, blend) = (place / 4, F64(place % 4) / 4.0)
    x = (1.0 - blend) * cosines[phase] + blend * cosines[phase + 1]
    y = (1.0 - blend) * sines[phase] + blend * sines[phase + 1]
    angle = tau * frequency * F64(place) / F64(4 * @phases)
    Response { along: x * angle.cos() + y * angle.sin(), across: y * angle.cos() - x * angle.sin() }
  })
}

// The dot product of `input` with each row.
fn Filter.row_sums(self, input: [F64]) -> List<F64> {
  List.filled_by(@phases + 1, phase => {
    var sum = 0.0
    for tap, weight in @whole_row(phase) { sum += F64(weight) * input[tap] }
    sum
  })
}

// A pitch or a bend only chooses which places a note's samples fall on. So if every place gives
// nearly the same response, no choice of them can add more grit.
test "a tone keeps its level and is as clean as README.md states, wherever its samples fall" {
  band = each(0..=max_semitones)

  // A filter gets its highest tones at its lowest speed, which is the top of the band below.
  highest = 0.75 * filters[max(band - 1, 0)].limit()

  // The tones are closest together at the high end, where there's most grit.
  for step in 0..=40 {
    responses = filters[band].responses(highest * (1.0 - (F64(step) / 40.0).powi(2)))
    gains = responses.map(response => response.along).sorted()
    middle = (gains[0] + gains[gains.size - 1]) / 2.0
    for response in responses {
      expect (20.0 * response.along.log10()).abs() < 0.001
      expect 20.0 * (response.along - middle).hypot(response.across).log10() < -95.0
    }
  }
}

// The level of a tone that's heard at a share of the limit, on a key and just above it. The second
// is the least that the next filter gives it, since that's the filter's lowest speed.
fn levels_across(key: Int, share: F64) -> (F64, F64) {
  frequency = share * filters[key].limit()
  (filters[key].gain(0, frequency), filters[key + 1].gain(0, frequency))
}

test "the deepest roll-off and the largest step across a key are as README.md states" {
  (hertz, loss, step) = each((16_000, 0.0, 0.0), (19_000, 9.3, 8.7), (20_000, 33.2, 26.8))
  var deepest = 0.0, largest = 0.0
  for key in 0..max_semitones {
    (on_key, above_key) = levels_across(key, F64(hertz) / 22_050.0)
    deepest = max(deepest, -20.0 * above_key.log10())
    largest = max(largest, (20.0 * (on_key / above_key).log10()).abs())
  }

  expect deepest.is_near(loss, 0.1) and largest.is_near(step, 0.1)
}

test "at worst, a bend across a key changes a tone by 80% of its full level" {
  var largest = 0.0
  for key in 0..max_semitones {
    for step in 0..=100 {
      (on_key, above_key) = levels_across(key, 0.75 + 0.25 * F64(step) / 100.0)
      largest = max(largest, (on_key - above_key).abs())
    }
  }

  expect 0.79 < largest < 0.8
}

test "no row can raise any input by over 2.33 times, so the loudest can't overflow" {
  filter = filters[each(0..=max_semitones)]
  for phase in 0..=filter.phases {
    weights = filter.half_row(filter.phases - phase) + filter.half_row(phase)
    expect weights.sum(weight => F64(weight.abs())) < 2.33
  }
}

test "no row takes a jump from -1 to 1 past 1.26, wherever the jump is" {
  filter = filters[each(0..=max_semitones)]
  for phase in 0..=filter.phases {
    row = filter.whole_row(phase)
    var level = row.sum(weight => F64(weight))
    for weight in row {
      level -= 2.0 * F64(weight)
      expect level.abs() < 1.26
    }
  }
}

test "a speed gets the first band that's fast enough for it" (speed: Speed) {
  band = band_for(speed)
  expect speed <= filters[band].max_speed
  expect band == 0 or speed > filters[band - 1].max_speed
}

test "each key has its own band, and a pitch just above it has the next" {
  key = each(0..max_semitones)
  expect band_for(speed.of_pitch(F64(key), 44_100, 44_100)) == key
  expect band_for(speed.of_pitch(F64(key) + 0.001, 44_100, 44_100)) == key + 1
}

test "a bend gets the band that a new note would, even at a band's very edge" {
  edge = filters[each(0..max_semitones)].max_speed
  for speed in [edge - 1, edge, edge + 1] {
    for last in 0..=max_semitones { expect band_after_bend(speed, last) == band_for(speed) }
  }
}

expect band_for(one_sample / 32) == 0
expect band_for(one_sample * 32) == max_semitones
