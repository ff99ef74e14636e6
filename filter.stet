// The polyphase low-pass filters, one for each semitone of speed above the recording's own.
//
// Playing a recording faster pushes its upper part past the output's frequency limit, where it
// would fold back as grit. So a filter for twice the speed has half the cutoff. It needs twice the
// taps to fall as steeply, but only half the phases, so all the tables are about the same size.

import math { pi }
import ./dot { lanes }
import ./speed { Speed, max_octaves, max_semitones, one_sample }

// The taps and phases of the filter for the recording's own speed, and for all slower ones.
// Blending two phases adds grit, and it takes about this many to meet README.md's figure for that.
const base_taps = 64
const base_phases = 160

// Every row is a whole number of groups of taps. A group is one vector on each side of the middle.
const tap_group = 2 * lanes
const max_taps = base_taps << max_octaves

// The furthest that any filter reads to either side of a position.
pub const margin = max_taps / 2

// The attenuation that the window is designed for, in decibels, and Kaiser's formulas for it: the
// window's shape, and the width of the filter's slope in cycles per sample, times its taps.
const attenuation = 100.0
const window_shape = 0.1102 * (attenuation - 8.7)
const slope_width = (attenuation - 7.95) / 14.36

pub type Groups = Int where base_taps / tap_group <= it <= max_taps / tap_group
pub type Phases = Int where 1 <= it <= base_phases

// Row p has the weights for a point that's p / phases of the way from one sample to the next, with
// half the taps on each side of it. There's a row for p = phases too, so that every point lies
// between two rows.
//
// Only the half of each row that comes after the point is kept. The half before it is the same as
// that of row `phases - p`, read outward from the point.
pub type Filter {
  pub readonly max_speed: Speed,
  pub readonly groups: Groups,
  pub readonly phases: Phases,
  pub readonly weights: List<F32>,
} where weights.size == (phases + 1) * groups * lanes

pub spec fn Filter.taps(self) -> Int { @groups * tap_group }

// A whole row, with its weights in the order of the input.
pub spec fn Filter.row(self, phase: Int) -> [F32] {
  require 0 <= phase <= @phases
  claim result.size == @taps()

  half = @groups * lanes
  mirror = @phases - phase
  @weights[mirror * half..mirror * half + half].reversed()
    + @weights[phase * half..phase * half + half]
}

pub type Band = Int where 0 <= it <= max_semitones

// These are worked out when the program is built, so starting a note costs next to nothing.
pub const filters: List<Filter> =
  List.filled_by(max_semitones + 1, band => { design(band) else panic("every band has a filter") })

// The speed of each key from the recording's own upward. Only claims use it.
const key_speeds: List<Speed> = List.filled_by(max_semitones + 1, key => {
  speed.of_pitch(F64(key), 1, 1) catch _ { panic("every key has a speed") }
})

// A note's band is that of its own key, or between keys, that of the next one up. That has the
// highest cutoff that's low enough. Any note below the recording has band 0.
pub spec fn is_band_for(band: Band, speed: Speed) -> Bool {
  speed <= key_speeds[band] and (band == 0 or key_speeds[band - 1] < speed)
}

proof fn filters_match_keys() {
  claim every band in 0..=max_semitones { filters[band].max_speed == key_speeds[band] }
}

// No note gets a filter that's marked for a lower speed, which would be gritty, or for much over a
// semitone more, which would be dull.
pub proof fn band_fits(band: Band, speed: Speed) {
  require is_band_for(band, speed)
  claim speed <= filters[band].max_speed
  claim 100 * filters[band].max_speed <= 106 * max(speed, one_sample)

  filters_match_keys()
  prove 100 * key_speeds[band] <= 106 * max(speed, one_sample) by { cases band }
}

// So a note's filter doesn't depend on the bends that led to its pitch.
pub proof fn one_band_per_speed(band: Band, other: Band, speed: Speed) {
  require is_band_for(band, speed), is_band_for(other, speed)
  claim band == other
}

pub fn band_for(speed: Speed) -> Band {
  claim is_band_for(result, speed)

  proof filters_match_keys()

  // The last filter takes every speed, which even a user's release proves from the table. Without
  // the `never`, the compiler vectorizes this search, and starting a note is about 10% slower.
  filters.find_where(filter => speed <= filter.max_speed) else never
}

// The same answer as `band_for`, which is quicker if it's `last`, as it usually is in a vibrato.
pub fn band_after_bend(speed: Speed, last: Band) -> Band {
  claim is_band_for(result, speed)

  proof filters_match_keys()
  is_same = speed <= filters[last].max_speed and (last == 0 or speed > filters[last - 1].max_speed)
  if is_same { last } else { band_for(speed) }
}

// Returns none if the constants above don't fit together.
fn design(band: Band) -> Filter? {
  speed_ratio = (F64(band) / 12.0).exp2()
  max_speed = try Speed.of(try (speed_ratio * F64(one_sample)).round().to_int())
  groups = try Groups.of(try (F64(base_taps / tap_group) * speed_ratio).ceil().to_int())
  taps = groups * tap_group
  phases = try (F64(base_phases) / speed_ratio).ceil().to_int(1, base_phases)

  // The slope ends at the output's limit, and doesn't straddle it, so nothing folds back.
  cutoff = 0.5 / speed_ratio - 0.5 * slope_width / F64(taps)

  // The kernel is symmetric, so each weight is worked out for one side only. Item n of this list
  // is the weight at a distance of n / phases samples.
  reach = taps / 2 * phases
  window_peak = bessel_i0(window_shape)
  kernel = List.filled_by(reach + 1, n => {
    toward_edge = F64(n) / F64(reach)
    window = bessel_i0(window_shape * (1.0 - toward_edge * toward_edge).sqrt()) / window_peak
    F32(window * low_pass(cutoff, F64(n) / F64(phases)))
  })

  var weights = List<F32>()
  for phase in 0..=phases {
    for tap in 1..=taps / 2 { weights.push(kernel[tap * phases - phase]) }
  }

  Filter { max_speed, groups, phases, weights }
}

// The ideal filter's weight at a distance in samples. The cutoff is in cycles per sample.
fn low_pass(cutoff: F64, distance: F64) -> F64 {
  if distance == 0.0 {
    2.0 * cutoff
  } else {
    (2.0 * pi * cutoff * distance).sin() / (pi * distance)
  }
}

// The modified Bessel function of order 0. Up to `window_shape`, the terms that are left out are
// too small to show in an F32.
fn bessel_i0(x: F64) -> F64 {
  quarter_square = x * x / 4.0
  var sum = 1.0, term = 1.0
  for k in 1..=18 {
    term *= quarter_square / F64(k * k)
    sum += term
  }

  sum
}
