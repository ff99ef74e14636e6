expect of_pitch(0.0, 48_000, 48_000) == one_sample
expect of_pitch(12.0, 48_000, 48_000) == 2 * one_sample
expect of_pitch(-24.0, 48_000, 48_000) == one_sample / 4
expect of_pitch(0.0, 96_000, 48_000) == 2 * one_sample
expect of_pitch(12.0, 22_050, 44_100) == one_sample
expect of_pitch(60.0, 44_100, 44_100) == 32 * one_sample
expect of_pitch(-60.0, 44_100, 44_100) == one_sample / 32

type Cents = Int where -6000 <= it <= 6000

test "every pitch is in tune to a ten-thousandth of a cent" (cents: Cents) {
  ratio = F64(of_pitch(F64(cents) / 100.0, 48_000, 48_000)) / F64(one_sample)
  expect (1200.0 * ratio.log2()).is_near(F64(cents), 0.0001)
}

test "a pitch that's out of range, or isn't a number, is refused" {
  semitones = each(60.001, -60.001, 1e300, -1e300, F64.infinity(), -F64.infinity(), F64.nan())
  expect of_pitch(semitones, 48_000, 48_000) fails PitchOutOfRange { .. }
}

test "a difference in sample rates counts toward the range" {
  expect of_pitch(48.0, 96_000, 48_000) == 32 * one_sample
  expect of_pitch(49.0, 96_000, 48_000) fails PitchOutOfRange { .. }
}
