expect of_pitch(0.0, 48_000, 48_000) == one_sample
expect of_pitch(12.0, 48_000, 48_000) == 2 * one_sample
expect of_pitch(-24.0, 48_000, 48_000) == one_sample / 4
expect of_pitch(0.0, 96_000, 48_000) == 2 * one_sample
expect of_pitch(12.0, 22_050, 44_100) == one_sample
expect of_pitch(60.0, 44_100, 44_100) == 32 * one_sample
expect of_pitch(-60.0, 44_100, 44_100) == one_sample / 32

type Cents = Int where -6000 <= it <= 6000

test "every pitch is in tune to a ten-thousandth of a cent" (cents: Cents) {
  ratio = F64(of_pitch(F64(cents) / 100.0, 48_000, 48_000)) / F64(one_sample)
  expect (1200.0 * ratio.log2()).is_near(F64(cents), 0.0001)
}

test "a pitch that's out of range, or isn't a number, is refused" {
  semitones = each(60.001, -60.001, 1e300, -1e300, F64.infinity(), -F64.infinity(), F64.nan())
  expect of_pitch(semitones, 48_000, 48_000) fails PitchOutOfRange { .. }
}

test "a difference in sample rates counts toward the range" {
  expect of_pitch(48.0, 96_000, 48_000) == 32 * one_sample
  expect of_pitch(49.0, 96_000, 48_000) fails PitchOutOfRange { .. }
}

// The claims take `exp2` on trust, so this checks the pitch by going back from the speed.
test "a pitch is in tune or refused, at any two rates" (cents: Cents) {
  rates = [1, 8000, 44_100, 48_000, 192_000, Int.max_value()]
  for recording_rate in rates {
    for output_rate in rates {
      moved = F64(cents) + 1200.0 * (F64(recording_rate) / F64(output_rate)).log2()
      if moved.abs() > 6000.0 {
        expect of_pitch(F64(cents) / 100.0, recording_rate, output_rate) fails PitchOutOfRange {
          ..,
        }
      } else {
        ratio = F64(of_pitch(F64(cents) / 100.0, recording_rate, output_rate)) / F64(one_sample)
        expect (1200.0 * ratio.log2()).is_near(moved, 0.0001)
      }
    }
  }
}

test "a refusal explains why a pitch of under five octaves can be out of range" {
  expect of_pitch(-59.0, 44_100, 48_000) fails problem and "{problem}".contains("sample rates")
}

test "a refusal names the pitch" {
  expect of_pitch(61.5, 48_000, 48_000) fails problem
    and "{problem}"
      == "a pitch of 61.5 semitones isn't within 5 octaves of the recording's speed"
        + ", counting any difference in sample rates"
}
