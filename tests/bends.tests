// A bend changes a note's pitch and filter, and leaves its place alone.

import math { tau }
import ../support/signals { tone }
import ./helpers { next_block, settling, speed_of, start }

test "a bent note goes on from where it was, with no click" {
  var voice = start(tone(2000, 0.02), 0)
  _ = next_block(edit voice, 300)
  var position = 300.0
  for semitones in [0.3, -7.0, 25.5, 0.0] {
    voice.set_pitch(semitones)
    for sample in next_block(edit voice, 50) {
      expect F64(sample).is_near((tau * 0.02 * position).sin(), 0.00003)
      position += 2.0.pow(semitones / 12.0)
    }
  }
}

// The bend is far too small to hear, so any difference comes from the change of filter.
test "a bend across a key doesn't click for a tone up to 75% of the limit" {
  key = each(0..60)
  frequency = each(0.1, 0.3, 0.375) / speed_of(100 * key)
  var held = start(tone(4000, frequency), 100 * key)
  _ = next_block(edit held, settling)
  var bent = copy held
  bent.set_pitch(F64(key) + 1e-7)
  expected = next_block(edit held, 16)
  for i, sample in next_block(edit bent, 16) { expect sample.is_near(expected[i], 0.0001) }
}

test "a note that's bent up gets a lower cutoff at once" {
  var voice = start(tone(2000, 0.3), 0)
  expect next_block(edit voice, 300).any(sample => sample > 0.9)
  voice.set_pitch(12.0)
  expect next_block(edit voice, 300).all(sample => sample.abs() < 0.00003)
}
