// Output isn't clipped, and overshoots by no more than README.md states.

import resampler { Recording, Voice }
import ../plain { PlainVoice }
import ../support/signals { noise }
import ./helpers { Cents, next_block, peak_of, rate, settling, start }

test "a square wave overshoots as README.md states, and isn't clipped" {
  (semitones, peak) = each((0.0, 1.096), (-7.0, 1.257))
  square = List.filled_by(4000, i => if i % 100 < 50 { F32(1) } else { F32(-1) })
  var voice = Voice.new(Recording.new(square, 44_100), semitones, 44_100)
  expect peak_of(next_block(edit voice, 2000)).is_near(peak, 0.001)
}

// At this speed, the last sample is halfway between two of the recording's, where the weights of
// the first filter above the recording's own add up to the most.
test "a crafted recording reaches the most that README.md states" {
  semitones = 12.0 * (33.0 / 32.0).log2()
  var plain = PlainVoice { samples: [], loop_start: 0, loop_end: 0 }
  plain.skip(semitones, settling)
  var voice = Voice.new(Recording.new(plain.loudest_input(semitones), rate), semitones, rate)
  expect 2.32 < peak_of(next_block(edit voice, settling + 1)) < 2.33
}

test "the loudest recording that's allowed doesn't overflow" (cents: Cents) {
  var voice = start(noise(3000, 5).map(sample => F32(1e30).copysign(sample)), cents)
  expect next_block(edit voice, 100).all(sample => sample.abs() < 4e30)
}
