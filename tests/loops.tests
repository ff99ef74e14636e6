// A held note goes round its loop, and a fade hides the join.

import resampler { Loop }
import ../support/signals { bits_of, noise, tone }
import ./helpers {
  expect_near, faded_lap, long_loop, next_block, peak_of, rate, released_note, start, ten_samples,
}

// The most that two neighboring samples differ, in a tone whose loop's ends don't meet.
fn largest_step(fade: Int) -> F32 {
  voice = start(tone(10_000, 440.0 / F64(rate)), 0, Loop { ..long_loop, fade })
  note = released_note(voice, 12_000)
  expect note.size == 18_000
  var largest = F32(0)
  for i in 101..note.size - 100 { largest = max(largest, (note[i] - note[i - 1]).abs()) }
  largest
}

// These are long enough to be rewound many times, which generated notes seldom are.
test "a loop sounds exactly as it would if it were written out" {
  length = each(1, 2, 31, 32, 33, 100, 1500)
  (cents, size) = each((-700, 5000), (1234, 2500), (5999, 200), (6000, 200))
  samples = noise(50 + length + 9, 2)
  written_out = samples[..50] + List.filled_by(8000, i => samples[50 + i % length])
  var looped = start(samples, cents, Loop { start: 50, end: 50 + length })
  var straight = start(written_out, cents)
  expect bits_of(next_block(edit looped, size)) == bits_of(next_block(edit straight, size))
  expect not looped.is_finished()
}

test "every lap of a held note is faded, even the first" {
  cents = each(-1200, 0, 6000)
  var looped = start(ten_samples, cents, Loop { start: 4, end: 8, fade: 3 })
  var straight = start(ten_samples[..4] + faded_lap.repeat(25_000), cents)
  expect_near(
    next_block(edit looped, 3000),
    next_block(edit straight, 3000).map(sample => F64(sample)),
  )
}

test "a fade takes the tick out of a loop, and doesn't move it to the ending" {
  expect largest_step(0) > 0.8
  expect largest_step(500) <= 0.06
}

test "a fade leaves a hole in a tone if its two parts are half a cycle out of phase" {
  (end, level) = each((6050, 0.059), (6000, 1.0))
  var voice = start(tone(10_000, 0.01), 0, Loop { start: 2000, end, fade: 1000 })
  expect peak_of(next_block(edit voice, 5600)[5500..]).is_near(level, 0.001)
}

test "a loop of a whole number of cycles keeps a note as it was, with any fade" {
  (period, fade) = (each(37, 100), each(1, 50, 700))
  samples = noise(period, 11).repeat(100)
  var looped = start(samples, 0, Loop { start: 711, end: 711 + 20 * period, fade })
  var straight = start(samples, 0)
  size = 90 * period
  expect_near(
    next_block(edit looped, size),
    next_block(edit straight, size).map(sample => F64(sample)),
  )
}
