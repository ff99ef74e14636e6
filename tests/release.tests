// A released note plays a last lap and then the ending, as if its laps were written out.

import resampler { Loop, Voice }
import ../plain { PlainVoice }
import ../support/signals { bits_of, noise }
import ./helpers {
  Shape, Step, Steps, expect_near, faded_lap, long_loop, long_noise, next_block, play_out,
  released_note, start, ten_samples, whole_note,
}

// The two may differ by the rounding of a fade.
fn expect_same_note(note: [F32], expected: [F32]) {
  expect note.size == expected.size
  expect_near(note, expected.map(sample => F64(sample)))
}

// Plays the steps, and leaves out any silence after the note's end.
fn play_steps(edit voice: Voice, steps: [Step]) -> List<F32> {
  var note = List<F32>()
  for step in steps {
    var block = List.filled(step.size, F32.nan())
    voice.set_pitch(F64(step.cents) / 100.0)
    count = voice.render(edit block)
    note.extend(block[..count])
  }

  note
}

// Plays a note to its end, with a release between two lists of steps.
fn expect_written_out(
  samples: [F32],
  part: Loop,
  before: [Step],
  after: [Step],
  offset: Int? = none,
  block_size: Size = 37,
) {
  var looped = start(samples, 0, part, offset)
  var note = play_steps(edit looped, before)
  looped.release()
  note.append(play_steps(edit looped, after))
  note.append(play_out(edit looped, block_size))

  var plain = PlainVoice { samples, loop_start: part.start, loop_end: part.end, fade: part.fade }
  if offset is some(at) { plain.start_at(at) }
  for step in before { plain.skip(F64(step.cents) / 100.0, step.size) }
  var straight = start(plain.written_out(), 0, none, offset)
  var expected = play_steps(edit straight, before + after)
  expected.append(play_out(edit straight))
  expect_same_note(note, expected)
  if part.fade == 0 { expect bits_of(note) == bits_of(expected) }
}

test "a note that's released early enough is the same as with no loop" {
  (fade, cents, after, length) =
    each((0, 0, 0, 10_000), (0, 0, 4975, 10_000), (500, 0, 4475, 10_000), (0, -1200, 9951, 20_000))
  note = released_note(start(long_noise(), cents, Loop { ..long_loop, fade }), after)
  expect note.size == length
  expect bits_of(note) == bits_of(whole_note(long_noise(), cents))
}

test "a note that's released a sample later goes round once more" {
  (cents, after, length) = each((0, 4976, 14_000), (-1200, 9952, 28_000))
  samples = long_noise()
  note = released_note(start(samples, cents, long_loop), after)
  expect note.size == length
  expect bits_of(note) == bits_of(whole_note(samples[..6000] + samples[2000..], cents))
}

test "a bend doesn't change which lap is last" {
  var voice = start(long_noise(), -1200, long_loop)
  _ = next_block(edit voice, 9952)
  voice.release()
  voice.set_pitch(12.0)
  expect 9952 + play_out(edit voice).size == 14_464
}

test "every lap of a released note is faded but its last" {
  (after, laps, length) = each((4476, 1, 14_000), (5750, 1, 14_000), (100_000, 24, 106_000))
  samples = long_noise()
  lap = samples[2000..5500] + List.filled_by(500, k => {
    w = F32(k + 1) / 501.0
    (1.0 - w) * samples[5500 + k] + w * samples[1500 + k]
  })

  note = released_note(start(samples, 0, Loop { ..long_loop, fade: 500 }), after)
  expect note.size == length
  expect_same_note(note, whole_note(samples[..2000] + lap.repeat(laps) + samples[2000..], 0))
}

test "a short loop goes round many times after a release" {
  (cents, length) = each((0, 1030), (-1200, 2060), (6000, 33))
  note = released_note(start(ten_samples, cents, Loop { start: 4, end: 8, fade: 3 }), 0)
  expect note.size == length
  expect_same_note(
    note,
    whole_note(ten_samples[..4] + faded_lap.repeat(255) + ten_samples[4..], cents),
  )
}

test "a loop of one sample has 1,025 left, whenever it's released" {
  var voice = start([0.5], 0, Loop { start: 0, end: 1 }), empty = List<F32>()
  expect voice.render(edit empty) == 0 and not voice.is_finished()
  after = each(0, 5000)
  expect released_note(voice, after).size == after + 1025
}

test "a note with nothing after its loop finishes with its last lap" {
  samples = long_noise()[..6000].list()
  note = released_note(start(samples, 0, long_loop), 7000)
  expect note.size == 10_000
  expect bits_of(note) == bits_of(whole_note(samples + samples[2000..], 0))
}

test "releasing a note again changes nothing, even once it has finished" {
  var voice = start(long_noise(), 0, long_loop)
  var note = next_block(edit voice, 4976)
  voice.release()
  note.append(next_block(edit voice, 9500 - 4976))
  voice.release()
  note.append(play_out(edit voice))
  expect bits_of(note) == bits_of(released_note(start(long_noise(), 0, long_loop), 4976))

  voice.release()
  expect voice.is_finished() and next_block(edit voice, 10).all(sample => sample == 0.0)
}

test "releasing a note with no loop changes nothing" {
  samples = long_noise()[..6000].list()
  note = released_note(start(samples, 0), 100)
  expect note.size == 6000
  expect bits_of(note) == bits_of(whole_note(samples, 0))
}

test "a released note is its laps written out" (shape: Shape, before: Steps, after: Steps) {
  if shape.sustain() is some(part) { expect_written_out(shape.samples(), part, before, after) }
}

test "a released note is its laps written out, from every offset" {
  (samples, part) = (noise(30, 10), Loop { start: 8, end: 20, fade: 5 })
  (before, after) = ([Step { cents: 730, size: 9 }], [Step { cents: 5999, size: 3 }])
  expect_written_out(samples, part, before, after, offset: each(0..=30), block_size: 5000)
}

// The widest filter reads right up to the place where a release can first make a difference.
test "a note is its laps written out wherever it's released, even with the widest filter" {
  (attack, looped, fade) = each((0, 1, 0), (3, 7, 2), (40, 33, 33), (5, 1100, 0), (1500, 1400, 300))
  samples = noise(attack + looped + each(0, 1, 2500), 8)
  part = Loop { start: attack, end: attack + looped, fade }

  // These are the start, the first rewind, and places where the last lap becomes the next one.
  turn = (attack + looped - fade - 1024).floor_mod(looped)
  for near in [1, attack + 1024 + looped, turn + looped, turn + 3 * looped] {
    for place in near - 1..=near + 1 {
      before = [Step { cents: 0, size: place % 32 }].list()
        + List.filled(place / 32, Step { cents: 6000, size: 1 })
      expect_written_out(samples, part, before, [Step { cents: 5999, size: 3 }])
    }
  }
}
