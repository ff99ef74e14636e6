// A note starts at exactly its offset, and is held only if that's before its loop's end.

import resampler { Loop, Recording, Voice }
import ../support/signals { bits_of, noise }
import ./helpers {
  Cents, Shape, faded_loop, long_noise, next_block, play_out, rate, released_note, start,
  ten_samples, whole_note,
}

// A filter passes a ramp as it is, so the first sample says where the note is.
test "a note starts at exactly its offset, with every filter" {
  ramp = List.filled_by(2100, i => F32(i - 1051))
  var voice = start(ramp, 100 * each(-1..=60) - 37, offset: 1051)
  expect next_block(edit voice, 1)[0].is_near(0.0, 0.01)
}

test "an offset counts the recording's own samples, whatever the pitch and the rates" {
  (recording_rate, semitones, offset, length) =
    each((rate, 12.0, 2501, 3750), (rate, 60.0, 2501, 235), (96_000, 0.0, 2500, 3750))
  var voice = Voice.new_at(Recording.new(long_noise(), recording_rate), semitones, rate, offset)
  expect play_out(edit voice).size == length
}

test "a note's filter reads what comes before its offset" {
  var voice = start(List.filled(10_000, F32(0.5)), each(-6000, 0, 730, 6000), offset: 5000)
  expect next_block(edit voice, 1)[0].is_near(0.5, 0.0001)
}

test "a note with an offset is the last part of the note with none" {
  (cents, length) = each((0, 7500), (1200, 3750), (-1200, 15_000))
  note = whole_note(long_noise(), cents, offset: 2500)
  expect note.size == length
  expect bits_of(note) == bits_of(whole_note(long_noise(), cents).last_items(length))
}

test "an offset of 0 gives the note with no offset" (shape: Shape, cents: Cents) {
  var voice = start(shape.samples(), cents, shape.sustain(), offset: 0)
  var usual = start(shape.samples(), cents, shape.sustain())
  expect bits_of(next_block(edit voice, 300)) == bits_of(next_block(edit usual, 300))
}

test "an offset can be anywhere up to the recording's size" {
  sustain: Loop? = each(none, faded_loop)
  expect whole_note(long_noise(), 0, sustain, offset: 9999).size == 1
  expect start(long_noise(), 0, sustain, offset: 10_000).is_finished()
  expect start([], 0, offset: 0).is_finished()
}

test "a note that starts in its loop is released as one that has played up to there" {
  (offset, after, length) = each((3000, 1475, 7000), (3000, 1476, 11_000), (5750, 0, 8250))
  note = released_note(start(long_noise(), 0, faded_loop, offset), after)
  expect note.size == length
  from_start = released_note(start(long_noise(), 0, faded_loop), offset + after)
  expect bits_of(note) == bits_of(from_start.last_items(length))
}

test "a note that starts on its loop's last sample is held" {
  var voice = start(long_noise(), 0, faded_loop, offset: 5999)
  var from_start = start(long_noise(), 0, faded_loop)
  expect bits_of(next_block(edit voice, 10_000))
    == bits_of(next_block(edit from_start, 15_999)[5999..])
  expect not voice.is_finished()
}

test "a note that starts in a short loop's fade is held, and one a sample later isn't" {
  part = Loop { start: 4, end: 8, fade: 4 }
  var held = start(ten_samples, 0, part, offset: 7), block = [F32.nan(); 100]
  expect held.render(edit block) == 100
  expect released_note(held, 0).size == 1031

  var past = start(ten_samples, 0, part, offset: 8)
  expect past.render(edit block) == 2 and past.is_finished()
  expect start(ten_samples, 0, part, offset: 11) fails problem
    and "{problem}" == "an offset of 11 isn't from 0 to the recording's size, which is 10"
}

// The filter has to find the loop once and with no fade, however short it is and however early.
test "a note that starts past its loop is the same as with no loop, released or not" {
  (attack, looped, fade) =
    each((0, 1, 0), (3, 7, 2), (1000, 30, 6), (5, 1100, 0), (1500, 1400, 300))
  part = Loop { start: attack, end: attack + looped, fade }
  samples = noise(part.end + 1200, 8)
  (offset, cents) = (part.end + each(0, 1, 1023, 1024, 1199), each(-50, 5999))
  var voice = start(samples, cents, part, offset), released = copy voice
  released.release()
  expected = bits_of(whole_note(samples, cents, offset: offset))
  expect bits_of(play_out(edit voice, 37)) == expected
  expect bits_of(play_out(edit released)) == expected
}

test "a note that starts at the end of a loop with nothing after it is finished" {
  expect start(long_noise()[..6000], 0, faded_loop, offset: 6000).is_finished()
}
