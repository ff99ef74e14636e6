// A pitch or an offset that can't be played is refused. recording.tests has the bad recordings.

import resampler { Loop, OffsetOutOfRange, PitchOutOfRange, Recording, Voice }
import ../support/signals { noise }
import ./helpers { faded_loop, long_noise, next_block, rate, start }

test "a voice isn't started at a pitch that's out of range" {
  expect Voice.new(Recording.new([1.0], rate), 61.0, rate) fails PitchOutOfRange { .. }
}

test "a difference in sample rates moves the range, for a new note and for a bend" {
  (accepted, refused) = each((61.4, 61.5), (-58.5, -58.6))
  recording = Recording.new(noise(100, 3), 44_100)
  expect Voice.new(recording, accepted, rate) succeeds
  expect Voice.new(recording, refused, rate) fails PitchOutOfRange { .. }

  var voice = Voice.new(recording, 0.0, rate)
  expect voice.set_pitch(accepted) succeeds
  expect voice.set_pitch(refused) fails PitchOutOfRange { .. }
}

test "a bend that's refused changes nothing" {
  var voice = start(noise(100, 3), 350)
  var untouched = copy voice
  expect voice.set_pitch(each(-61.0, 61.0, F64.nan())) fails PitchOutOfRange { .. }
  expect next_block(edit voice, 50) == next_block(edit untouched, 50)
}

test "an offset outside the recording is refused, and is blamed" {
  sustain: Loop? = each(none, faded_loop)
  offset = each(10_001, -1, Int.min_value(), Int.max_value())
  refusal = OffsetOutOfRange { offset, recording_size: 10_000 }
  _ = start(long_noise(), 0, sustain, offset) catch OffsetOutOfRange(found) {
    expect found == refusal
    expect "{found}" == "an offset of {offset} isn't from 0 to the recording's size, which is 10000"
    return
  }

  panic("the offset was accepted")
}

test "a note with a good offset and a bad pitch is refused for its pitch" {
  recording = Recording.new(long_noise(), rate)
  expect Voice.new_at(recording, 61.0, rate, 100) fails PitchOutOfRange { .. }
  expect Voice.new_at(recording, 61.0, rate, -1) fails OffsetOutOfRange { .. }
}
