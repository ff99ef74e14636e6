// A note with no loop lasts as long as its recording does, and then is silent.

import resampler { PitchOutOfRange, Recording, Voice }
import ../support/signals { noise }
import ./helpers { play_out, start }

test "a note lasts as long as its recording does at that speed, and then is silent" {
  (size, cents, length) =
    each((100, 0, 100), (101, 1200, 51), (9, -2400, 36), (1, 6000, 1), (0, 0, 0))
  var voice = start(List.filled(size, F32(1)), cents), out = List.filled(200, F32.nan())
  expect voice.is_finished() == (size == 0)
  expect voice.render(edit out) == length
  expect voice.is_finished()
  expect out[..length].all(x => x > 0.0) and out[length..].all(x => x == 0.0)
  expect voice.render(edit out) == 0 and out.all(x => x == 0.0)
}

test "a second lasts a second at another rate, or a sample more since the speed is rounded" {
  (recording_rate, output_rate, length) = each((44_100, 48_000, 48_001), (48_000, 44_100, 44_100))
  var voice = Voice.new(Recording.new(noise(recording_rate, 1), recording_rate), 0.0, output_rate)
  expect play_out(edit voice).size == length
}

test "a finished note stays finished, whether a bend is accepted or refused" {
  var voice = start(noise(100, 1), 0), block = [F32.nan(); 4]
  _ = play_out(edit voice)
  expect voice.set_pitch(-60.0) succeeds
  expect voice.set_pitch(61.0) fails PitchOutOfRange { .. }
  expect voice.is_finished()
  expect voice.render(edit block) == 0 and block.all(sample => sample == 0.0)
}
