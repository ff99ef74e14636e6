// Voices that share a recording don't disturb each other, even on several cores.

import parallel
import resampler { Loop, Recording, Voice }
import ../support/signals { bits_of, noise }
import ./helpers { long_loop, long_noise, next_block, rate, released_note, start }

fn first_block(voice: Voice) -> List<F32> {
  var playing = copy voice
  next_block(edit playing, 500)
}

test "a release leaves another voice on the recording as it was" {
  recording = Recording.new(long_noise(), rate, long_loop)
  var held = Voice.new(recording, 0.0, rate)
  _ = released_note(Voice.new(recording, 0.0, rate), 4976)

  var alone = start(long_noise(), 0, long_loop)
  expect bits_of(next_block(edit held, 100_000)) == bits_of(next_block(edit alone, 100_000))
  expect not held.is_finished()
}

test "voices that share a recording on several cores don't disturb each other" {
  recording = Recording.new(noise(300, 4), rate, Loop { start: 100, end: 300 })
  voices = List.filled_by(16, i => Voice.new(recording, 1.7 * F64(i) - 9.0, rate))
  expect parallel.map(voices, first_block) == voices.map(first_block)
}

test "voices on several cores can be released at different times" {
  recording = Recording.new(noise(400, 4), rate, Loop { start: 100, end: 300, fade: 50 })
  times = List.filled_by(16, i => 150 * i)
  expect parallel.map(times, after => released_note(Voice.new(recording, 3.3, rate), after, 64))
    == times.map(after => released_note(Voice.new(recording, 3.3, rate), after, 64))
}

test "voices on several cores can start at different offsets in one recording" {
  (samples, part) = (noise(400, 4), Loop { start: 100, end: 300, fade: 50 })
  recording = Recording.new(samples, rate, part)
  offsets = List.filled_by(16, i => 25 * i)
  expect parallel.map(offsets, offset => first_block(Voice.new_at(recording, 3.5, rate, offset)))
    == offsets.map(offset => first_block(start(samples, 350, part, offset)))
}
