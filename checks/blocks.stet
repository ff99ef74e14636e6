// Plays a long recording to its end with each filter, all at once and in uneven blocks.
// test/built.sh builds and runs it.

import random
import resampler { Recording, Voice }
import ../support/checking { pitch_for_each_filter, render_unevenly }
import ../support/signals { bits_of, noise }

const rate = 48_000
const size = 20 * rate

fn is_same_in_blocks(recording: Recording, semitones: F64, edit rng: random.Rng) -> Bool {
  length = F64(size) / (semitones / 12.0).exp2()
  room = length.to_int_clamped() + 100

  var at_once = Voice.new(recording, semitones, rate), whole = List.filled(room, F32.nan())
  var in_blocks = copy at_once, joined = copy whole
  count = at_once.render(edit whole)
  counted = render_unevenly(edit in_blocks, edit joined, edit rng)

  counted == count
    and F64(count).is_near(length, 1.0)
    and whole.all(sample => sample.is_finite())
    and bits_of(joined) == bits_of(whole)
}

fn main() -> u8 {
  var rng = random.new(2)
  recording = Recording.new(noise(size, 1), rate)
  for semitones in pitch_for_each_filter() {
    if not is_same_in_blocks(recording, semitones, edit rng) {
      Log.line("at {semitones} semitones, the note differs in blocks or has the wrong length")
      return 1
    }
  }

  0
}
