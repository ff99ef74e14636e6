// Plays a long recording to its end with each filter, all at once and in uneven blocks.
// test/built.sh builds and runs it.

import random
import resampler { Recording, Voice }

const rate = 48_000
const size = 20 * rate

fn plays_alike(recording: Recording, semitones: F64, edit rng: random.Rng) -> Bool {
  length = F64(size) / (semitones / 12.0).exp2()
  room = length.to_int_clamped() + 100

  var at_once = Voice.new(recording, semitones, rate), whole = List.filled(room, F32.nan())
  var in_blocks = copy at_once, joined = copy whole, done = 0, counted = 0
  count = at_once.render(edit whole)
  while done < room {
    end = min(done + rng.below(12), room)
    counted += in_blocks.render(edit joined[done..end])
    done = end
  }

  counted == count
    and F64(count).is_near(length, 1.0)
    and whole.all(sample => sample.is_finite())
    and joined.map(sample => sample.bits()) == whole.map(sample => sample.bits())
}

fn main() -> u8 {
  var rng = random.new(1)
  recording = Recording.new(List.filled_by(size, _ => F32(2.0 * rng.float() - 1.0)), rate)
  for key in 0..=60 {
    semitones = F64(key) - 0.37
    if not plays_alike(recording, semitones, edit rng) {
      Log.line("at {semitones} semitones, the note differs in blocks or has the wrong length")
      return 1
    }
  }

  0
}
