// Starts notes near the end of a five-minute recording, with each filter, and compares them with
// the same notes on a trimmed copy that has no loop. test/built.sh builds and runs this.

import random
import resampler { Loop, Recording, Voice }

const rate = 48_000
const size = 300 * rate

// The trimmed copy has this many samples, which is all that the notes' filters reach.
const kept = 5000

// The bits of a note that starts so many recorded samples from its end.
fn last_part(recording: Recording, recorded_size: Size, left: Size, semitones: F64) -> List<u32> {
  var voice = Voice.new_at(recording, semitones, rate, recorded_size - left)
  var block = List.filled(kept, F32.nan())
  count = voice.render(edit block)
  block[..count].map(sample => sample.bits())
}

fn main() -> u8 {
  var rng = random.new(1)
  noise = List.filled_by(size, _ => F32(2.0 * rng.float() - 1.0))
  looped = Recording.new(noise, rate, Loop { start: size - 3300, end: size - 3000, fade: 200 })
  trimmed = Recording.new(noise[size - kept..], rate)
  for key in 0..=60 {
    semitones = F64(key) - 0.37
    for left in [3000, 2999, 1500, 1, 0] {
      note = last_part(looped, size, left, semitones)
      length = (F64(left) / (semitones / 12.0).exp2()).ceil()
      if F64(note.size) != length or note != last_part(trimmed, kept, left, semitones) {
        Log.line("at {semitones} semitones, the note that starts {left} from the end is wrong")
        return 1
      }
    }
  }

  0
}
