// Starts notes near the end of a five-minute recording, with each filter, and compares them with
// the same notes on a trimmed copy that has no loop. test/built.sh builds and runs this.

import resampler { Loop, Recording, Voice }
import ../support/checking { pitch_for_each_filter }
import ../support/signals { bits_of, noise }

const rate = 48_000
const size = 300 * rate

// The trimmed copy has this many samples, which is all that the notes' filters reach.
const kept = 5000

// The bits of a note that starts so many recorded samples from its end.
fn last_part(recording: Recording, recorded_size: Size, left: Size, semitones: F64) -> List<u32> {
  var voice = Voice.new_at(recording, semitones, rate, recorded_size - left)
  var block = List.filled(kept, F32.nan())
  count = voice.render(edit block)
  bits_of(block[..count])
}

fn main() -> u8 {
  samples = noise(size, 1)
  looped = Recording.new(samples, rate, Loop { start: size - 3300, end: size - 3000, fade: 200 })
  trimmed = Recording.new(samples[size - kept..], rate)
  for semitones in pitch_for_each_filter() {
    for left in [3000, 2999, 1500, 1, 0] {
      note = last_part(looped, size, left, semitones)
      length = (F64(left) / (semitones / 12.0).exp2()).ceil()
      if F64(note.size) != length or note != last_part(trimmed, kept, left, semitones) {
        Log.line("at {semitones} semitones, the note that starts {left} from the end is wrong")
        return 1
      }
    }
  }

  0
}
