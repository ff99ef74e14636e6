// Releases a note with each filter, and compares it with its laps written out. Near its exit, a
// note is played by a separate copy of the vector code. test/built.sh builds and runs this.

import random
import resampler { Loop, Recording, Voice }

const rate = 48_000
const room = 15_000

// The note is released in its second lap, which is then its last, and goes on in uneven blocks.
fn plays_alike(
  looped: Recording,
  written_out: Recording,
  semitones: F64,
  edit rng: random.Rng,
) -> Bool {
  var straight = Voice.new(written_out, semitones, rate), whole = List.filled(room, F32.nan())
  var voice = Voice.new(looped, semitones, rate), joined = copy whole
  count = straight.render(edit whole)

  var done = (8000.0 / (semitones / 12.0).exp2()).to_int_clamped()
  var counted = voice.render(edit joined[..done])
  voice.release()
  while done < room {
    end = min(done + rng.below(12), room)
    counted += voice.render(edit joined[done..end])
    done = end
  }

  counted == count
    and voice.is_finished()
    and joined.map(sample => sample.bits()) == whole.map(sample => sample.bits())
}

fn main() -> u8 {
  var rng = random.new(1)
  noise = List.filled_by(10_000, _ => F32(2.0 * rng.float() - 1.0))
  looped = Recording.new(noise, rate, Loop { start: 2000, end: 6000 })
  written_out = Recording.new(noise[..6000] + noise[2000..], rate)
  for key in 0..=60 {
    semitones = F64(key) - 0.37
    if not plays_alike(looped, written_out, semitones, edit rng) {
      Log.line("at {semitones} semitones, the released note isn't its laps written out")
      return 1
    }
  }

  0
}
