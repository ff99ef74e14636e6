// Releases a note with each filter, and compares it with its laps written out. Near its exit, a
// note is played by a separate copy of the vector code. test/built.sh builds and runs this.

import random
import resampler { Loop, Recording, Voice }
import ../support/checking { pitch_for_each_filter, render_unevenly }
import ../support/signals { bits_of, noise }

const rate = 48_000
const room = 15_000

// The note is released in its second lap, which is then its last, and goes on in uneven blocks.
fn is_written_out(
  looped: Recording,
  written_out: Recording,
  semitones: F64,
  edit rng: random.Rng,
) -> Bool {
  var straight = Voice.new(written_out, semitones, rate), whole = List.filled(room, F32.nan())
  var voice = Voice.new(looped, semitones, rate), joined = copy whole
  count = straight.render(edit whole)

  held = (8000.0 / (semitones / 12.0).exp2()).to_int_clamped()
  var counted = voice.render(edit joined[..held])
  voice.release()
  counted += render_unevenly(edit voice, edit joined[held..], edit rng)

  counted == count and voice.is_finished() and bits_of(joined) == bits_of(whole)
}

fn main() -> u8 {
  var rng = random.new(2)
  samples = noise(10_000, 1)
  looped = Recording.new(samples, rate, Loop { start: 2000, end: 6000 })
  written_out = Recording.new(samples[..6000] + samples[2000..], rate)
  for semitones in pitch_for_each_filter() {
    if not is_written_out(looped, written_out, semitones, edit rng) {
      Log.line("at {semitones} semitones, the released note isn't its laps written out")
      return 1
    }
  }

  0
}
