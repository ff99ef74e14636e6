// What the programs in checks/ share.

import random
import resampler { Voice }

// A pitch between two keys for each of the filters.
pub fn pitch_for_each_filter() -> List<F64> { List.filled_by(61, key => F64(key) - 0.37) }

// Fills `out` in blocks of 0 to 11 samples, and returns how many were the note's.
pub fn render_unevenly(edit voice: Voice, edit out: [F32], edit rng: random.Rng) -> Int {
  var done = 0, count = 0
  while done < out.size {
    end = min(done + rng.below(12), out.size)
    count += voice.render(edit out[done..end])
    done = end
  }

  count
}
