// A rule that takes several calls to state. Nothing runs this, and it's here for its claim.

import ./resampler { Voice }

// Renders `size` samples of a note all at once, and again in these blocks and one more for any that
// are left.
pub fn blocks_make_no_difference(voice: Voice, size: Size, blocks: [Size]) -> ProofOnly<Bool> {
  claim result

  var at_once = copy voice, whole = List.filled(size, F32(1))
  _ = at_once.render(edit whole)

  var in_blocks = copy voice, joined = List.filled(size, F32(2)), done: Size = 0
  for block in blocks {
    invariant done <= size and joined.size == size
    invariant every i in 0..done { identical(joined[i], voice.sample(i)) }
    invariant every i in 0..size - done { identical(in_blocks.sample(i), voice.sample(done + i)) }

    end = min(done + block, size)
    _ = in_blocks.render(edit joined[done..end])
    done = end
  }

  _ = in_blocks.render(edit joined[done..])
  proof_only(identical(joined, whole))
}
