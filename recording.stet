// A recorded note, laid out so that a filter can read around any position without a special case.

import ./filter { max_taps }
import ./speed { SampleRate, max_octaves }

// The furthest that any filter reads to either side of a position.
pub const margin = max_taps / 2

// A sample may go far past full scale, but not so far that a filter's sum could overflow.
const loudest: F32 = 1e30

// Anything quieter than this, which is 400 dB below full scale, is stored as silence. Otherwise a
// fading tail could reach subnormal numbers, which many processors take far longer to multiply.
const quietest: F32 = 1e-20

// The most positions that a voice can move for one sample of output.
const longest_step = 1 << max_octaves

// After the sample before `end`, a note goes on from the sample at `start`, for as long as it's
// played.
pub data Loop { start: Int, end: Int }

pub type BadRecording = bad_sample(Size) | bad_loop(Loop)

BadRecording is Shown {
  fn text(self) -> Text {
    match self {
      :bad_sample(index) => "sample {index} isn't a number from -{loudest} to {loudest}"
      :bad_loop(part) => "the loop {part.start}..{part.end} is empty, or isn't inside the recording"
    }
  }
}

// Copies of a Recording share its samples, so every voice can have one.
//
// A voice's position is below `end`, and the sample at position i is `tape[margin + i]`. The tape
// starts with a margin of silence. With no loop, it ends with one too, and `rewind` is 0. A loop is
// written out again and again, so that a voice that reaches `end` can go back by `rewind` and find
// the same samples under the whole of its filter.
pub type Recording {
  pub readonly sample_rate: SampleRate,
  internal readonly tape: Frozen<List<F32>>,
  internal readonly end: Size,
  internal readonly rewind: Size,
} where tape.size == end + 2 * margin and (rewind == 0 or longest_step <= rewind <= end)

// Copies one channel of samples, whose full scale is usually -1 to 1.
pub fn Recording.new(samples: [F32], sample_rate: SampleRate, sustain: Loop? = none) -> Recording
    fails BadRecording {
  claim fails
    == (samples.any(sample => not (-1e30 <= sample <= 1e30))
      or (sustain is some(part) and not (0 <= part.start < part.end <= samples.size)))
  claim if succeeds { (result.rewind == 0) == (sustain is none) }
  claim if succeeds and sustain is none { result.end == samples.size }

  if samples.find_where(sample => not is_playable(sample)) is some(index) {
    fail BadRecording.bad_sample(index)
  }

  part = sustain else {
    var tape = start_tape(samples, samples.size + 2 * margin)
    tape.grow_by(margin, 0.0)
    return Recording { sample_rate, tape: Frozen.of(tape), end: samples.size, rewind: 0 }
  }

  if not (0 <= part.start < part.end <= samples.size) { fail BadRecording.bad_loop(part) }

  // A very short loop is taken several times over, so that one rewind makes up for any step. A
  // rewind lands a margin into the loop, where no filter reaches what came before it.
  length = part.end - part.start
  rewind = longest_step.round_up(length)
  end = part.start + margin + rewind
  var tape = start_tape(samples[..part.end], end + 2 * margin)
  for at in tape.size..end + 2 * margin { tape.push(tape[at - length]) }
  Recording { sample_rate, tape: Frozen.of(tape), end, rewind }
}

// The tape is given all its room at once. Growing it would leave freed blocks and spare room
// behind.
simd fn start_tape(samples: [F32], full_size: Int) -> List<F32> {
  var tape = List<F32>()
  tape.reserve_exact(full_size)
  tape.grow_by(margin, 0.0)
  for sample in samples {
    tape.push(if sample.abs() < quietest { 0.0 } else { sample })
  }

  tape
}

// This is false for a NaN too.
fn is_playable(sample: F32) -> Bool { sample.abs() <= loudest }
