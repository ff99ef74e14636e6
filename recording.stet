// A recorded note, laid out so that a filter can read around any position without a special case.

import ./filter { max_taps }
import ./speed { SampleRate }

// The furthest that any filter reads to either side of a position.
pub const margin = max_taps / 2

// A sample may go far past full scale, but not so far that a filter's sum could overflow.
const loudest: F32 = 1e30

// Anything quieter than this, which is 400 dB below full scale, is stored as silence. Otherwise a
// fading tail could reach subnormal numbers, which many processors take far longer to multiply.
const quietest: F32 = 1e-20

pub type BadRecording = bad_sample(Size)

BadRecording is Shown {
  fn text(self) -> Text {
    match self {
      :bad_sample(index) => "sample {index} isn't a number from -{loudest} to {loudest}"
    }
  }
}

// Copies of a Recording share its samples, so every voice can have one.
//
// A voice's position is below `end`, and the sample at position i is `tape[margin + i]`. The tape
// has a margin of silence on each side.
pub type Recording {
  pub readonly sample_rate: SampleRate,
  internal readonly tape: Frozen<List<F32>>,
  internal readonly end: Size,
} where tape.size == end + 2 * margin

// Copies one channel of samples, whose full scale is usually -1 to 1.
pub fn Recording.new(samples: [F32], sample_rate: SampleRate) -> Recording fails BadRecording {
  if samples.find_where(sample => not is_playable(sample)) is some(index) {
    fail BadRecording.bad_sample(index)
  }

  var tape = List.filled(margin, F32(0))
  for sample in samples {
    tape.push(if sample.abs() < quietest { 0.0 } else { sample })
  }

  tape.grow_by(margin, 0.0)
  Recording { sample_rate, tape: Frozen.of(tape), end: samples.size }
}

// This is false for a NaN too.
fn is_playable(sample: F32) -> Bool { sample.abs() <= loudest }
