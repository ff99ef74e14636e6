// A recorded note, laid out so that a filter can read around any position without a special case.

part proofs/recording

import ./filter { margin }
import ./loops { Laps, Loop }
import ./source { Source, audible, sound_repeats }
import ./speed { Fraction, SampleRate, one_sample }

// A sample may go far past full scale, but not so far that a filter's sum could overflow.
const loudest: F32 = 1e30

// Anything quieter than this, which is 400 dB below full scale, is stored as silence. Otherwise a
// fading tail could reach subnormal numbers, which many processors take far longer to multiply.
const quietest: F32 = 1e-20

// A released note's exit is over this many samples ahead of it, so that no filter has read that far
// yet. This is the 1,024 that users are promised. The claims spell that number out, so they'd stop
// holding if a change to the filters moved it.
const release_lead = margin

pub type BadRecording = bad_sample(Size) | bad_loop(Loop)

BadRecording is Shown {
  fn text(self) -> Text {
    match self {
      :bad_sample(index) => "sample {index} isn't a number from -{loudest} to {loudest}"
      :bad_loop(part) if part.has_bad_fade() =>
        "the fade of {part.fade} is negative, or is longer than the loop {part.start}..{part.end}"
          + " or than what comes before it"
      :bad_loop(part) => "the loop {part.start}..{part.end} is empty, or isn't inside the recording"
    }
  }
}

pub data OffsetOutOfRange { offset: Int, recording_size: Size }

OffsetOutOfRange is Shown {
  fn text(self) -> Text {
    "an offset of {@offset} isn't from 0 to the recording's size, which is {@recording_size}"
  }
}

// Copies of a Recording share its samples, so every voice can have one.
//
// A held voice's position is below `end`, and the sample at position i is `tape[margin + i]`. The
// tape starts with a margin of silence. With no loop, it ends with one too. A loop is written out
// again and again, so that a voice that reaches `end` can be rewound, and find the same samples
// under the whole of its filter.
//
// After a loop and its margin, the tape has the ending, for voices that leave the loop. That's the
// samples from where the fade begins, as they were recorded, and then two margins of silence.
pub type Recording {
  pub readonly sample_rate: SampleRate,
  internal readonly size: Size,  // How many samples it was made from.
  internal readonly laps: Laps?,
  internal readonly tape: Frozen<List<F32>>,
  internal readonly end: Size,
  internal readonly source: ProofOnly<Source>,
}
  // A rewind lands a margin into the loop, where no filter reaches what came before it. With no
  // loop, a note ends where its samples do.
  where if laps is some(looped) {
    end - looped.rewind == looped.start + margin
      and looped.end() <= size
      and tape.size == end + (size - looped.fade_start) + 4 * margin
  } else {
    end == size and tape.size == end + 2 * margin
  }
  claim @size == @source.samples.size
  claim @source.is_on(@tape.value[..@end + 2 * margin], 0)
  claim if @source.sustain is some(part) {
    part.fits_in(@size) and @laps is some(laps) and laps.as_loop() == part
  } else {
    @laps is none
  }

  // The ending takes over from a lap where its fade would begin.
  claim if @laps is some(laps) {
    every at in @end + 2 * margin..@tape.size {
      identical(
        @tape.value[at],
        audible(@source.recorded_at(laps.fade_start + at - @end - 2 * margin)),
      )
    }
  }

// Where a voice is on the tape, once it has moved so far through the sound. Both are in fixed
// point.
internal spec fn Recording.rewound(self, position: Int) -> Int {
  claim if position >= 0 { result >= 0 }

  laps = @laps else return position
  past_end = position - @end * one_sample
  if past_end < 0 { return position }
  (@end - laps.rewind) * one_sample + past_end % (laps.rewind * one_sample)
}

// Copies one channel of samples, whose full scale is usually -1 to 1.
pub fn Recording.new(samples: [F32], sample_rate: SampleRate, sustain: Loop? = none) -> Recording
    fails BadRecording {
  claim fails
    == (samples.any(sample => not (-1e30 <= sample <= 1e30))
      or (sustain is some(part) and not part.fits_in(samples.size)))
  claim if succeeds { identical(result.source, Source { samples, sustain }) }
  claim if succeeds { result.sample_rate == sample_rate }

  if samples.find_where(sample => not is_playable(sample)) is some(index) {
    fail BadRecording.bad_sample(index)
  }

  part = sustain else return Recording.without_loop(samples, sample_rate)
  laps = Laps.of(part, samples.size) else fail BadRecording.bad_loop(part)
  Recording.with_loop(samples, sample_rate, laps)
}

fn Recording.without_loop(samples: [F32], sample_rate: SampleRate) -> Recording {
  spec source = Source { samples, sustain: none }

  claim identical(result.source, source) and result.sample_rate == sample_rate

  size = samples.size
  var tape = start_tape(samples, size + 2 * margin)
  tape.grow_by(margin, 0.0)
  Recording {
    sample_rate,
    size,
    laps: none,
    tape: Frozen.of(tape),
    end: size,
    source: proof_only(source),
  }
}

fn Recording.with_loop(samples: [F32], sample_rate: SampleRate, laps: Laps) -> Recording {
  spec source = Source { samples, sustain: laps.as_loop() }

  require laps.end() <= samples.size
  claim identical(result.source, source) and result.sample_rate == sample_rate

  end = laps.start + margin + laps.rewind
  fade = laps.end() - laps.fade_start
  ending = samples[laps.fade_start..]

  // The first lap is as it was recorded, up to its fade.
  var tape = start_tape(samples[..laps.fade_start], end + ending.size + 4 * margin)
  for k in 0..fade {
    share = F64(k + 1) / F64(fade + 1)
    (going, coming) = (ending[k], samples[laps.fade_start + k - laps.length])
    tape.push(as_stored(F32((1.0 - share) * F64(going) + share * F64(coming))))
  }

  // Each later lap is a copy of the one before it.
  for at in tape.size..end + 2 * margin {
    invariant tape.size == at and source.is_on(tape, 0)

    proof sound_repeats(source, laps.as_loop(), at - margin - laps.length, laps.length)
    tape.push(tape[at - laps.length])
  }

  add_samples(edit tape, ending)
  tape.grow_by(2 * margin, 0.0)
  Recording {
    sample_rate,
    size: samples.size,
    laps,
    tape: Frozen.of(tape),
    end,
    source: proof_only(source),
  }
}

// How many samples a note plays from its exit on.
internal inline fn Recording.ending_size(self) -> Size {
  require @laps is not none

  laps = @laps else never
  @size - laps.fade_start
}

// The exit of a note that starts at or past the loop's end. It sounds as if its first lap had been
// its last. Any other note starts with no exit.
internal fn Recording.exit_if_past_loop(self, offset: Size) -> Size? {
  if @laps is some(laps) and offset >= laps.end() { laps.fade_start } else { none }
}

// The exit of a held note that's released at `index`.
internal fn Recording.exit_for_release(self, index: Size) -> Size {
  require @laps is not none, index < @end
  claim every fraction: Fraction { @source.is_exit_for(index * one_sample + fraction, result) }

  laps = @laps else never
  earliest = index + release_lead + 1
  laps.fade_start + max(earliest - laps.fade_start, 0).round_up(laps.length)
}

// Whether an exit is in the range of one of those two functions. The upper limit shows that a
// voice's index can't overflow once it's no longer rewound.
internal inline fn Recording.can_exit_at(self, exit: Size) -> Bool {
  laps = @laps else return false
  suits_start_past_loop = exit == laps.fade_start
  suits_release = margin < exit <= 2 * @end + margin
  suits_start_past_loop or suits_release
}

// A stretch is a piece of tape that has some of a note's sound, with a margin on each side. This
// one is of a note that's held, from `index` until it has to stop or rewind.
internal inline fn Recording.held_stretch(self, index: Size) -> [F32] {
  require index < @end

  @tape.value[index..@end + 2 * margin]
}

// The same for a note with a loop, at a time that may be any number of laps on.
internal fn Recording.looped_stretch(self, time: Size) -> [F32] {
  require @laps is not none
  claim result.size > 2 * margin and @source.is_on(result, time)

  if time < @end { return @held_stretch(time) }
  laps = @laps else never
  index = @end - laps.rewind + (time - @end) % laps.rewind
  stretch = @held_stretch(index)
  prove every at in 0..stretch.size {
    identical(stretch[at], @source.sound_at(time + at - margin))
  } by {
    rewinds_change_nothing(self, laps, index + at - margin, (time - @end) / laps.rewind + 1)
  }

  stretch
}

// The stretch from so many samples into the ending, to the end of the note.
internal fn Recording.ending_stretch(self, into: Size) -> [F32] {
  require @laps is not none, margin <= into < @ending_size()

  @tape.value[@end + margin + into..@tape.size - margin]
}

// The stretch from a margin before `exit` to a margin after it, where a filter may read both the
// laps and the ending. It can't be kept on the tape, because around a short loop the filter may
// reach the attack too, and how far back that is depends on the release.
internal fn Recording.splice(self, exit: Size, edit stretch: [F32]) {
  require @laps is not none, stretch.size == 4 * margin
  claim @source.written_out(exit).is_on(stretch, exit - margin)

  // Every released note takes this first branch. It's separate because a copy of a fixed size is
  // quicker.
  if exit >= margin {
    stretch[..2 * margin].copy_from(@looped_stretch(exit - margin)[..2 * margin])
  } else {
    // The note started past a loop whose fade begins within a margin of the recording's start. So
    // the stretch needs more silence before the recording than the tape has.
    stretch[..margin - exit].fill(0.0)
    stretch[margin - exit..2 * margin].copy_from(@tape.value[..margin + exit])
  }

  stretch[2 * margin..].copy_from(@tape.value[@end + 2 * margin..@end + 4 * margin])
}

// The tape is given all its room at once. Growing it would leave freed blocks and spare room
// behind.
fn start_tape(samples: [F32], full_size: Int) -> List<F32> {
  claim result.size == margin + samples.size
  claim every at in 0..margin { identical(result[at], 0.0) }
  claim every at in margin..result.size { identical(result[at], audible(samples[at - margin])) }

  var tape = List<F32>()
  tape.reserve_exact(full_size)
  tape.grow_by(margin, 0.0)
  add_samples(edit tape, samples)
  tape
}

simd fn add_samples(edit tape: List<F32>, samples: [F32]) {
  claim tape.size == old tape.size + samples.size
  claim every at in 0..old tape.size { identical(tape[at], (old tape)[at]) }
  claim every at in old tape.size..tape.size {
    identical(tape[at], audible(samples[at - old tape.size]))
  }

  for sample in samples { tape.push(as_stored(sample)) }
}

inline fn as_stored(sample: F32) -> F32 {
  if sample.abs() < quietest { 0.0 } else { sample }
}

// This is false for a NaN too.
fn is_playable(sample: F32) -> Bool { sample.abs() <= loudest }
