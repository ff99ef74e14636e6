// What the tests in this folder share: things to play, ways to play them and ways to compare notes.
// Each of the other files tests one rule, through the calls that a user has.

import resampler { Loop, Recording, Voice }
import ../support/signals { noise }

pub const rate = 48_000

// The widest filter is this many samples of output from its middle to its edge, at speeds of 1 and
// up. After that, it no longer hears the silence before the recording.
pub const settling = 48

pub type Cents = Int where -6000 <= it <= 6000
pub type Percent = Int where 0 <= it <= 100

pub fn speed_of(cents: Cents) -> F64 { 2.0.pow(F64(cents) / 1200.0) }

pub fn long_noise() -> List<F32> { noise(10_000, 7) }

pub const long_loop = Loop { start: 2000, end: 6000 }
pub const faded_loop = Loop { ..long_loop, fade: 500 }

// The lap is what the samples from 4 to 8 become with a fade of 3.
pub const ten_samples: List<F32> = [0.0, 0.8, 0.4, -0.8, 0.2, -0.4, 0.6, 0.4, 0.1, -0.1]
pub const faded_lap: List<F32> = [0.2, -0.1, 0.5, -0.5]

// The sizes of a recording's parts. It has a loop unless that part is empty. Its fade is a share of
// the longest that would fit.
pub data Shape { attack: u8, looped: u8, tail: u8, faded: Percent = 0 }

pub fn Shape.fade(self) -> Int { Int(min(@attack, @looped)) * @faded / 100 }

pub fn Shape.samples(self) -> List<F32> { noise(Int(@attack) + @looped + @tail, 1) }

pub fn Shape.sustain(self) -> Loop? {
  if @looped == 0 {
    none
  } else {
    Loop { start: @attack, end: Int(@attack) + @looped, fade: @fade() }
  }
}

// A voice is bent to a pitch, and then renders a block.
pub data Step { cents: Cents, size: BlockSize }
pub type BlockSize = Int where 0 <= it <= 40
pub type Steps = List<Step> where it.size <= 6

// With no offset this calls `Voice.new`, so that both ways to start a note are tested.
pub fn start(samples: [F32], cents: Cents, sustain: Loop? = none, offset: Int? = none) -> Voice {
  (recording, semitones) = (Recording.new(samples, rate, sustain), F64(cents) / 100.0)
  at = offset else return Voice.new(recording, semitones, rate)
  Voice.new_at(recording, semitones, rate, at)
}

// The block starts out dirty, to show up any sample that isn't written.
pub fn next_block(edit voice: Voice, size: Size) -> List<F32> {
  var block = List.filled(size, F32.nan())
  _ = voice.render(edit block)
  block
}

// All that's left of a note, which has to finish.
pub fn play_out(edit voice: Voice, block_size: Size = 5000) -> List<F32> {
  var note = List<F32>()
  while not voice.is_finished() {
    var block = List.filled(block_size, F32.nan())
    count = voice.render(edit block)
    expect count > 0 and block[count..].all(sample => sample == 0.0)
    note.extend(block[..count])
  }

  note
}

pub fn whole_note(
  samples: [F32],
  cents: Cents,
  sustain: Loop? = none,
  offset: Int? = none,
) -> List<F32> {
  var voice = start(samples, cents, sustain, offset)
  play_out(edit voice)
}

// Holds a note for so many samples, releases it, and plays the rest in blocks.
pub fn released_note(take voice: Voice, after: Size, block_size: Size = 5000) -> List<F32> {
  held = next_block(edit voice, after)
  voice.release()
  held + play_out(edit voice, block_size)
}

pub fn peak_of(samples: [F32]) -> F64 {
  samples.map(sample => F64(sample.abs())).max() else panic("there are samples")
}

// README.md states this, as a share of full scale.
pub const rounding_tolerance = 0.000001

pub fn expect_near(block: [F32], expected: [F64]) {
  for i, sample in block { expect F64(sample).is_near(expected[i], rounding_tolerance) }
}
