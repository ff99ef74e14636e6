// Plays one recorded note at any pitch, for a sampler. Make a Recording once, and a Voice for each
// key that's pressed.

pub module

must only panic explicitly

import ./dot { Rows, blended_dot, lanes }
import ./filter { Band, Filter, band_for, filters }
import ./recording { margin }
import ./speed { Speed, fraction_bits, one_sample }

pub type Recording = recording.Recording
pub type Loop = recording.Loop
pub type SampleRate = speed.SampleRate
pub type BadRecording = recording.BadRecording
pub type PitchOutOfRange = speed.PitchOutOfRange

// A part of a sample, in fixed point.
type Fraction = Int where 0 <= it < one_sample

// One note that's being played. Its next sample is taken from `fraction` past position `index` of
// the recording.
pub type Voice {
  recording: Recording,
  output_rate: SampleRate,
  speed: Speed,
  band: Band,
  index: Size,
  fraction: Fraction,
}
  // The filter was designed for a speed that's at least as high as the note's.
  claim @speed <= filters[@band].max_speed

  // A note with a loop never runs out.
  claim @recording.rewind == 0 or @index < @recording.end

spec fn Voice.position(self) -> Int { @index * one_sample + @fraction }

// Starts a note that's so many semitones above the recording, or below it if that's negative.
pub fn Voice.new(take recording: Recording, semitones: F64, output_rate: SampleRate) -> Voice
    fails PitchOutOfRange {
  claim never allocates
  claim never panics
  claim terminates
  claim if succeeds {
    result.position() == 0 and identical(result.recording, old recording)
  }

  speed = speed.of_pitch(semitones, recording.sample_rate, output_rate)
  Voice { recording, output_rate, speed, band: band_for(speed), index: 0, fraction: 0 }
}

// Bends the note to a new pitch, which is counted from the recording's as it is for `new`. The note
// goes on from where it is. If the pitch is refused, it keeps the old one.
pub fn Voice.set_pitch(edit self, semitones: F64) fails PitchOutOfRange {
  claim never allocates
  claim never frees
  claim never panics
  claim terminates
  claim if fails { identical(self, old self) }
  claim identical(self, Voice { ..old self, speed: @speed, band: @band })

  @speed = speed.of_pitch(semitones, @recording.sample_rate, @output_rate)
  @band = band_for(@speed)
}

// Whether the note has passed the end of its recording. One with a loop never does.
pub fn Voice.is_finished(self) -> Bool {
  claim result == (@recording.rewind == 0 and @position() >= @recording.end * one_sample)

  @index >= @recording.end
}

// Overwrites `out` with the note's next samples, and returns how many there were. That's less than
// `out.size` only if the note has finished, and then the rest of `out` is silence.
pub simd fn Voice.render(edit self, edit out: [F32]) -> Size {
  claim never allocates
  claim never frees
  tested claim never panics
  claim terminates

  // Only a finished note leaves a block short, and what it leaves is silent.
  tested claim result == out.size or (result < out.size and @is_finished())
  tested claim every i in result..out.size { out[i] == 0.0 }

  // The note moves on by exactly its speed for each sample, so with no loop, nothing is skipped.
  tested claim if @recording.rewind == 0 { @position() == (old self).position() + result * @speed }
  tested claim identical(self, Voice { ..old self, index: @index, fraction: @fraction })

  filter = filters[@band]
  tape = @recording.tape.value[..]
  var index = @index, fraction = @fraction, count: Size = 0
  while count < out.size and index < @recording.end {
    out[count] = sample_at(tape, filter, index, fraction)
    count += 1
    moved = fraction + @speed
    index += moved >> fraction_bits
    fraction = moved & (one_sample - 1)
    if index >= @recording.end { index -= @recording.rewind }
  }

  @index = index
  @fraction = fraction
  out[count..].fill(0.0)
  count
}

inline fn sample_at(tape: [F32], filter: Filter, index: Size, fraction: Fraction) -> F32 {
  half = filter.groups * lanes
  phase = fraction * filter.phases
  later = (phase >> fraction_bits) * half
  earlier = (filter.phases - 1) * half - later
  middle = margin + index + 1
  rows = Rows {
    earlier: filter.weights[earlier..earlier + 2 * half],
    later: filter.weights[later..later + 2 * half],
  }

  blend = F32(phase & (one_sample - 1)) / F32(one_sample)
  blended_dot(tape[middle - half..middle + half], rows, filter.groups, blend)
}
