// Plays one recorded note at any pitch, for a sampler. Make a Recording once, and a Voice for each
// key that's pressed.

pub module

must only panic explicitly

part proofs/resampler

import ./filter { Band, Filter, band_after_bend, band_for, filters, is_band_for }
import ./model { input_around, sample_of }
import ./recording
import ./run { Length, Run, longest_run }
import ./speed { Fraction, Speed, fraction_bits, one_sample }

pub type Recording = recording.Recording
pub type Loop = recording.Loop
pub type SampleRate = speed.SampleRate
pub type BadRecording = recording.BadRecording
pub type PitchOutOfRange = speed.PitchOutOfRange

// One note that's being played. Its next sample is taken from `fraction` past position `index` of
// the recording.
pub type Voice {
  recording: Recording,
  output_rate: SampleRate,
  speed: Speed,
  band: Band,
  index: Size,
  fraction: Fraction,
}
  // It has the filter for its own key, or between keys, for the next one up.
  claim is_band_for(@band, @speed)

  // A note with a loop never runs out.
  claim @recording.rewind == 0 or @index < @recording.end

spec fn Voice.position(self) -> Int { @index * one_sample + @fraction }

// The sample that's so many after the note's next one, unless it's bent first. This is worked out
// from the recording's own samples and loop, with no tape, rewinds, runs or blocks.
internal spec fn Voice.sample(self, ahead: Int) -> F32 {
  opaque

  require ahead >= 0

  source = @recording.source
  position = @position() + ahead * @speed
  if source.sustain is none and position >= source.samples.size * one_sample { return 0.0 }
  sample_of(source, filters[@band], position)
}

// Starts a note that's so many semitones above the recording, or below it if that's negative.
pub fn Voice.new(take recording: Recording, semitones: F64, output_rate: SampleRate) -> Voice
    fails PitchOutOfRange {
  spec wanted = speed.asked_for(semitones, (old recording).sample_rate, output_rate)

  claim never allocates
  claim never panics
  claim terminates

  // A pitch is played as it was asked for, or else it's out of range and is refused.
  claim succeeds == speed.is_in_range(wanted)
  claim if succeeds {
    F64(result.speed) == wanted and result.output_rate == output_rate
  }

  claim if succeeds {
    result.position() == 0 and identical(result.recording, old recording)
  }

  speed = speed.of_pitch(semitones, recording.sample_rate, output_rate)
  Voice { recording, output_rate, speed, band: band_for(speed), index: 0, fraction: 0 }
}

// Bends the note to a new pitch, which is counted from the recording's as it is for `new`. The note
// goes on from where it is. If the pitch is refused, it keeps the old one.
pub fn Voice.set_pitch(edit self, semitones: F64) fails PitchOutOfRange {
  spec wanted = speed.asked_for(semitones, old @recording.sample_rate, old @output_rate)

  claim never allocates
  claim never frees
  claim never panics
  claim terminates

  // It takes the same pitches as `new`, and gives them the same speeds.
  claim succeeds == speed.is_in_range(wanted)
  claim if succeeds { F64(@speed) == wanted }
  claim if fails { identical(self, old self) }
  claim identical(self, Voice { ..old self, speed: @speed, band: @band })

  @speed = speed.of_pitch(semitones, @recording.sample_rate, @output_rate)
  @band = band_after_bend(@speed, @band)
}

// Whether the note has passed the end of its recording. One with a loop never does.
pub fn Voice.is_finished(self) -> Bool {
  claim result == (@recording.rewind == 0 and @position() >= @recording.end * one_sample)

  @index >= @recording.end
}

// Overwrites `out` with the note's next samples, and returns how many there were. That's less than
// `out.size` only if the note has finished, and then the rest of `out` is silence.
pub simd fn Voice.render(edit self, edit out: [F32]) -> Size {
  spec start = (old self).position()

  claim never allocates
  claim never frees
  claim never panics
  claim terminates

  // The block has the note's next samples, and what's still to come is the rest of the same note.
  claim every i in 0..out.size { identical(out[i], (old self).sample(i)) }
  claim every i: Size { identical(@sample(i), (old self).sample(out.size + i)) }

  // Only a finished note leaves a block short, and what it leaves is silent.
  claim result == out.size or (result < out.size and @is_finished())
  claim every i in result..out.size { out[i] == 0.0 }

  // The note moves on by exactly its speed for each sample, less any whole laps of its loop.
  claim @position() == @recording.rewound(start + result * @speed)
  claim if @recording.rewind == 0 { @position() == start + result * @speed }
  claim identical(self, Voice { ..old self, index: @index, fraction: @fraction })

  // With no loop, even the last sample that's counted is from before the recording's end.
  claim if @recording.rewind == 0 and result > 0 {
    start + (result - 1) * @speed < @recording.source.samples.size * one_sample
  }

  var count: Size = 0
  while count < out.size and @index < @recording.end {
    invariant every i in 0..count { identical(out[i], (old self).sample(i)) }
    invariant @position() == @recording.rewound(start + count * @speed)
    invariant if @recording.rewind == 0 and count > 0 {
      @position() - @speed < @recording.end * one_sample
    }

    length = @samples_before_end(min(out.size - count, longest_run))
    @render_run(edit out[count..count + length])
    prove every i in count..count + length { identical(out[i], (old self).sample(i)) } by {
      note_goes_on(old self, self, count, i - count)
    }

    proof recording.rewinds_add_up(@recording, start + count * @speed, length * @speed)
    @advance(length)
    count += length
  }

  out[count..].fill(0.0)
  prove every i in count..out.size { identical(out[i], (old self).sample(i)) } by {
    note_stays_silent(old self, count, i)
  }

  prove every i: Size { identical(@sample(i), (old self).sample(out.size + i)) } by {
    note_goes_on(old self, self, count, i)
    if count < out.size {
      note_stays_silent(old self, count, count + i)
      note_stays_silent(old self, count, out.size + i)
    }
  }

  count
}

// How many of the next samples come before the note has to stop or rewind.
inline fn Voice.samples_before_end(self, wanted: Length) -> Length {
  require wanted > 0, @index < @recording.end
  claim 0 < result <= wanted and @has_room_for(result)

  if @has_room_for(wanted) { return wanted }
  left = @recording.end - @index
  (left * one_sample - @fraction).ceil_div(@speed)
}

// Whether the last of so many samples comes before the end.
inline fn Voice.has_room_for(self, length: Length) -> Bool {
  (@fraction + (length - 1) * @speed) >> fraction_bits < @recording.end - @index
}

inline fn Voice.render_run(self, edit out: [F32]) {
  require out.size <= longest_run, @index < @recording.end, @has_room_for(out.size)
  claim every i in 0..out.size { identical(out[i], @sample(i)) }

  run = Run { tape: @recording.tape.value[@index..], start: @fraction, speed: @speed }
  run.render(filters[@band], edit out)
  prove every i in 0..out.size { identical(out[i], @sample(i)) } by {
    mul_monotonic(i, out.size - 1, @speed)
    tape_gives_sample(@recording, @index, run, filters[@band], @fraction + i * @speed)
  }
}

inline fn Voice.advance(edit self, length: Length) {
  require @has_room_for(length)
  claim @position() == @recording.rewound((old self).position() + length * @speed)

  moved = @fraction + length * @speed
  index = @index + (moved >> fraction_bits)
  @index = if index < @recording.end { index } else { index - @recording.rewind }
  @fraction = moved & (one_sample - 1)
}
