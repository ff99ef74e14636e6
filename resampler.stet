// Plays one recorded note at any pitch, for a sampler. Make a Recording once, and a Voice for each
// key that's pressed.

pub module

// A user's build can't count on most claims, so whatever rules out a guard has to be in a type, a
// `where`, a `require` or a short claim. test/no_panic.sh checks that.
must not panic

part proofs/release, proofs/resampler

import ./filter { Band, Filter, band_after_bend, band_for, filters, is_band_for, margin }
import ./loops
import ./model { input_around, sample_of }
import ./recording
import ./run { Code, Length, Run, longest_run }
import ./source { Source, sound_repeats }
import ./speed { Fraction, Speed, fraction_bits, one_sample }

pub type Recording = recording.Recording
pub type Loop = loops.Loop
pub type SampleRate = speed.SampleRate
pub type BadRecording = recording.BadRecording
pub type PitchOutOfRange = speed.PitchOutOfRange
pub type OffsetOutOfRange = recording.OffsetOutOfRange

// How many samples a run rendered. The type rules out 0, which is how a user's build can tell that
// the loop in `render` ends. Without it, `stet add` warns each user that the loop may never end.
type Rendered = Int where 1 <= it <= longest_run

// One note that's being played. Its next sample is taken from `fraction` past position `index` of
// the recording.
//
// `exit` is the index at which the note leaves its loop for the recording's ending, which is where
// its last lap's fade would begin. It's none while the note is held, or if there's no loop. It's
// set once, as soon as the last lap is known: a release picks one that's ahead, and a note that
// starts past the loop has its first lap behind it. Nothing after that depends on which it was. A
// note with an exit isn't rewound, so its index counts on through its laps and into the ending.
pub type Voice {
  recording: Recording,
  output_rate: SampleRate,
  speed: Speed,
  band: Band,
  index: Size,
  fraction: Fraction,
  exit: Size? = none,
}
  // Only a note with a loop has an exit, and one that's held on its loop never runs out.
  where if exit is some(at) {
    recording.can_exit_at(at)
  } else {
    recording.laps is none or index < recording.end
  }
  // It has the filter for its own key, or between keys, for the next one up.
  claim is_band_for(@band, @speed)

internal spec fn Voice.position(self) -> Int { @index * one_sample + @fraction }

// What the note is playing. Once it has an exit, that has no loop.
internal spec fn Voice.source(self) -> Source {
  if @exit is some(exit) { @recording.source.written_out(exit) } else { @recording.source }
}

internal spec fn Voice.is_looping(self) -> Bool { @source().sustain is not none }

internal spec fn Voice.recorded_size(self) -> Int { @recording.source.samples.size }

// Whether another voice is at the same pitch, on a recording that has this one's laps written out.
internal spec fn Voice.has_twin(self, twin: Voice, exit: Int) -> Bool {
  identical(twin.recording.source, @recording.source.written_out(exit))
    and twin.recording.sample_rate == @recording.sample_rate
    and twin.output_rate == @output_rate
    and twin.speed == @speed
    and twin.band == @band
}

// Where the note will be after so many samples, unless it's bent or released first.
spec fn Voice.position_after(self, count: Int) -> Int {
  position = @position() + count * @speed
  if @is_looping() { @recording.rewound(position) } else { position }
}

// The sample that's so many after the note's next one, unless it's bent first. This is worked out
// from the recording's own samples and loop, with no tape, rewinds, runs or blocks.
internal spec fn Voice.sample(self, ahead: Int) -> F32 {
  opaque

  require ahead >= 0

  source = @source()
  position = @position() + ahead * @speed
  if source.sustain is none and position >= source.samples.size * one_sample { return 0.0 }
  sample_of(source, filters[@band], position)
}

// Starts a note that's so many semitones above the recording, or below it if that's negative.
pub fn Voice.new(take recording: Recording, semitones: F64, output_rate: SampleRate) -> Voice
    fails PitchOutOfRange {
  spec wanted = speed.asked_for(semitones, (old recording).sample_rate, output_rate)

  claim never allocates
  claim never panics
  claim terminates

  // A pitch is played as it was asked for, or else it's out of range and is refused.
  claim succeeds == speed.is_in_range(wanted)
  claim if succeeds {
    F64(result.speed) == wanted and result.output_rate == output_rate
  }

  claim if succeeds {
    result.position() == 0 and result.exit is none and identical(result.recording, old recording)
  }

  speed = speed.of_pitch(semitones, recording.sample_rate, output_rate)
  Voice { recording, output_rate, speed, band: band_for(speed), index: 0, fraction: 0 }
}

// Starts a note as `new` does, but `offset` of the recording's own samples into it. From the loop's
// end on, there's no loop left to hold, so the note plays the rest of the recording and finishes.
//
// This isn't an option of `new`, whose callers would then have another failure to handle.
pub fn Voice.new_at(
  take recording: Recording,
  semitones: F64,
  output_rate: SampleRate,
  offset: Int,
) -> Voice fails PitchOutOfRange | OffsetOutOfRange {
  spec source = (old recording).source
  spec wanted = speed.asked_for(semitones, (old recording).sample_rate, output_rate)

  claim never allocates
  claim never panics
  claim terminates

  // Any offset in the recording is played, with the pitches and speeds that `new` has.
  claim if not (0 <= offset <= source.samples.size) {
    fails OffsetOutOfRange
  } else if not speed.is_in_range(wanted) {
    fails PitchOutOfRange
  } else {
    succeeds and F64(result.speed) == wanted and result.output_rate == output_rate
  }

  claim if succeeds {
    result.position() == offset * one_sample and identical(result.recording, old recording)
  }

  // Before the loop's end, the note is held. Anywhere else, its sound is just what was recorded.
  claim if succeeds {
    if source.sustain is some(part) and offset < part.end {
      result.exit is none
    } else {
      identical(result.source(), Source { ..source, sustain: none })
    }
  }

  recording_size = recording.size
  if not (0 <= offset <= recording_size) { fail OffsetOutOfRange { offset, recording_size } }
  voice = Voice.new(recording, semitones, output_rate)

  // This asks the voice's own recording, because a user's build can't tell that it's the same as
  // `recording`. It would keep Voice's `where` as a guard, and refuse to ship under
  // `must not panic`.
  exit = voice.recording.exit_if_past_loop(offset)
  Voice { ..voice, index: offset, exit }
}

// Bends the note to a new pitch, which is counted from the recording's as it is for `new`. The note
// goes on from where it is. If the pitch is refused, it keeps the old one.
pub fn Voice.set_pitch(edit self, semitones: F64) fails PitchOutOfRange {
  spec wanted = speed.asked_for(semitones, old @recording.sample_rate, old @output_rate)

  claim never allocates
  claim never frees
  claim never panics
  claim terminates

  // It takes the same pitches as `new`, and gives them the same speeds.
  claim succeeds == speed.is_in_range(wanted)
  claim if succeeds { F64(@speed) == wanted }
  claim if fails { identical(self, old self) }
  claim identical(self, Voice { ..old self, speed: @speed, band: @band })

  @speed = speed.of_pitch(semitones, @recording.sample_rate, @output_rate)
  @band = band_after_bend(@speed, @band)
}

// Lets go of a note that's held on its loop. It plays a last lap with no fade, and then the rest of
// the recording. The last lap is the first whose fade would begin over 1,024 of the recording's
// samples from here. This does nothing if the note has no loop, started past it or has been
// released already.
pub fn Voice.release(edit self) {
  claim never allocates
  claim never frees
  claim never panics
  claim terminates

  claim not @is_looping()
  claim identical(self, Voice { ..old self, exit: @exit })
  claim if (old self).is_looping() {
    @exit is some(exit) and @recording.source.is_exit_for(@position(), exit)
  } else {
    identical(self, old self)
  }

  // A release doesn't cut a note off, and doesn't leave it ringing for long.
  claim if (old self).is_looping() {
    1024 < @source().samples.size - @index <= @recorded_size() + 1024
  }

  if @recording.laps is not none and @exit is none { @exit = @recording.exit_for_release(@index) }
}

// Whether the note has passed the end of its recording. One that's held on a loop never has.
pub fn Voice.is_finished(self) -> Bool {
  claim result == (not @is_looping() and @position() >= @source().samples.size * one_sample)

  @index >= @end()
}

// The index at which the note has to stop or rewind.
inline fn Voice.end(self) -> Int {
  if @exit is some(exit) { exit + @recording.ending_size() } else { @recording.end }
}

// Overwrites `out` with the note's next samples, and returns how many there were. That's less than
// `out.size` only if the note has finished, and then the rest of `out` is silence.
pub simd fn Voice.render(edit self, edit out: [F32]) -> Size {
  spec start = (old self).position()

  claim never allocates
  claim never frees
  claim never panics
  claim terminates

  // The block has the note's next samples, and what's still to come is the rest of the same note.
  claim every i in 0..out.size { identical(out[i], (old self).sample(i)) }
  claim every i: Size { identical(@sample(i), (old self).sample(out.size + i)) }

  // Only a finished note leaves a block short, and what it leaves is silent.
  claim result == out.size or (result < out.size and @is_finished())
  claim every i in result..out.size { out[i] == 0.0 }

  // The note moves on by exactly its speed for each sample, less any whole laps of its loop.
  claim if @is_looping() { @position() == @recording.rewound(start + result * @speed) }
  claim if not @is_looping() { @position() == start + result * @speed }
  claim identical(self, Voice { ..old self, index: @index, fraction: @fraction })

  // With no loop, even the last sample that's counted is from before the recording's end.
  claim if not @is_looping() and result > 0 {
    start + (result - 1) * @speed < @source().samples.size * one_sample
  }

  var count: Size = 0
  while count < out.size and @index < @end() {
    invariant every i in 0..count { identical(out[i], (old self).sample(i)) }
    invariant @position() == (old self).position_after(count)
    invariant if not @is_looping() and count > 0 { @position() - @speed < @end() * one_sample }

    wanted = min(out.size - count, longest_run)
    length = if @exit is some(exit) and @is_near(exit) {
      @render_near_exit(exit, edit out[count..count + wanted])
    } else {
      @render_run(@stretch(), :unrolled, edit out[count..count + wanted])
    }

    prove every i in count..count + length { identical(out[i], (old self).sample(i)) } by {
      note_goes_on(old self, self, count, i - count)
    }

    proof recording.rewinds_add_up(@recording, start + count * @speed, length * @speed)
    @advance(length)
    count += length
  }

  out[count..].fill(0.0)
  prove every i in count..out.size { identical(out[i], (old self).sample(i)) } by {
    note_stays_silent(old self, count, i)
  }

  prove every i: Size { identical(@sample(i), (old self).sample(out.size + i)) } by {
    note_goes_on(old self, self, count, i)
    if count < out.size {
      note_stays_silent(old self, count, count + i)
      note_stays_silent(old self, count, out.size + i)
    }
  }

  count
}

// Whether a filter could read both sides of the exit from here. No stretch of the tape has both.
inline fn Voice.is_near(self, exit: Size) -> Bool { exit - margin <= @index < exit + margin }

// The part of the tape that the note is about to play, with a margin on each side.
inline fn Voice.stretch(self) -> [F32] {
  proved require @index < @end()
  proved require if @exit is some(exit) { not @is_near(exit) }
  claim @can_play(result)

  exit = @exit else return @recording.held_stretch(@index)
  if @index >= exit { return @recording.ending_stretch(@index - exit) }
  @recording.looped_stretch(@index).first_items(exit - @index + margin)
}

// Whether a stretch has some of what the note plays next, and doesn't go past where that stops.
spec fn Voice.can_play(self, stretch: [F32]) -> Bool {
  0 < stretch.size - 2 * margin <= @end() - @index and @source().is_on(stretch, @index)
}

// This isn't `inline`, so that other notes don't pay for its 16 KB of stack.
simd fn Voice.render_near_exit(self, exit: Size, edit out: [F32]) -> Rendered {
  require 0 < out.size <= longest_run
  require @exit == exit, @is_near(exit), @index < @end()
  claim result <= out.size  // The next claim says this too, but is too long for a user's build.
  claim @has_rendered(out, result)

  var spliced = [F32(0); 4 * margin]
  @recording.splice(exit, edit spliced)
  stretch = spliced[@index - (exit - margin)..].first_items(@end() - @index + 2 * margin)
  @render_run(stretch, :compact, edit out)
}

// Renders as many of the next samples as the stretch has and `out` can hold, and counts them.
inline fn Voice.render_run(self, stretch: [F32], code: Code, edit out: [F32]) -> Rendered {
  require 0 < out.size <= longest_run, stretch.size > 2 * margin
  proved require @can_play(stretch)
  claim @has_rendered(out, result)

  length = @samples_within(stretch.size - 2 * margin, out.size)
  run = Run { tape: stretch, start: @fraction, speed: @speed }
  run.render(filters[@band], code, edit out[..length])
  prove every i in 0..length { identical(out[i], @sample(i)) } by {
    mul_monotonic(i, length - 1, @speed)
    tape_gives_sample(@source(), @index, run, filters[@band], @fraction + i * @speed)
  }

  length
}

// Whether `out` starts with so many of the next samples, all from before the note stops or rewinds.
spec fn Voice.has_rendered(self, out: [F32], length: Int) -> Bool {
  0 < length <= out.size
    and @position() + (length - 1) * @speed < @end() * one_sample
    and every i in 0..length { identical(out[i], @sample(i)) }
}

// How many of the next samples come before the index has gone up by `distance`.
inline fn Voice.samples_within(self, distance: Size, wanted: Length) -> Length {
  require wanted > 0, distance > 0
  claim 0 < result <= wanted and @fits_within(distance, result)

  if @fits_within(distance, wanted) { return wanted }
  (distance * one_sample - @fraction).ceil_div(@speed)
}

inline fn Voice.fits_within(self, distance: Size, length: Length) -> Bool {
  (@fraction + (length - 1) * @speed) >> fraction_bits < distance
}

inline fn Voice.advance(edit self, length: Length) {
  proved require @position() + (length - 1) * @speed < @end() * one_sample
  claim @position() == (old self).position_after(length)

  moved = @fraction + length * @speed
  index = @index + (moved >> fraction_bits)
  @index = if index >= @recording.end and @exit is none and @recording.laps is some(laps) {
    index - laps.rewind
  } else {
    index
  }

  @fraction = moved & (one_sample - 1)
}
