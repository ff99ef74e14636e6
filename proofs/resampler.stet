// The lemmas that take `render` from the tape to the sound that's on it.

part of resampler

// Within its stretch, a run finds on the tape what the model finds in the sound. `run_position` is
// in fixed point, and counts from `index`, where the stretch begins.
proof fn tape_gives_sample(
  source: Source,
  index: Size,
  run: Run,
  filter: Filter,
  run_position: Int,
) {
  spec position = index * one_sample + run_position

  require 0 <= run_position < (run.tape.size - 2 * margin) * one_sample
  require source.is_on(run.tape, index)

  claim identical(run.sample_at(filter, run_position), sample_of(source, filter, position))

  middle = margin + run_position / one_sample + 1
  half = filter.taps() / 2
  input = input_around(source, position / one_sample, filter.taps())
  prove identical(run.tape[middle - half..middle + half], input)
}

// A rewind can't be heard, then or later, even by the widest filter.
proof fn rewind_is_seamless(played: Recording, filter: Filter, position: Int, ahead: Int) {
  spec near = played.rewound(position) + ahead
  spec far = position + ahead

  require position >= 0, ahead >= 0

  claim identical(sample_of(played.source, filter, near), sample_of(played.source, filter, far))

  past_end = position - played.end * one_sample
  if played.source.sustain is some(part) and played.laps is some(laps) and past_end >= 0 {
    rewinds = past_end / (laps.rewind * one_sample) + 1
    skipped = rewinds * laps.rewind

    // The two are whole laps apart, so they have the same fraction and the same input around them.
    prove far == near + skipped * one_sample

    input = input_around(played.source, near / one_sample, filter.taps())
    far_input = input_around(played.source, far / one_sample, filter.taps())
    first = near / one_sample + 1 - filter.taps() / 2
    prove every tap in 0..filter.taps() { identical(input[tap], far_input[tap]) } by {
      sound_repeats(played.source, part, first + tap, skipped)
    }
  }
}

// A voice that has moved on by `count` samples has the rest of the same note ahead of it.
proof fn note_goes_on(earlier: Voice, later: Voice, count: Int, ahead: Int) {
  spec position = earlier.position() + count * earlier.speed

  require count >= 0, ahead >= 0, later.position() == earlier.position_after(count)
  require identical(later.recording, earlier.recording)
  require later.speed == earlier.speed, later.band == earlier.band, later.exit == earlier.exit

  claim identical(later.sample(ahead), earlier.sample(count + ahead))

  if earlier.is_looping() {
    rewind_is_seamless(earlier.recording, filters[earlier.band], position, ahead * earlier.speed)
  }
}

proof fn note_stays_silent(voice: Voice, length: Int, ahead: Int) {
  require not voice.is_looping(), 0 <= length <= ahead
  require voice.position() + length * voice.speed >= voice.end() * one_sample
  claim identical(voice.sample(ahead), 0.0)

  mul_monotonic(length, ahead, voice.speed)
}
