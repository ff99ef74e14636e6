// The lemmas that keep a released note in step with the note that has its laps written out.

part of resampler

// Whether a voice is held, and has come as far as its twin, less its rewinds.
internal spec fn Voice.is_held_with(self, twin: Voice) -> Bool {
  @is_looping() and @position() == @recording.rewound(twin.position())
}

// Whether a voice has an exit, and is as far from it as its twin is from `exit`.
internal spec fn Voice.is_leaving_with(self, twin: Voice, exit: Int) -> Bool {
  own_exit = @exit else return false
  skipped = exit - own_exit
  twin.position() == @position() + skipped * one_sample
    and can_skip(@recording.source, @index + 1 - margin, skipped)
}

// Whether what's skipped is nothing, or else whole laps from a time that's inside the loop.
spec fn can_skip(source: Source, time: Int, skipped: Int) -> Bool {
  part = source.sustain else return false
  lap = part.end - part.start
  skipped == 0 or (skipped > 0 and lap > 0 and skipped % lap == 0 and time >= part.start >= 0)
}

// Until a note is released, no filter reaches its exit.
internal proof fn held_twins_agree(voice: Voice, twin: Voice, exit: Int, ahead: Int) {
  spec position = twin.position() + ahead * twin.speed

  require voice.has_twin(twin, exit), voice.is_held_with(twin), ahead >= 0
  require position < (exit - margin) * one_sample

  claim identical(voice.sample(ahead), twin.sample(ahead))

  filter = filters[voice.band]
  rewind_is_seamless(voice.recording, filter, twin.position(), ahead * twin.speed)
  input = input_around(voice.source(), position / one_sample, filter.taps())
  twin_input = input_around(twin.source(), position / one_sample, filter.taps())
  prove identical(input, twin_input)
}

// A voice picks the same last lap as it would if it had never been rewound.
internal proof fn same_lap_is_last(held: Voice, released: Voice, twin: Voice, exit: Int) {
  spec source = held.recording.source

  require held.is_held_with(twin), source.is_exit_for(twin.position(), exit)
  require identical(released, Voice { ..held, exit: released.exit })
  require released.exit is some(own) and source.is_exit_for(held.position(), own)

  claim released.is_leaving_with(twin, exit)

  played = held.recording
  if source.sustain is some(part)
      and played.laps is some(laps)
      and released.exit is some(own_exit) {
    past_end = twin.position() - played.end * one_sample
    rewinds = if past_end < 0 { 0 } else { past_end / (laps.rewind * one_sample) + 1 }
    skipped = rewinds * laps.rewind
    exits_are_as_far_apart(source, part, held.position(), own_exit, skipped, exit)
  }
}

proof fn exits_are_as_far_apart(
  source: Source,
  part: Loop,
  position: Int,
  exit: Int,
  skipped: Int,
  later_exit: Int,
) {
  require source.sustain == part,
    part.fade >= 0,
    position >= 0,
    can_skip(source, position / one_sample, skipped)
  require source.is_exit_for(position, exit)
  require source.is_exit_for(position + skipped * one_sample, later_exit)
  claim later_exit == exit + skipped

  (first, lap) = (part.end - part.fade, part.end - part.start)
  laps = (later_exit - first) / lap - (exit - first) / lap - skipped / lap
  prove later_exit - exit - skipped == laps * lap
  prove -lap < laps * lap < lap
}

internal proof fn released_twins_agree(voice: Voice, twin: Voice, exit: Int, ahead: Int) {
  require voice.has_twin(twin, exit), voice.is_leaving_with(twin, exit), ahead >= 0
  claim identical(voice.sample(ahead), twin.sample(ahead))

  if voice.exit is some(own_exit) {
    skip_is_seamless(
      voice.recording.source,
      filters[voice.band],
      voice.position() + ahead * voice.speed,
      own_exit,
      exit - own_exit,
    )
  }
}

// It makes no difference how many laps are written out before those that a filter can reach.
proof fn skip_is_seamless(source: Source, filter: Filter, near: Int, exit: Int, skipped: Int) {
  spec short = source.written_out(exit)
  spec long = source.written_out(exit + skipped)
  spec far = near + skipped * one_sample

  require near >= 0, can_skip(source, near / one_sample + 1 - margin, skipped)

  claim identical(sample_of(short, filter, near), sample_of(long, filter, far))

  if source.sustain is some(part) and skipped > 0 {
    input = input_around(short, near / one_sample, filter.taps())
    far_input = input_around(long, far / one_sample, filter.taps())
    first = near / one_sample + 1 - filter.taps() / 2
    prove every tap in 0..filter.taps() { identical(input[tap], far_input[tap]) } by {
      sound_repeats(source, part, first + tap, skipped)
    }
  }
}

// Renders a block of each, and says whether they came out the same.
internal fn render_twins(
  edit voice: Voice,
  edit twin: Voice,
  exit: Size,
  size: Size,
) -> ProofOnly<Bool> {
  proved require voice.has_twin(twin, exit)

  claim voice.has_twin(twin, exit) and identical(voice.source(), (old voice).source())
  claim twin.position() >= (old twin).position()
  claim if (old voice).is_held_with(old twin) and twin.position() < (exit - margin) * one_sample {
    result and voice.is_held_with(twin)
  }

  claim if (old voice).is_leaving_with(old twin, exit) {
    result and voice.is_leaving_with(twin, exit)
  }

  var block = List.filled(size, F32(1)), twin_block = List.filled(size, F32(2))
  count = voice.render(edit block)
  twin_count = twin.render(edit twin_block)

  spec is_held =
    (old voice).is_held_with(old twin) and twin.position() < (exit - margin) * one_sample
  spec is_leaving = (old voice).is_leaving_with(old twin, exit)
  proof recording.rewinds_add_up(voice.recording, (old twin).position(), size * voice.speed)
  prove if is_leaving { count == twin_count } by {
    if count < twin_count { mul_monotonic(count, twin_count - 1, voice.speed) }
    if twin_count < count { mul_monotonic(twin_count, count - 1, voice.speed) }
  }

  prove every i in 0..size {
    if is_held or is_leaving { identical(block[i], twin_block[i]) }
  } by {
    if is_held { held_twins_agree(old voice, old twin, exit, i) }
    if is_leaving { released_twins_agree(old voice, old twin, exit, i) }
  }

  proof_only(
    count == twin_count
      and identical(block, twin_block)
      and voice.is_finished() == twin.is_finished()
  )
}

// Either both take the pitch, or both refuse it.
internal fn bend_twins(edit voice: Voice, edit twin: Voice, semitones: F64) {
  proved require twin.recording.sample_rate == voice.recording.sample_rate
  proved require twin.output_rate == voice.output_rate and twin.speed == voice.speed
  claim identical(voice, Voice { ..old voice, speed: voice.speed, band: voice.band })
  claim identical(twin, Voice { ..old twin, speed: voice.speed, band: voice.band })

  voice.set_pitch(semitones) catch _ {}
  twin.set_pitch(semitones) catch _ {}
  proof filter.one_band_per_speed(voice.band, twin.band, voice.speed)
}
