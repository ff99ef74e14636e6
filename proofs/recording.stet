// The lemmas about rewinding a voice.

part of recording

proof fn rewinds_change_nothing(recording: Recording, laps: Laps, time: Int, rewinds: Int) {
  spec later = rewinds * laps.rewind

  require recording.laps == laps, rewinds >= 0, time >= laps.start

  claim identical(recording.source.sound_at(time + later), recording.source.sound_at(time))

  if recording.source.sustain is some(part) { sound_repeats(recording.source, part, time, later) }
}

// A voice gets to the same place whether it's rewound on the way or only at the end.
internal proof fn rewinds_add_up(recording: Recording, position: Int, step: Int) {
  require step >= 0
  claim recording.rewound(recording.rewound(position) + step) == recording.rewound(position + step)

  past_end = position - recording.end * one_sample
  if recording.laps is some(laps) and past_end >= 0 {
    rewind = laps.rewind * one_sample
    rest = past_end % rewind + step
    if rest >= rewind {
      rewinds = past_end / rewind + 1 + (rest - rewind) / rewind
      division_is_unique(past_end + step, rewind, rewinds, (rest - rewind) % rewind)
    }
  }
}
