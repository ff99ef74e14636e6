// The lemmas about rewinding a voice.

part of recording

proof fn rewinds_change_nothing(recording: Recording, time: Int, rewinds: Int) {
  spec later = rewinds * recording.rewind

  require recording.rewind > 0, rewinds >= 0, time >= recording.end - recording.rewind - margin

  claim identical(recording.source.sound_at(time + later), recording.source.sound_at(time))

  if recording.source.sustain is some(part) { sound_repeats(recording.source, part, time, later) }
}

// A voice gets to the same place whether it's rewound on the way or only at the end.
internal proof fn rewinds_add_up(recording: Recording, position: Int, step: Int) {
  require step >= 0
  claim recording.rewound(recording.rewound(position) + step) == recording.rewound(position + step)

  lap = recording.rewind * one_sample
  past_end = position - recording.end * one_sample
  if lap > 0 and past_end >= 0 {
    rest = past_end % lap + step
    if rest >= lap {
      laps = past_end / lap + 1 + (rest - lap) / lap
      division_is_unique(past_end + step, lap, laps, (rest - lap) % lap)
    }
  }
}
