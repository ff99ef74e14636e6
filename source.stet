// What a note should sound like, worked out from the samples and the loop that a user gave. Only
// claims use this. Keep it apart from the code that lays out the tape and finds exits, and keep its
// plain numbers, so that one slip can't change both.

import ./filter { margin }
import ./loops { Loop }
import ./speed { one_sample }

// What a Recording was made from.
internal spec data Source { samples: List<F32>, sustain: Loop? }

// The sound that a note plays, for all time. It's silent before the samples, and after them too,
// unless it goes round a loop.
internal spec fn Source.sound_at(self, time: Int) -> F32 { audible(@held_at(time)) }

spec fn Source.held_at(self, time: Int) -> F32 {
  part = @sustain else return @recorded_at(time)
  index = if part.start < part.end <= time {
    part.start + (time - part.start) % (part.end - part.start)
  } else {
    time
  }

  @faded_at(part, index)
}

internal spec fn Source.recorded_at(self, index: Int) -> F32 {
  if 0 <= index < @samples.size { @samples[index] } else { 0.0 }
}

// A sample from before the loop's end, on a lap that goes back to its start.
spec fn Source.faded_at(self, part: Loop, index: Int) -> F32 {
  k = index - (part.end - part.fade)
  if not (0 <= k < part.fade) { return @recorded_at(index) }
  w = F64(k + 1) / F64(part.fade + 1)
  F32((1.0 - w) * F64(@recorded_at(index)) + w * F64(@recorded_at(part.start - part.fade + k)))
}

// The recording with no loop that a released note plays. It has the laps written out as far as
// `exit`, where the last one's fade would begin, and goes on from there as it was recorded.
internal spec fn Source.written_out(self, exit: Int) -> Source {
  part = @sustain else return self
  fade_start = part.end - part.fade
  samples = range_list(0, exit + @samples.size - fade_start)
    .map(time => if time < exit { @held_at(time) } else { @recorded_at(fade_start + time - exit) })

  Source { samples, sustain: none }
}

// Whether `exit` is where a lap's fade begins, for the first lap in which that's over 1,024 samples
// after a position. The position is in fixed point.
internal spec fn Source.is_exit_for(self, position: Int, exit: Int) -> Bool {
  part = @sustain else return false
  (first, lap) = (part.end - part.fade, part.end - part.start)
  too_soon = position + 1024 * one_sample
  lap > 0
    and exit >= first
    and (exit - first) % lap == 0
    and exit * one_sample > too_soon
    and (exit == first or (exit - lap) * one_sample <= too_soon)
}

internal spec fn audible(sample: F32) -> F32 {
  if sample.abs() < 1e-20 { 0.0 } else { sample }
}

// Whether a tape has the sound, from a margin before `time`.
internal spec fn Source.is_on(self, tape: [F32], time: Int) -> Bool {
  every at in 0..tape.size { identical(tape[at], @sound_at(time + at - margin)) }
}

// Inside a loop, the sound is the same any whole number of laps later.
internal proof fn sound_repeats(source: Source, part: Loop, time: Int, later: Int) {
  require source.sustain == part, part.start < part.end, part.start <= time
  require later >= 0, later % (part.end - part.start) == 0
  claim identical(source.sound_at(time + later), source.sound_at(time))

  length = part.end - part.start
  into = time - part.start
  division_is_unique(into + later, length, into / length + later / length, into % length)
}
