// The part of a recording that repeats while a note is held. A lap is one time round it.

import ./speed { max_octaves }

// The most positions that a voice can move for one sample of output.
const longest_step = 1 << max_octaves

// After the sample before `end`, a note goes on from the sample at `start`, for as long as it's
// held. To hide that join, the loop's last `fade` samples are blended with those before `start`.
pub data Loop { start: Int, end: Int, fade: Int = 0 }

internal spec fn Loop.fits_in(self, size: Int) -> Bool {
  0 <= @start < @end <= size and 0 <= @fade <= @end - @start and @fade <= @start
}

// Whether the loop's ends are in order, but its fade doesn't fit them.
internal fn Loop.has_bad_fade(self) -> Bool {
  0 <= @start < @end and not (0 <= @fade <= min(@end - @start, @start))
}

// A loop that has been accepted, in the terms that the tape and its voices need.
internal type Laps {
  internal readonly start: Size,
  internal readonly length: Size,

  // Where the first lap's fade begins, or where that lap ends if there's no fade.
  internal readonly fade_start: Size,

  // How far back a held voice goes when it runs out of tape. A very short loop is taken several
  // times over, so that one rewind makes up for any step.
  internal readonly rewind: Size,
}
  where 0 < length <= rewind
    and longest_step <= rewind
    and max(start, length) <= fade_start <= start + length
  claim @rewind % @length == 0

internal spec fn Laps.as_loop(self) -> Loop {
  Loop { start: @start, end: @start + @length, fade: @start + @length - @fade_start }
}

// Returns none if the loop or its fade doesn't fit a recording of that size.
internal inline fn Laps.of(part: Loop, size: Size) -> Laps? {
  claim (result is not none) == part.fits_in(size)
  claim if result is some(laps) { laps.as_loop() == part }

  if not (0 <= part.start < part.end <= size) or part.has_bad_fade() { return none }
  length = part.end - part.start
  rewind = longest_step.round_up(length)
  Laps { start: part.start, length, fade_start: part.end - part.fade, rewind }
}

// Where the first lap ends.
internal inline fn Laps.end(self) -> Int { @start + @length }
