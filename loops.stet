// The part of a recording that repeats while a note is held. A lap is one time round it.

// After the sample before `end`, a note goes on from the sample at `start`, for as long as it's
// held. To hide that join, the loop's last `fade` samples are blended with those before `start`.
pub data Loop { start: Int, end: Int, fade: Int = 0 }

internal spec fn Loop.fits_in(self, size: Int) -> Bool {
  0 <= @start < @end <= size and 0 <= @fade <= @end - @start and @fade <= @start
}

// Whether the loop's ends are in order, but its fade doesn't fit them.
internal fn Loop.has_bad_fade(self) -> Bool {
  0 <= @start < @end and not (0 <= @fade <= min(@end - @start, @start))
}
