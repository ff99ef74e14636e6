// What a sample of output is, to the last bit, worked out a number at a time. Only claims use this,
// and they prove that the vector code gives the same. Keep it apart from that code, so that one
// slip can't change both.

import ./filter { Filter, Phases }
import ./source { Source }
import ./speed { one_sample }

// A dot product is added up as this many separate sums.
const sum_count = 16

// With more taps than this, each of those is split into the taps before the middle and after it.
const most_unsplit = 512

// The sample for a position in a sound, which is in fixed point. Half of the filter's taps are at
// or before it, and half are after it.
internal spec fn sample_of(source: Source, filter: Filter, position: Int) -> F32 {
  opaque

  require position >= 0

  filtered(input_around(source, position / one_sample, filter.taps()), filter, position)
}

internal spec fn input_around(source: Source, time: Int, taps: Int) -> [F32] {
  range_list(0, taps).map(tap => source.sound_at(time + 1 - taps / 2 + tap))
}

// The sample for a position that's between the middle two of `input`. It blends the rows for the
// phases on either side of the position.
pub spec fn filtered(input: [F32], filter: Filter, position: Int) -> F32 {
  opaque

  require input.size == filter.taps(), position >= 0

  phase = phase_at(position, filter.phases)
  blended_dot(input, filter.row(phase), filter.row(phase + 1), blend_at(position, filter.phases))
}

// The last phase that's at or before a position.
pub spec fn phase_at(position: Int, phases: Phases) -> Int {
  require position >= 0
  claim 0 <= result < phases

  position % one_sample * phases / one_sample
}

// How far the position is from that phase to the next.
pub spec fn blend_at(position: Int, phases: Phases) -> F32 {
  require position >= 0

  F32(position * phases % one_sample) / F32(one_sample)
}

// The dot products of `input` with two rows of weights, mixed by `blend`, which goes from 0 for
// `before` to 1 for `after`. All that follows only fixes the order of the additions.
pub spec fn blended_dot(input: [F32], before: [F32], after: [F32], blend: F32) -> F32 {
  opaque

  require before.size == input.size, after.size == input.size

  blended_total(sums_of(input, before), sums_of(input, after), blend)
}

pub spec fn sums_of(input: [F32], row: [F32]) -> [F32] {
  require row.size == input.size
  claim result.size == sum_count

  range_list(0, sum_count).map(first => if input.size <= most_unsplit {
    sum_from(input, row, first, :both)
  } else {
    sum_from(input, row, first, :earlier) + sum_from(input, row, first, :later)
  })
}

pub type Side = earlier | later | both

// The products that are `tap` away from the middle, and every sixteenth one beyond, from the
// outside in.
pub spec fn sum_from(input: [F32], row: [F32], tap: Int, side: Side) -> F32 {
  require row.size == input.size, tap >= 0
  decreases max(input.size - tap, 0)

  middle = input.size / 2
  if tap >= middle { return 0.0 }
  var sum = sum_from(input, row, tap + sum_count, side)
  if side is not :earlier { sum = input[middle + tap].mul_add(row[middle + tap], sum) }
  if side is not :later {
    sum = input[middle - 1 - tap].mul_add(row[middle - 1 - tap], sum)
  }

  sum
}

pub spec fn blended_total(before: [F32], after: [F32], blend: F32) -> F32 {
  opaque

  require before.size == sum_count, after.size == sum_count

  (blended_four(before, after, blend, 0) + blended_four(before, after, blend, 8))
    + (blended_four(before, after, blend, 4) + blended_four(before, after, blend, 12))
}

spec fn blended_four(before: [F32], after: [F32], blend: F32, first: Int) -> F32 {
  require before.size == sum_count, after.size == sum_count, 0 <= first <= sum_count - 4

  from = (before[first] + before[first + 1]) + (before[first + 2] + before[first + 3])
  to = (after[first] + after[first + 1]) + (after[first + 2] + after[first + 3])
  blend.mul_add(to - from, from)
}
