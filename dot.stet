// The dot product that makes each sample of output. Call all of this from a `simd fn`.

pub const lanes = 16

// One AVX-512 vector, or two of AVX2's.
pub type Lanes = [F32; lanes]

// The weights for a point between two phases of a filter. Each slice is two half rows, whose taps
// go outward from the point. `later` has the phase before the point and then the one after it, and
// `earlier` is the mirror image, so it has them the other way round.
pub data Rows { earlier: [F32], later: [F32] }

// Four vectors of partial sums, for each side of the point and each of the two phases, so that a
// multiply-add seldom waits for the one before it.
type Sums {
  earlier_before: Lanes = [F32(0); lanes],
  earlier_after: Lanes = [F32(0); lanes],
  later_before: Lanes = [F32(0); lanes],
  later_after: Lanes = [F32(0); lanes],
}

// The dot product of `input` with a row that's `blend` of the way from one phase to the next. The
// point is in the middle of `input`.
//
// The order of the additions depends only on the number of taps, which is why a sample is the same
// whatever block it falls in. The outer taps come first, since their products are the smallest.
pub inline fn blended_dot(input: [F32], rows: Rows, groups: Size, blend: F32) -> F32 {
  require input.size == 2 * groups * lanes
  require rows.earlier.size == input.size, rows.later.size == input.size

  half = groups * lanes
  var sums = Sums {}
  for group in reverse 0..groups {
    tap = group * lanes
    sums.add(backward(input, half - tap), forward(input, half + tap), rows, half, tap)
  }

  total(sums.blended(blend))
}

// Adds the products for one group of taps, which starts `tap` samples out from the point.
inline fn Sums.add(edit self, earlier: Lanes, later: Lanes, rows: Rows, half: Size, tap: Size) {
  require tap + lanes <= half, rows.earlier.size == 2 * half, rows.later.size == 2 * half

  add_products(edit @earlier_before, earlier, forward(rows.earlier, half + tap))
  add_products(edit @earlier_after, earlier, forward(rows.earlier, tap))
  add_products(edit @later_before, later, forward(rows.later, tap))
  add_products(edit @later_after, later, forward(rows.later, half + tap))
}

inline fn Sums.blended(self, blend: F32) -> Lanes {
  var blended = [F32(0); lanes]
  for k in 0..lanes {
    from = @earlier_before[k] + @later_before[k]
    blended[k] = blend.mul_add(@earlier_after[k] + @later_after[k] - from, from)
  }

  blended
}

inline fn add_products(edit sums: Lanes, input: Lanes, weights: Lanes) {
  for k in 0..lanes { sums[k] = input[k].mul_add(weights[k], sums[k]) }
}

// The numbers from `start` on.
inline fn forward(numbers: [F32], start: Size) -> Lanes {
  require start + lanes <= numbers.size

  var vector = [F32(0); lanes]
  for k in 0..lanes { vector[k] = numbers[start + k] }
  vector
}

// The numbers before `end`, with the last one first.
inline fn backward(numbers: [F32], end: Size) -> Lanes {
  require lanes <= end <= numbers.size

  in_order = forward(numbers, end - lanes)
  var vector = [F32(0); lanes]
  for k in 0..lanes { vector[k] = in_order[lanes - 1 - k] }
  vector
}

// Adds the lanes by halves, which takes one vector instruction for each halving.
inline fn total(sums: Lanes) -> F32 {
  var eight = [F32(0); 8], four = [F32(0); 4]
  for k in 0..8 { eight[k] = sums[k] + sums[k + 8] }
  for k in 0..4 { four[k] = eight[k] + eight[k + 4] }
  (four[0] + four[2]) + (four[1] + four[3])
}
