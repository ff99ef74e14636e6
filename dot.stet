// The dot product that makes each sample of output.

import ./filter { tap_group }

const lanes = tap_group / 2

// One AVX-512 vector, or two of AVX2's.
type Lanes = [F32; lanes]

// The dot product of `input` with a row that's `blend` of the way from `before` to `after`.
//
// It keeps four vectors of partial sums, two for each row, so that a multiply-add seldom waits for
// the one before it. The order of the additions depends only on the number of taps, which is why
// a sample is the same whatever block it falls in. Call it from a `simd fn`.
pub inline fn blended_dot(input: [F32], before: [F32], after: [F32], blend: F32) -> F32 {
  require before.size == input.size, after.size == input.size, input.size % tap_group == 0

  var before_even = [F32(0); lanes], before_odd = [F32(0); lanes]
  var after_even = [F32(0); lanes], after_odd = [F32(0); lanes]
  for group in 0..input.size / tap_group {
    at = group * tap_group
    add_products(edit before_even, input, before, at)
    add_products(edit after_even, input, after, at)
    add_products(edit before_odd, input, before, at + lanes)
    add_products(edit after_odd, input, after, at + lanes)
  }

  var sums = [F32(0); lanes]
  for k in 0..lanes {
    from = before_even[k] + before_odd[k]
    sums[k] = blend.mul_add(after_even[k] + after_odd[k] - from, from)
  }

  total(sums)
}

inline fn add_products(edit sums: Lanes, input: [F32], row: [F32], at: Size) {
  require at + lanes <= input.size, at + lanes <= row.size

  for k in 0..lanes { sums[k] = input[at + k].mul_add(row[at + k], sums[k]) }
}

// Adds the lanes by halves, which takes one vector instruction for each halving.
inline fn total(sums: Lanes) -> F32 {
  var eight = [F32(0); 8], four = [F32(0); 4]
  for k in 0..8 { eight[k] = sums[k] + sums[k + 8] }
  for k in 0..4 { four[k] = eight[k] + eight[k + 4] }
  (four[0] + four[2]) + (four[1] + four[3])
}
