// The dot product that makes each sample of output. Call all of this from a `simd fn`.

import ./model { Side, blended_total, sum_from, sums_of }

pub const lanes = 16

// Up to this many groups of taps, the processor works on several samples at once, so a multiply-add
// seldom waits for the one before it. A longer filter needs more partial sums to keep it busy.
const most_overlapped = 16

// One AVX-512 vector, or two of AVX2's.
pub type Lanes = [F32; lanes]

// The weights for a point between two phases of a filter. Each slice is two half rows, whose taps
// go outward from the point. `later` has the phase before the point and then the one after it, and
// `earlier` is the mirror image, so it has them the other way round.
pub data Rows { earlier: [F32], later: [F32] }

pub inline fn Rows.has_groups(self, groups: Size) -> Bool {
  @earlier.size == 2 * groups * lanes and @later.size == 2 * groups * lanes
}

// The two whole rows, with their weights in the order of the input.
pub spec fn Rows.before(self) -> [F32] {
  @earlier[@earlier.size / 2..].reversed() + @later[..@later.size / 2]
}

pub spec fn Rows.after(self) -> [F32] {
  @earlier[..@earlier.size / 2].reversed() + @later[@later.size / 2..]
}

// The partial sums of one sample, for the phase before its point and the phase after it.
pub type Sums { before: Lanes = [F32(0); lanes], after: Lanes = [F32(0); lanes] }

// The sample that they make.
pub spec fn Sums.total(self, blend: F32) -> F32 { blended_total(@before, @after, blend) }

// Whether the sums have all the products that are at least `tap` away from the point.
spec fn Sums.are_from(self, input: [F32], rows: Rows, tap: Int, side: Side) -> Bool {
  require rows.earlier.size == input.size, rows.later.size == input.size, tap >= 0

  every k in 0..lanes {
    identical(@before[k], sum_from(input, rows.before(), tap + k, side))
      and identical(@after[k], sum_from(input, rows.after(), tap + k, side))
  }
}

// The dot products of `input` with the two rows, whose lanes are still to be added by `totals`. The
// point is in the middle of `input`.
//
// The order of the additions depends only on the number of taps, which is why a sample is the same
// whatever block it falls in. The outer taps come first, since their products are the smallest.
pub inline fn partial_sums(input: [F32], rows: Rows, groups: Size) -> Sums {
  require input.size == 2 * groups * lanes, rows.has_groups(groups)
  claim identical(result.before[..], sums_of(input, rows.before()))
  claim identical(result.after[..], sums_of(input, rows.after()))

  half = groups * lanes
  var sums = Sums {}
  if groups <= most_overlapped {
    for group in reverse 0..groups {
      invariant sums.are_from(input, rows, group * lanes, :both)

      sums.add_later(input, rows, half, group * lanes)
      sums.add_earlier(input, rows, half, group * lanes)
    }
  } else {
    var later = Sums {}
    for group in reverse 0..groups {
      invariant sums.are_from(input, rows, group * lanes, :earlier)
      invariant later.are_from(input, rows, group * lanes, :later)

      sums.add_earlier(input, rows, half, group * lanes)
      later.add_later(input, rows, half, group * lanes)
    }

    for k in 0..lanes { sums.before[k] += later.before[k] }
    for k in 0..lanes { sums.after[k] += later.after[k] }
  }

  sums
}

// Adds the products for a vector of taps that starts `tap` samples before the point.
inline fn Sums.add_earlier(edit self, input: [F32], rows: Rows, half: Size, tap: Size) {
  require tap + lanes <= half, input.size == 2 * half, rows.earlier.size == 2 * half

  samples = backward(input, half - tap)
  add_products(edit @before, samples, forward(rows.earlier, half + tap))
  add_products(edit @after, samples, forward(rows.earlier, tap))
}

// Adds the products for a vector of taps that starts `tap` samples after the point.
inline fn Sums.add_later(edit self, input: [F32], rows: Rows, half: Size, tap: Size) {
  require tap + lanes <= half, input.size == 2 * half, rows.later.size == 2 * half

  samples = forward(input, half + tap)
  add_products(edit @before, samples, forward(rows.later, tap))
  add_products(edit @after, samples, forward(rows.later, half + tap))
}

inline fn add_products(edit sums: Lanes, input: Lanes, weights: Lanes) {
  for k in 0..lanes { sums[k] = input[k].mul_add(weights[k], sums[k]) }
}

// The numbers from `start` on.
inline fn forward(numbers: [F32], start: Size) -> Lanes {
  require start + lanes <= numbers.size

  var vector = [F32(0); lanes]
  for k in 0..lanes { vector[k] = numbers[start + k] }
  vector
}

// The numbers before `end`, with the last one first.
inline fn backward(numbers: [F32], end: Size) -> Lanes {
  require lanes <= end <= numbers.size

  in_order = forward(numbers, end - lanes)
  var vector = [F32(0); lanes]
  for k in 0..lanes { vector[k] = in_order[lanes - 1 - k] }
  vector
}

// Finishes four samples at once, each in the same way. Lane k of `blends` says how far sample k % 4
// is from one phase to the next.
pub inline fn totals(a: Sums, b: Sums, c: Sums, d: Sums, blends: Lanes) -> [F32; 4] {
  claim if every k in 0..lanes { identical(blends[k], blends[k % 4]) } {
    identical(result[0], a.total(blends[0]))
      and identical(result[1], b.total(blends[1]))
      and identical(result[2], c.total(blends[2]))
      and identical(result[3], d.total(blends[3]))
  }

  before = add_neighbors(add_neighbors(a.before, b.before), add_neighbors(c.before, d.before))
  after = add_neighbors(add_neighbors(a.after, b.after), add_neighbors(c.after, d.after))
  var quarters = [F32(0); lanes]
  for k in 0..lanes {
    quarters[k] = blends[k].mul_add(after[k] - before[k], before[k])
  }

  var halves = [F32(0); 8], wholes = [F32(0); 4]
  for k in 0..8 { halves[k] = quarters[k] + quarters[k + 8] }
  for k in 0..4 { wholes[k] = halves[k] + halves[k + 4] }
  wholes
}

// Each four lanes of the result are a0 + a1, a3 + a2, b0 + b1 and b3 + b2, from the same four
// lanes. In that order, the compiler picks a shuffle that needs no vector of indexes.
inline fn add_neighbors(a: Lanes, b: Lanes) -> Lanes {
  var both = [F32(0); 2 * lanes], sums = [F32(0); lanes]
  for k in 0..lanes { both[k] = a[k] }
  for k in 0..lanes { both[lanes + k] = b[k] }
  for k in 0..lanes {
    outer = (k & 12) + (k & 2) * 8 + (k & 1) * 3
    sums[k] = both[outer] + both[outer ^ 1]
  }

  sums
}
