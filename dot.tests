import ./support/signals { noise }

type Groups = Int where 1 <= it <= 64

// The dot product with two whole rows, which are first folded as a filter keeps them.
fn dot_of(input: [F32], before: [F32], after: [F32], blend: F32) -> F32 {
  half = input.size / 2
  earlier = after[..half].reversed() + before[..half].reversed()
  later = before[half..] + after[half..]
  sums = partial_sums(input, Rows { earlier, later }, half / lanes)
  totals(sums, sums, sums, sums, [blend; lanes])[0]
}

test "it agrees with adding the products in order" (groups: Groups, share: u8, seed: u32) {
  size = 2 * groups * lanes
  numbers = noise(3 * size, seed)
  input = numbers[..size]
  before = numbers[size..2 * size]
  after = numbers[2 * size..]
  blend = F64(share) / 255.0

  var expected = 0.0, magnitude = 0.0
  for i, x in input {
    product = F64(x) * ((1.0 - blend) * F64(before[i]) + blend * F64(after[i]))
    expected += product
    magnitude += product.abs()
  }

  expect F64(dot_of(input, before, after, F32(blend))).is_near(expected, 3e-7 * magnitude)
}

test "each tap counts once, with its own weights" {
  tap = each(0..96)
  input = List.filled_by(96, i => F32(Int(i == tap)))
  before = List.filled_by(96, i => F32(i))
  after = List.filled_by(96, i => F32(i + 400))
  expect dot_of(input, before, after, 0.25) == F32(tap + 100)
}

test "each lane counts once, toward its own sample and with its own blend" {
  which = each(0..4)
  lane = each(0..lanes)
  var sums = [Sums {}; 4], blends = [F32(0); lanes], expected = [F32(0); 4]
  for k in 0..lanes { blends[k] = F32(k % 4) / 4.0 }
  sums[which].before[lane] = 1.0
  sums[which].after[lane] = 5.0
  expected[which] = F32(1 + which)
  expect totals(sums[0], sums[1], sums[2], sums[3], blends) == expected
}
