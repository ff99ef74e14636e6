import ./signals { noise }

type Groups = Int where 1 <= it <= 64

test "it agrees with adding the products in order" (groups: Groups, share: u8, seed: u32) {
  size = groups * tap_group
  numbers = noise(3 * size, seed)
  input = numbers[..size]
  before = numbers[size..2 * size]
  after = numbers[2 * size..]
  blend = F64(share) / 255.0

  var expected = 0.0, magnitude = 0.0
  for i, x in input {
    product = F64(x) * ((1.0 - blend) * F64(before[i]) + blend * F64(after[i]))
    expected += product
    magnitude += product.abs()
  }

  expect F64(blended_dot(input, before, after, F32(blend))).is_near(expected, 3e-7 * magnitude)
}

test "each tap counts once, with its own weights" {
  tap = each(0..96)
  input = List.filled_by(96, i => F32(Int(i == tap)))
  before = List.filled_by(96, i => F32(i))
  after = List.filled_by(96, i => F32(i + 400))
  expect blended_dot(input, before, after, 0.25) == F32(tap + 100)
}
