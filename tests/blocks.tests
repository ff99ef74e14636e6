// A note is the same, bit for bit, in blocks of any sizes as all at once.

import resampler { Loop }
import ../support/signals { bits_of, noise }
import ./helpers { Cents, Shape, next_block, released_note, start }

type Blocks = List<u8> where it.size <= 32

test "a note is the same in blocks as all at once" (shape: Shape, cents: Cents, blocks: Blocks) {
  var whole = start(shape.samples(), cents, shape.sustain())
  var pieces = copy whole, joined = List<F32>()
  for block in blocks { joined.append(next_block(edit pieces, block)) }
  expect bits_of(joined) == bits_of(next_block(edit whole, joined.size))
  expect pieces.is_finished() == whole.is_finished()
}

test "a long looped note is the same in blocks of any one size" {
  shape = Shape { attack: 20, looped: 77, tail: 0 }
  var whole = start(shape.samples(), each(-350, 1234), shape.sustain())
  var pieces = copy whole, joined = List<F32>()
  size = each(1, 7, 16, 17, 256)
  while joined.size < 3000 { joined.append(next_block(edit pieces, size)) }
  expect bits_of(joined) == bits_of(next_block(edit whole, joined.size))
}

test "every filter gives the same samples singly as in a block" {
  var whole = start(noise(700, 6), 100 * each(-1..=60) - 37, Loop { start: 9, end: 700 })
  var pieces = copy whole, joined = List<F32>()
  for _ in 0..23 { joined.append(next_block(edit pieces, 1)) }
  expect bits_of(joined) == bits_of(next_block(edit whole, 23))
}

test "a released note is the same in blocks of any one size" {
  (samples, part) = (noise(2500, 9), Loop { start: 300, end: 700, fade: 120 })
  (cents, size) = (each(-350, 1234), each(1, 7, 16, 17, 256))
  var voice = start(samples, cents, part), note = List<F32>()
  while note.size < 2000 {
    note.append(next_block(edit voice, min(size, 2000 - note.size)))
  }

  note.append(released_note(voice, 0, size))
  expect bits_of(note) == bits_of(released_note(start(samples, cents, part), 2000))
}
