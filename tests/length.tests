// A note with no loop lasts as long as its recording does, and then is silent.

import ./helpers { start }

test "a note lasts as long as its recording does at that speed, and then is silent" {
  (size, cents, length) =
    each((100, 0, 100), (101, 1200, 51), (9, -2400, 36), (1, 6000, 1), (0, 0, 0))
  var voice = start(List.filled(size, F32(1)), cents), out = List.filled(200, F32.nan())
  expect voice.is_finished() == (size == 0)
  expect voice.render(edit out) == length
  expect voice.is_finished()
  expect out[..length].all(x => x > 0.0) and out[length..].all(x => x == 0.0)
  expect voice.render(edit out) == 0 and out.all(x => x == 0.0)
}
