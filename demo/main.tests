test "the score lasts about a minute, and every note of it can be played" {
  pitches = score.pitches()
  expect pitches.size * blocks_per_note * block_size / output_rate == 59
  recording = Recording.new([0.0], 44_100)
  for pitch in pitches { expect strike(recording, pitch) succeeds }
}

test "a note rings for a bar, and fades to nothing" {
  steady = Recording.new([1.0], 44_100, resampler.Loop { start: 0, end: 1 })
  frames = perform(steady, [60.0])
  expect frames.size == ring_size
  expect frames[100].left > 0.1 and frames[100].right > 0.1
  expect frames[ring_size - 1].left.abs() < 1e-6
}
