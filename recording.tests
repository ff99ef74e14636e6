test "a sample that would spoil the output is refused" {
  bad = each(F32.nan(), F32.infinity(), -F32.infinity(), F32.max_value(), -2e30)
  expect Recording.new([0.5, -1.0, bad, bad], 48_000) fails :bad_sample(2)
}

test "samples are kept as they are, unless they're far too quiet to hear" {
  recording = Recording.new([0.5, -32768.0, 1e30, 1e-19, -1e-21, 1e-40], 48_000)
  expect recording.tape.value[margin..margin + 6] == [0.5, -32768.0, 1e30, 1e-19, 0.0, 0.0]
}
