test "a sample that would spoil the output is refused" {
  bad = each(F32.nan(), F32.infinity(), -F32.infinity(), F32.max_value(), -2e30)
  expect Recording.new([0.5, -1.0, bad, bad], 48_000) fails :bad_sample(2)
}

test "the first bad sample is blamed, even if the loop or its fade is bad too" {
  part = each(Loop { start: 0, end: 4 }, Loop { start: 1, end: 3, fade: 2 })
  expect Recording.new([0.5, F32.nan(), F32.infinity()], 48_000, part) fails problem
    and "{problem}" == "sample 1 isn't a number from -1e+30 to 1e+30"
}

test "samples are kept as they are, unless they're far too quiet to hear" {
  recording = Recording.new([0.5, -32768.0, 1e30, 1e-19, -1e-21, 1e-40], 48_000)
  expect recording.tape.value[margin..margin + 6] == [0.5, -32768.0, 1e30, 1e-19, 0.0, 0.0]
}

test "a loop has to be a part of the recording" {
  (start, end) = each((-1, 2), (1, 1), (2, 1), (0, 4), (3, 4), (Int.min_value(), Int.max_value()))
  expect Recording.new([0.1, 0.2, 0.3], 48_000, Loop { start, end }) fails :bad_loop(_)
}

test "a failure says what's wrong" {
  expect "{BadRecording.bad_sample(7)}" == "sample 7 isn't a number from -1e+30 to 1e+30"
  expect "{BadRecording.bad_loop(Loop { start: 5, end: 2 })}"
    == "the loop 5..2 is empty, or isn't inside the recording"
}

test "a fade can be as long as the loop, or as what comes before it" {
  (start, fade) = each((2000, 2000), (5000, 1000), (3000, 3000), (0, 0))
  recording = Recording.new(List.filled(10_000, F32(1)), 48_000, Loop { start, end: 6000, fade })
  expect recording.tape.value[margin..margin + 7000].all(sample => sample == 1.0)
}

test "a fade that doesn't fit is refused, and is blamed" {
  (start, fade) =
    each((2000, 2001), (2000, -1), (5000, 1001), (0, 1), (1, Int.min_value()), (1, Int.max_value()))
  part = Loop { start, end: 6000, fade }
  expect Recording.new(List.filled(10_000, F32(1)), 48_000, part) fails :bad_loop(_)
  expect "{BadRecording.bad_loop(part)}"
    == "the fade of {fade} is negative, or is longer than the loop {start}..6000"
      + " or than what comes before it"
}

test "a fade isn't blamed for a loop's bad ends" {
  (start, end) = each((-1, 2), (1, 1), (2, 1), (2, 4), (Int.min_value(), Int.max_value()))
  part = Loop { start, end, fade: 1 }
  expect Recording.new([0.1, 0.2, 0.3], 48_000, part) fails :bad_loop(_)
  expect not "{BadRecording.bad_loop(part)}".contains("fade")
}

test "a blend that's far too quiet to hear is kept as silence" {
  recording = Recording.new([-2e-20, 3e-20], 48_000, Loop { start: 1, end: 2, fade: 1 })
  expect recording.tape.value[margin..margin + 3] == [-2e-20, 0.0, 0.0]
}

test "a splice at the first lap's fade is the recording as it was, however early that comes" {
  exit = each(2, 1023, 1024, 1025, 3000)
  samples = List.filled_by(exit + 10, i => F32(i + 1))
  recording = Recording.new(samples, 48_000, Loop { start: exit - 1, end: exit + 1, fade: 1 })
  var stretch = [F32.nan(); 4 * margin]
  recording.splice(exit, edit stretch)
  silence = List.filled(2 * margin, F32(0))
  expect stretch[..] == (silence + samples + silence)[exit..exit + 4 * margin]
}
