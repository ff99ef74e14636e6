// The vector code gives what plain.tests gives, apart from rounding.

import resampler { Voice }
import ../plain { PlainVoice }
import ./helpers { Percent, Shape, Step, Steps, expect_near, next_block, settling, start }

fn plain_voice(shape: Shape) -> PlainVoice {
  PlainVoice {
    samples: shape.samples(),
    loop_start: shape.attack,
    loop_end: Int(shape.attack) + shape.looped,
    fade: shape.fade(),
  }
}

fn expect_plain_output(shape: Shape, steps: [Step]) {
  expect_same_steps(start(shape.samples(), 0, shape.sustain()), plain_voice(shape), steps)
}

fn expect_same_steps(take voice: Voice, take plain: PlainVoice, steps: [Step]) {
  for step in steps {
    semitones = F64(step.cents) / 100.0
    voice.set_pitch(semitones)
    expect_near(next_block(edit voice, step.size), plain.play(semitones, step.size))
  }
}

test "a voice agrees with the plain version" (shape: Shape, steps: Steps) {
  expect_plain_output(shape, steps)
}

test "a note with an offset agrees with the plain version" (
  shape: Shape,
  at: Percent,
  steps: Steps,
) {
  offset = shape.samples().size * at / 100
  var plain = plain_voice(shape)
  plain.start_at(offset)
  expect_same_steps(start(shape.samples(), 0, shape.sustain(), offset), plain, steps)
}

test "every filter agrees with the plain version" {
  steps = [Step { cents: 5900, size: 40 }, Step { cents: 100 * each(0..=60) - 37, size: 40 }]
  expect_plain_output(Shape { attack: 200, looped: 251, tail: 9 }, steps)
}

test "a long block agrees with the plain version" {
  shape = Shape { attack: 250, looped: each(0, 3, 251), tail: 250 }
  cents = each(-3100, -537, 0, 411, 1290)
  var voice = start(shape.samples(), cents, shape.sustain()), plain = plain_voice(shape)
  expect_near(next_block(edit voice, 301), plain.play(F64(cents) / 100.0, 301))
}

// Noise mostly cancels itself out. Here every product of a sample has the same sign, so the sums
// are as large as they get.
test "the input with the largest sums agrees with the plain version" {
  cents = 100 * each(0..=60) - 37
  semitones = F64(cents) / 100.0
  var plain = PlainVoice { samples: [], loop_start: 0, loop_end: 0 }
  _ = plain.play(semitones, settling)  // This just moves it on, to make room for the input.
  plain.samples = plain.loudest_input(semitones)

  var voice = start(plain.samples, cents)
  last = next_block(edit voice, settling + 1)[settling..]
  expect last[0] > 1.3
  expect_near(last, plain.play(semitones, 1))
}
