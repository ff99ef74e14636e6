import math { tau }
import parallel
import ./plain { PlainVoice }
import ./signals { noise, tone }

const rate = 48_000

// The widest filter is this many samples of output from its middle to its edge, at speeds of 1 and
// up. After that, it no longer hears the silence before the recording.
const settling = 48

type Cents = Int where -6000 <= it <= 6000
type Percent = Int where 0 <= it <= 100

fn speed_of(cents: Cents) -> F64 { 2.0.pow(F64(cents) / 1200.0) }

// With no offset this calls `Voice.new`, so that both ways to start a note are tested.
fn start(samples: [F32], cents: Cents, sustain: Loop? = none, offset: Int? = none) -> Voice {
  (recording, semitones) = (Recording.new(samples, rate, sustain), F64(cents) / 100.0)
  at = offset else return Voice.new(recording, semitones, rate)
  Voice.new_at(recording, semitones, rate, at)
}

// The block starts out dirty, to show up any sample that isn't written.
fn Voice.next_block(edit self, size: Size) -> List<F32> {
  var block = List.filled(size, F32.nan())
  _ = @render(edit block)
  block
}

// Plays a tone, and returns the largest difference from one that has this level and the new pitch.
fn error_of_tone(frequency: F64, cents: Cents, level: F64) -> F64 {
  speed = speed_of(cents)
  skipped = (F64(settling) / min(speed, 1.0)).to_int_clamped()
  size = skipped + 100
  var voice = start(tone((F64(size + skipped) * speed).to_int_clamped(), frequency), cents)
  out = voice.next_block(size)
  var worst = 0.0
  for i in skipped..size {
    worst = max(worst, (F64(out[i]) - level * (tau * frequency * speed * F64(i)).sin()).abs())
  }

  worst
}

test "a tone comes out at the new pitch, with its level and timing" (cents: Cents, share: Percent) {
  // A filter is flat to 80% of its own limit, which between keys is up to a semitone lower than
  // the output's. That leaves 75%.
  heard = 0.375 * F64(share) / 100.0

  // The error is the window's ripple, plus what a tone bends away from a straight line between two
  // phases. Those are 1/160 of a sample of output apart, or that semitone more.
  ripple = 0.00002
  bend = (tau * heard * 1.06 / 160.0).powi(2) / 8.0
  expect error_of_tone(heard / max(speed_of(cents), 1.0), cents, 1.0) < ripple + bend
}

type CentsUp = Int where 0 <= it <= 6000

test "a tone that's pushed past the output's limit is suppressed" (cents: CentsUp, share: Percent) {
  limit = 0.5 / speed_of(cents)
  expect error_of_tone(limit + (0.5 - limit) * F64(share) / 100.0, cents, 0.0) < 0.00003
}

test "a recording at another sample rate keeps its pitch" {
  recording_rate = each(22_050, 44_100, 96_000)
  sustain: Loop? = each(none, Loop { start: 0, end: 1000 })
  recording = Recording.new(tone(1000, 440.0 / F64(recording_rate)), recording_rate, sustain)
  var voice = Voice.new(recording, 0.0, rate)
  out = voice.next_block(400)
  expected = tone(400, 440.0 / F64(rate))
  for i in 100..400 { expect out[i].is_near(expected[i], 0.00005) }
}

// At these speeds, the samples keep falling on the same two or three places between phases.
test "a high tone is as clean as README.md states when the rates are in a simple ratio" {
  (recording_rate, output_rate) = each((48_000, 32_000), (32_000, 48_000), (16_000, 48_000))
  hertz = 0.372 * F64(min(recording_rate, output_rate))
  recording = Recording.new(tone(5000, hertz / F64(recording_rate)), recording_rate)
  var voice = Voice.new(recording, 0.0, output_rate)
  out = voice.next_block(3200)[200..].map(sample => F64(sample))
  pure = tone(3200, hertz / F64(output_rate))[200..].map(sample => F64(sample))

  // The grit is what's left once as much of the pure tone as fits is taken away.
  tone_power = pure.sum(sample => sample * sample)
  var gain = 0.0, grit_power = 0.0
  for i, sample in out { gain += sample * pure[i] / tone_power }
  for i, sample in out { grit_power += (sample - gain * pure[i]).powi(2) }
  expect 10.0 * (grit_power / tone_power).log10() < -95.0
}

// The sizes of a recording's parts. It has a loop unless that part is empty. Its fade is a share of
// the longest that would fit.
data Shape { attack: u8, looped: u8, tail: u8, faded: Percent = 0 }

fn Shape.fade(self) -> Int { Int(min(@attack, @looped)) * @faded / 100 }

fn Shape.samples(self) -> List<F32> { noise(Int(@attack) + @looped + @tail, 1) }

fn Shape.sustain(self) -> Loop? {
  if @looped == 0 {
    none
  } else {
    Loop { start: @attack, end: Int(@attack) + @looped, fade: @fade() }
  }
}

fn bits_of(samples: [F32]) -> List<u32> { samples.map(sample => sample.bits()) }

type Blocks = List<u8> where it.size <= 32

test "a note is the same in blocks as all at once" (shape: Shape, cents: Cents, blocks: Blocks) {
  var whole = start(shape.samples(), cents, shape.sustain())
  var pieces = copy whole, joined = List<F32>()
  for block in blocks { joined.append(pieces.next_block(block)) }
  expect bits_of(joined) == bits_of(whole.next_block(joined.size))
  expect pieces.is_finished() == whole.is_finished()
}

test "a long looped note is the same in blocks of any one size" {
  shape = Shape { attack: 20, looped: 77, tail: 0 }
  var whole = start(shape.samples(), each(-350, 1234), shape.sustain())
  var pieces = copy whole, joined = List<F32>()
  size = each(1, 7, 16, 17, 256)
  while joined.size < 3000 { joined.append(pieces.next_block(size)) }
  expect bits_of(joined) == bits_of(whole.next_block(joined.size))
}

test "every filter gives the same samples singly as in a block" {
  var whole = start(noise(700, 6), 100 * each(-1..=60) - 37, Loop { start: 9, end: 700 })
  var pieces = copy whole, joined = List<F32>()
  for _ in 0..23 { joined.append(pieces.next_block(1)) }
  expect bits_of(joined) == bits_of(whole.next_block(23))
}

// These are long enough to be rewound many times, which generated notes seldom are.
test "a loop sounds exactly as it would if it were written out" {
  length = each(1, 2, 31, 32, 33, 100, 1500)
  (cents, size) = each((-700, 5000), (1234, 2500), (5999, 200), (6000, 200))
  samples = noise(50 + length + 9, 2)
  written_out = samples[..50] + List.filled_by(8000, i => samples[50 + i % length])
  var looped = start(samples, cents, Loop { start: 50, end: 50 + length })
  var straight = start(written_out, cents)
  expect bits_of(looped.next_block(size)) == bits_of(straight.next_block(size))
  expect not looped.is_finished()
}

test "a note lasts as long as its recording does at that speed, and then is silent" {
  (size, cents, length) =
    each((100, 0, 100), (101, 1200, 51), (9, -2400, 36), (1, 6000, 1), (0, 0, 0))
  var voice = start(List.filled(size, F32(1)), cents), out = List.filled(200, F32.nan())
  expect voice.is_finished() == (size == 0)
  expect voice.render(edit out) == length
  expect voice.is_finished()
  expect out[..length].all(x => x > 0.0) and out[length..].all(x => x == 0.0)
  expect voice.render(edit out) == 0 and out.all(x => x == 0.0)
}

test "a voice isn't started at a pitch that's out of range" {
  expect Voice.new(Recording.new([1.0], rate), 61.0, rate) fails PitchOutOfRange { .. }
}

test "a bent note goes on from where it was, with no click" {
  var voice = start(tone(2000, 0.02), 0)
  _ = voice.next_block(300)
  var position = 300.0
  for semitones in [0.3, -7.0, 25.5, 0.0] {
    voice.set_pitch(semitones)
    for sample in voice.next_block(50) {
      expect F64(sample).is_near((tau * 0.02 * position).sin(), 0.00003)
      position += 2.0.pow(semitones / 12.0)
    }
  }
}

// The bend is far too small to hear, so any difference comes from the change of filter.
test "a bend across a key doesn't click for a tone up to 75% of the limit" {
  key = each(0..60)
  frequency = each(0.1, 0.3, 0.375) / speed_of(100 * key)
  var held = start(tone(4000, frequency), 100 * key)
  _ = held.next_block(settling)
  var bent = copy held
  bent.set_pitch(F64(key) + 1e-7)
  expected = held.next_block(16)
  for i, sample in bent.next_block(16) { expect sample.is_near(expected[i], 0.0001) }
}

test "the treble is as far down as README.md states, at the recording's pitch and a cent higher" {
  (hertz, on_key, above_key) = each((16_000, 0.0, 0.0), (19_000, 1.0, 2.3), (20_000, 7.7, 22.5))
  (semitones, loss) = each((0.0, on_key), (0.01, above_key))
  recording = Recording.new(tone(5000, F64(hertz) / 44_100.0), 44_100)
  var voice = Voice.new(recording, semitones, 44_100)
  out = voice.next_block(settling + 4410)[settling..]

  // A full-scale tone has a mean square of a half.
  power = 2.0 * out.sum(sample => F64(sample).powi(2)) / F64(out.size)
  expect (-10.0 * power.log10()).is_near(loss, 0.1)
}

test "a note that's bent up gets a lower cutoff at once" {
  var voice = start(tone(2000, 0.3), 0)
  expect voice.next_block(300).any(sample => sample > 0.9)
  voice.set_pitch(12.0)
  expect voice.next_block(300).all(sample => sample.abs() < 0.00003)
}

test "a bend that's refused changes nothing" {
  var voice = start(noise(100, 3), 350)
  var untouched = copy voice
  expect voice.set_pitch(each(-61.0, 61.0, F64.nan())) fails PitchOutOfRange { .. }
  expect voice.next_block(50) == untouched.next_block(50)
}

// README.md states this, as a share of full scale.
const rounding_tolerance = 0.000001

// A voice is bent to a pitch, and then renders a block.
data Step { cents: Cents, size: BlockSize }
type BlockSize = Int where 0 <= it <= 40
type Steps = List<Step> where it.size <= 6

fn Shape.plain_voice(self) -> PlainVoice {
  PlainVoice {
    samples: @samples(),
    loop_start: @attack,
    loop_end: Int(@attack) + @looped,
    fade: @fade(),
  }
}

fn expect_near(block: [F32], expected: [F64]) {
  for i, sample in block { expect F64(sample).is_near(expected[i], rounding_tolerance) }
}

fn expect_plain_output(shape: Shape, steps: [Step]) {
  expect_same_steps(start(shape.samples(), 0, shape.sustain()), shape.plain_voice(), steps)
}

fn expect_same_steps(take voice: Voice, take plain: PlainVoice, steps: [Step]) {
  for step in steps {
    semitones = F64(step.cents) / 100.0
    voice.set_pitch(semitones)
    expect_near(voice.next_block(step.size), plain.play(semitones, step.size))
  }
}

test "a voice agrees with the plain version" (shape: Shape, steps: Steps) {
  expect_plain_output(shape, steps)
}

test "every filter agrees with the plain version" {
  steps = [Step { cents: 5900, size: 40 }, Step { cents: 100 * each(0..=60) - 37, size: 40 }]
  expect_plain_output(Shape { attack: 200, looped: 251, tail: 9 }, steps)
}

test "a long block agrees with the plain version" {
  shape = Shape { attack: 250, looped: each(0, 3, 251), tail: 250 }
  cents = each(-3100, -537, 0, 411, 1290)
  var voice = start(shape.samples(), cents, shape.sustain()), plain = shape.plain_voice()
  expect_near(voice.next_block(301), plain.play(F64(cents) / 100.0, 301))
}

const ten_samples: List<F32> = [0.0, 0.8, 0.4, -0.8, 0.2, -0.4, 0.6, 0.4, 0.1, -0.1]
const faded_lap: List<F32> = [0.2, -0.1, 0.5, -0.5]

test "every lap of a held note is faded, even the first" {
  cents = each(-1200, 0, 6000)
  var looped = start(ten_samples, cents, Loop { start: 4, end: 8, fade: 3 })
  var straight = start(ten_samples[..4] + faded_lap.repeat(25_000), cents)
  expect_near(looped.next_block(3000), straight.next_block(3000).map(sample => F64(sample)))
}

// Noise mostly cancels itself out. Here every product of a sample has the same sign, so the sums
// are as large as they get.
test "the input with the largest sums agrees with the plain version" {
  cents = 100 * each(0..=60) - 37
  semitones = F64(cents) / 100.0
  var plain = PlainVoice { samples: [], loop_start: 0, loop_end: 0 }
  _ = plain.play(semitones, settling)  // This just moves it on, to make room for the input.
  plain.samples = plain.loudest_input(semitones)

  var voice = start(plain.samples, cents)
  last = voice.next_block(settling + 1)[settling..]
  expect last[0] > 1.3
  expect_near(last, plain.play(semitones, 1))
}

test "voices that share a recording on several cores don't disturb each other" {
  recording = Recording.new(noise(300, 4), rate, Loop { start: 100, end: 300 })
  voices = List.filled_by(16, i => Voice.new(recording, 1.7 * F64(i) - 9.0, rate))
  expect parallel.map(voices, first_block) == voices.map(first_block)
}

fn first_block(voice: Voice) -> List<F32> {
  var playing = copy voice
  playing.next_block(500)
}

test "the loudest recording that's allowed doesn't overflow" (cents: Cents) {
  var voice = start(noise(3000, 5).map(sample => F32(1e30).copysign(sample)), cents)
  expect voice.next_block(100).all(sample => sample.abs() < 4e30)
}

fn peak_of(samples: [F32]) -> F64 {
  samples.map(sample => F64(sample.abs())).max() else panic("there are samples")
}

test "a square wave overshoots as README.md states, and isn't clipped" {
  (semitones, peak) = each((0.0, 1.096), (-7.0, 1.257))
  square = List.filled_by(4000, i => if i % 100 < 50 { F32(1) } else { F32(-1) })
  var voice = Voice.new(Recording.new(square, 44_100), semitones, 44_100)
  expect peak_of(voice.next_block(2000)).is_near(peak, 0.001)
}

// At this speed, the last sample is halfway between two of the recording's, where the weights of
// the first filter above the recording's own add up to the most.
test "a crafted recording reaches the most that README.md states" {
  semitones = 12.0 * (33.0 / 32.0).log2()
  var plain = PlainVoice { samples: [], loop_start: 0, loop_end: 0 }
  plain.skip(semitones, settling)
  var voice = Voice.new(Recording.new(plain.loudest_input(semitones), rate), semitones, rate)
  expect 2.32 < peak_of(voice.next_block(settling + 1)) < 2.33
}

// All that's left of a note, which has to finish.
fn Voice.play_out(edit self, block_size: Size = 5000) -> List<F32> {
  var note = List<F32>()
  while not @is_finished() {
    var block = List.filled(block_size, F32.nan())
    count = @render(edit block)
    expect count > 0 and block[count..].all(sample => sample == 0.0)
    note.extend(block[..count])
  }

  note
}

fn whole_note(
  samples: [F32],
  cents: Cents,
  sustain: Loop? = none,
  offset: Int? = none,
) -> List<F32> {
  var voice = start(samples, cents, sustain, offset)
  voice.play_out()
}

// Holds a note for so many samples, releases it, and plays the rest in blocks.
fn released_note(take voice: Voice, after: Size, block_size: Size = 5000) -> List<F32> {
  held = voice.next_block(after)
  voice.release()
  held + voice.play_out(block_size)
}

// The two may differ by the rounding of a fade.
fn expect_same_note(note: [F32], expected: [F32]) {
  expect note.size == expected.size
  expect_near(note, expected.map(sample => F64(sample)))
}

fn long_noise() -> List<F32> { noise(10_000, 7) }

const long_loop = Loop { start: 2000, end: 6000 }

test "a note that's released early enough is the same as with no loop" {
  (fade, cents, after, length) =
    each((0, 0, 0, 10_000), (0, 0, 4975, 10_000), (500, 0, 4475, 10_000), (0, -1200, 9951, 20_000))
  note = released_note(start(long_noise(), cents, Loop { ..long_loop, fade }), after)
  expect note.size == length
  expect bits_of(note) == bits_of(whole_note(long_noise(), cents))
}

test "a note that's released a sample later goes round once more" {
  (cents, after, length) = each((0, 4976, 14_000), (-1200, 9952, 28_000))
  samples = long_noise()
  note = released_note(start(samples, cents, long_loop), after)
  expect note.size == length
  expect bits_of(note) == bits_of(whole_note(samples[..6000] + samples[2000..], cents))
}

test "every lap of a released note is faded but its last" {
  (after, laps, length) = each((4476, 1, 14_000), (5750, 1, 14_000), (100_000, 24, 106_000))
  samples = long_noise()
  lap = samples[2000..5500] + List.filled_by(500, k => {
    w = F32(k + 1) / 501.0
    (1.0 - w) * samples[5500 + k] + w * samples[1500 + k]
  })

  note = released_note(start(samples, 0, Loop { ..long_loop, fade: 500 }), after)
  expect note.size == length
  expect_same_note(note, whole_note(samples[..2000] + lap.repeat(laps) + samples[2000..], 0))
}

test "a short loop goes round many times after a release" {
  (cents, length) = each((0, 1030), (-1200, 2060), (6000, 33))
  note = released_note(start(ten_samples, cents, Loop { start: 4, end: 8, fade: 3 }), 0)
  expect note.size == length
  expect_same_note(
    note,
    whole_note(ten_samples[..4] + faded_lap.repeat(255) + ten_samples[4..], cents),
  )
}

test "releasing a note again changes nothing, even once it has finished" {
  var voice = start(long_noise(), 0, long_loop)
  var note = voice.next_block(4976)
  voice.release()
  note.append(voice.next_block(9500 - 4976))
  voice.release()
  note.append(voice.play_out())
  expect bits_of(note) == bits_of(released_note(start(long_noise(), 0, long_loop), 4976))

  voice.release()
  expect voice.is_finished() and voice.next_block(10).all(sample => sample == 0.0)
}

test "a release leaves another voice on the recording as it was" {
  recording = Recording.new(long_noise(), rate, long_loop)
  var held = Voice.new(recording, 0.0, rate)
  _ = released_note(Voice.new(recording, 0.0, rate), 4976)

  var alone = start(long_noise(), 0, long_loop)
  expect bits_of(held.next_block(100_000)) == bits_of(alone.next_block(100_000))
  expect not held.is_finished()
}

test "voices on several cores can be released at different times" {
  recording = Recording.new(noise(400, 4), rate, Loop { start: 100, end: 300, fade: 50 })
  times = List.filled_by(16, i => 150 * i)
  expect parallel.map(times, after => released_note(Voice.new(recording, 3.3, rate), after, 64))
    == times.map(after => released_note(Voice.new(recording, 3.3, rate), after, 64))
}

test "a bend doesn't change which lap is last" {
  var voice = start(long_noise(), -1200, long_loop)
  _ = voice.next_block(9952)
  voice.release()
  voice.set_pitch(12.0)
  expect 9952 + voice.play_out().size == 14_464
}

test "a note with nothing after its loop finishes with its last lap" {
  samples = long_noise()[..6000].list()
  note = released_note(start(samples, 0, long_loop), 7000)
  expect note.size == 10_000
  expect bits_of(note) == bits_of(whole_note(samples + samples[2000..], 0))
}

test "releasing a note with no loop changes nothing" {
  samples = long_noise()[..6000].list()
  note = released_note(start(samples, 0), 100)
  expect note.size == 6000
  expect bits_of(note) == bits_of(whole_note(samples, 0))
}

// The most that two neighboring samples differ, in a tone whose loop's ends don't meet.
fn largest_step(fade: Int) -> F32 {
  voice = start(tone(10_000, 440.0 / F64(rate)), 0, Loop { ..long_loop, fade })
  note = released_note(voice, 12_000)
  expect note.size == 18_000
  var largest = F32(0)
  for i in 101..note.size - 100 { largest = max(largest, (note[i] - note[i - 1]).abs()) }
  largest
}

test "a fade takes the tick out of a loop, and doesn't move it to the ending" {
  expect largest_step(0) > 0.8
  expect largest_step(500) <= 0.06
}

test "a fade leaves a hole in a tone if its two parts are half a cycle out of phase" {
  (end, level) = each((6050, 0.059), (6000, 1.0))
  var voice = start(tone(10_000, 0.01), 0, Loop { start: 2000, end, fade: 1000 })
  expect peak_of(voice.next_block(5600)[5500..]).is_near(level, 0.001)
}

test "a loop of a whole number of cycles keeps a note as it was, with any fade" {
  (period, fade) = (each(37, 100), each(1, 50, 700))
  samples = noise(period, 11).repeat(100)
  var looped = start(samples, 0, Loop { start: 711, end: 711 + 20 * period, fade })
  var straight = start(samples, 0)
  size = 90 * period
  expect_near(looped.next_block(size), straight.next_block(size).map(sample => F64(sample)))
}

// Plays the steps, and leaves out any silence after the note's end.
fn Voice.play_steps(edit self, steps: [Step]) -> List<F32> {
  var note = List<F32>()
  for step in steps {
    var block = List.filled(step.size, F32.nan())
    @set_pitch(F64(step.cents) / 100.0)
    count = @render(edit block)
    note.extend(block[..count])
  }

  note
}

// Plays a note to its end, with a release between two lists of steps.
fn expect_written_out(
  samples: [F32],
  part: Loop,
  before: [Step],
  after: [Step],
  offset: Int? = none,
  block_size: Size = 37,
) {
  var looped = start(samples, 0, part, offset)
  var note = looped.play_steps(before)
  looped.release()
  note.append(looped.play_steps(after))
  note.append(looped.play_out(block_size))

  var plain = PlainVoice { samples, loop_start: part.start, loop_end: part.end, fade: part.fade }
  if offset is some(at) { plain.start_at(at) }
  for step in before { plain.skip(F64(step.cents) / 100.0, step.size) }
  var straight = start(plain.written_out(), 0, none, offset)
  var expected = straight.play_steps(before + after)
  expected.append(straight.play_out())
  expect_same_note(note, expected)
  if part.fade == 0 { expect bits_of(note) == bits_of(expected) }
}

test "a released note is its laps written out" (shape: Shape, before: Steps, after: Steps) {
  if shape.sustain() is some(part) { expect_written_out(shape.samples(), part, before, after) }
}

// The widest filter reads right up to the place where a release can first make a difference.
test "a note is its laps written out wherever it's released, even with the widest filter" {
  (attack, looped, fade) = each((0, 1, 0), (3, 7, 2), (40, 33, 33), (5, 1100, 0), (1500, 1400, 300))
  samples = noise(attack + looped + each(0, 1, 2500), 8)
  part = Loop { start: attack, end: attack + looped, fade }

  // These are the start, the first rewind, and places where the last lap becomes the next one.
  turn = (attack + looped - fade - 1024).floor_mod(looped)
  for near in [1, attack + 1024 + looped, turn + looped, turn + 3 * looped] {
    for place in near - 1..=near + 1 {
      before = [Step { cents: 0, size: place % 32 }].list()
        + List.filled(place / 32, Step { cents: 6000, size: 1 })
      expect_written_out(samples, part, before, [Step { cents: 5999, size: 3 }])
    }
  }
}

test "a released note is the same in blocks of any one size" {
  (samples, part) = (noise(2500, 9), Loop { start: 300, end: 700, fade: 120 })
  (cents, size) = (each(-350, 1234), each(1, 7, 16, 17, 256))
  var voice = start(samples, cents, part), note = List<F32>()
  while note.size < 2000 { note.append(voice.next_block(min(size, 2000 - note.size))) }
  note.append(released_note(voice, 0, size))
  expect bits_of(note) == bits_of(released_note(start(samples, cents, part), 2000))
}

test "a note with an offset is the last part of the note with none" {
  (cents, length) = each((0, 7500), (1200, 3750), (-1200, 15_000))
  note = whole_note(long_noise(), cents, offset: 2500)
  expect note.size == length
  expect bits_of(note) == bits_of(whole_note(long_noise(), cents).last_items(length))
}

test "an offset counts the recording's own samples, whatever the pitch and the rates" {
  (recording_rate, semitones, offset, length) =
    each((rate, 12.0, 2501, 3750), (rate, 60.0, 2501, 235), (96_000, 0.0, 2500, 3750))
  var voice = Voice.new_at(Recording.new(long_noise(), recording_rate), semitones, rate, offset)
  expect voice.play_out().size == length
}

test "a note's filter reads what comes before its offset" {
  var voice = start(List.filled(10_000, F32(0.5)), each(-6000, 0, 730, 6000), offset: 5000)
  expect voice.next_block(1)[0].is_near(0.5, 0.0001)
}

// A filter passes a ramp as it is, so the first sample says where the note is.
test "a note starts at exactly its offset, with every filter" {
  ramp = List.filled_by(2100, i => F32(i - 1051))
  var voice = start(ramp, 100 * each(-1..=60) - 37, offset: 1051)
  expect voice.next_block(1)[0].is_near(0.0, 0.01)
}

const faded_loop = Loop { ..long_loop, fade: 500 }

test "an offset can be anywhere up to the recording's size" {
  sustain: Loop? = each(none, faded_loop)
  expect whole_note(long_noise(), 0, sustain, offset: 9999).size == 1
  expect start(long_noise(), 0, sustain, offset: 10_000).is_finished()
  expect start([], 0, offset: 0).is_finished()
}

test "an offset outside the recording is refused, and is blamed" {
  sustain: Loop? = each(none, faded_loop)
  offset = each(10_001, -1, Int.min_value(), Int.max_value())
  refusal = OffsetOutOfRange { offset, recording_size: 10_000 }
  _ = start(long_noise(), 0, sustain, offset) catch OffsetOutOfRange(found) {
    expect found == refusal
    expect "{found}" == "an offset of {offset} isn't from 0 to the recording's size, which is 10000"
    return
  }

  panic("the offset was accepted")
}

test "a note with a good offset and a bad pitch is refused for its pitch" {
  recording = Recording.new(long_noise(), rate)
  expect Voice.new_at(recording, 61.0, rate, 100) fails PitchOutOfRange { .. }
  expect Voice.new_at(recording, 61.0, rate, -1) fails OffsetOutOfRange { .. }
}

test "an offset of 0 gives the note with no offset" (shape: Shape, cents: Cents) {
  var voice = start(shape.samples(), cents, shape.sustain(), offset: 0)
  var usual = start(shape.samples(), cents, shape.sustain())
  expect bits_of(voice.next_block(300)) == bits_of(usual.next_block(300))
}

test "a note that starts in its loop is released as one that has played up to there" {
  (offset, after, length) = each((3000, 1475, 7000), (3000, 1476, 11_000), (5750, 0, 8250))
  note = released_note(start(long_noise(), 0, faded_loop, offset), after)
  expect note.size == length
  from_start = released_note(start(long_noise(), 0, faded_loop), offset + after)
  expect bits_of(note) == bits_of(from_start.last_items(length))
}

test "a note that starts on its loop's last sample is held" {
  var voice = start(long_noise(), 0, faded_loop, offset: 5999)
  var from_start = start(long_noise(), 0, faded_loop)
  expect bits_of(voice.next_block(10_000)) == bits_of(from_start.next_block(15_999)[5999..])
  expect not voice.is_finished()
}

// The filter has to find the loop once and with no fade, however short it is and however early.
test "a note that starts past its loop is the same as with no loop, released or not" {
  (attack, looped, fade) =
    each((0, 1, 0), (3, 7, 2), (1000, 30, 6), (5, 1100, 0), (1500, 1400, 300))
  part = Loop { start: attack, end: attack + looped, fade }
  samples = noise(part.end + 1200, 8)
  (offset, cents) = (part.end + each(0, 1, 1023, 1024, 1199), each(-50, 5999))
  var voice = start(samples, cents, part, offset), released = copy voice
  released.release()
  expected = bits_of(whole_note(samples, cents, offset: offset))
  expect bits_of(voice.play_out(37)) == expected
  expect bits_of(released.play_out()) == expected
}

test "a note that starts at the end of a loop with nothing after it is finished" {
  expect start(long_noise()[..6000], 0, faded_loop, offset: 6000).is_finished()
}

test "voices on several cores can start at different offsets in one recording" {
  (samples, part) = (noise(400, 4), Loop { start: 100, end: 300, fade: 50 })
  recording = Recording.new(samples, rate, part)
  offsets = List.filled_by(16, i => 25 * i)
  expect parallel.map(offsets, offset => first_block(Voice.new_at(recording, 3.5, rate, offset)))
    == offsets.map(offset => first_block(start(samples, 350, part, offset)))
}

test "a note with an offset agrees with the plain version" (
  shape: Shape,
  at: Percent,
  steps: Steps,
) {
  offset = shape.samples().size * at / 100
  var plain = shape.plain_voice()
  plain.start_at(offset)
  expect_same_steps(start(shape.samples(), 0, shape.sustain(), offset), plain, steps)
}

test "a released note is its laps written out, from every offset" {
  (samples, part) = (noise(30, 10), Loop { start: 8, end: 20, fade: 5 })
  (before, after) = ([Step { cents: 730, size: 9 }], [Step { cents: 5999, size: 3 }])
  expect_written_out(samples, part, before, after, offset: each(0..=30), block_size: 5000)
}
