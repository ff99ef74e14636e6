// A plain version of a voice, for the tests to compare with. It shares no code with the package,
// keeps no table and no tape, and adds its products in order as F64s.

import math { pi }

const unit = 4_294_967_296.0  // A position is a whole number of 2^-32 samples.

// It repeats `loop_start..loop_end` if that isn't empty.
pub data PlainVoice {
  samples: List<F32>,
  loop_start: Int,
  loop_end: Int,
  fade: Int = 0,
  position: Int = 0,
}

// Past the loop, a note has only the rest of the recording to play.
pub fn PlainVoice.start_at(edit self, offset: Size) {
  @position = offset << 32
  if offset >= @loop_end { @loop_end = @loop_start }
}

// The next samples, at so many semitones above the recording.
pub fn PlainVoice.play(edit self, semitones: F64, size: Size) -> List<F64> {
  var out = List<F64>()
  for _ in 0..size {
    is_over = @loop_start == @loop_end and F64(@position) / unit >= F64(@samples.size)
    out.push(if is_over { 0.0 } else { @filtered(key_for(semitones)) })
    @skip(semitones, 1)
  }

  out
}

pub fn PlainVoice.skip(edit self, semitones: F64, size: Size) {
  @position += size * (2.0.pow(semitones / 12.0) * unit).round().to_int_clamped()
}

// The laps that it would play if it were released now, written out as a recording with no loop.
pub fn PlainVoice.written_out(self) -> List<F32> {
  var sound = copy @samples[..@loop_start]
  before_fade = @loop_end - @loop_start - @fade
  while @loop_start < @loop_end
      and F64(sound.size + before_fade) <= F64(@position) / unit + 1024.0 {
    for index in @loop_start..@loop_end { sound.push(F32(@faded(index))) }
  }

  sound + @samples[@loop_start..]
}

// The recording at the voice's position, through the filter for a key.
fn PlainVoice.filtered(self, key: F64) -> F64 {
  @weights(key).sum(((index, share)) => @sample(index) * share)
}

// The recording at full scale that would make the next sample as high as it can be.
pub fn PlainVoice.loudest_input(self, semitones: F64) -> List<F32> {
  var samples = List<F32>()
  for (index, share) in @weights(key_for(semitones)) {
    samples.grow_to(index + 1, F32(1).copysign(F32(share)))
  }

  samples
}

fn key_for(semitones: F64) -> F64 { max(semitones.ceil(), 0.0) }

// The index and weight of each recorded sample that's near the voice's position.
fn PlainVoice.weights(self, key: F64) -> List<(Int, F64)> {
  speed = 2.0.pow(key / 12.0)
  taps = 32 * (2.0 * speed).ceil().to_int_clamped()
  phases = (160.0 / speed).ceil()
  cutoff = 0.5 / speed - (100.0 - 7.95) / 14.36 / F64(taps) / 2.0

  index = @position >> 32
  phase = F64(@position % (1 << 32)) / unit * phases
  blend = phase - phase.floor()
  var weights = List<(Int, F64)>()
  for offset in 1 - taps / 2..=taps / 2 {
    before = weight(F64(offset) - phase.floor() / phases, cutoff, taps)
    after = weight(F64(offset) - (phase.floor() + 1.0) / phases, cutoff, taps)
    weights.push((index + offset, (1.0 - blend) * before + blend * after))
  }

  weights
}

fn PlainVoice.sample(self, index: Int) -> F64 {
  if @loop_start < @loop_end and @loop_start <= index {
    return @faded(@loop_start + (index - @loop_start) % (@loop_end - @loop_start))
  }

  if 0 <= index < @samples.size { @samples[index] } else { 0.0 }
}

fn PlainVoice.faded(self, index: Int) -> F64 {
  k = index - (@loop_end - @fade)
  if k < 0 { return @samples[index] }
  w = F64(k + 1) / F64(@fade + 1)
  (1.0 - w) * F64(@samples[index]) + w * F64(@samples[@loop_start - @fade + k])
}

// A sinc under a Kaiser window.
fn weight(distance: F64, cutoff: F64, taps: Int) -> F64 {
  angle = 2.0 * pi * cutoff * distance
  sinc = if angle == 0.0 { 1.0 } else { angle.sin() / angle }
  beta = 0.1102 * (100.0 - 8.7)
  height = (1.0 - (2.0 * distance / F64(taps)).powi(2)).sqrt()
  2.0 * cutoff * sinc * bessel(beta * height) / bessel(beta)
}

fn bessel(x: F64) -> F64 {
  var sum = 0.0, root = 1.0, k = 0.0
  while root > 1e-7 {
    sum += root * root
    k += 1.0
    root *= x / 2.0 / k
  }

  sum
}
