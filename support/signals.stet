// Signals for the tests, the checks and the benchmarks to play, and a way to compare them.

import math { tau }
import random

// White noise at full scale.
pub fn noise(size: Size, seed: u64) -> List<F32> {
  var rng = random.new(seed)
  List.filled_by(size, _ => F32(2.0 * rng.float() - 1.0))
}

// A sine wave at full scale, whose frequency is in cycles per sample.
pub fn tone(size: Size, frequency: F64) -> List<F32> {
  List.filled_by(size, i => F32((tau * frequency * F64(i)).sin()))
}

// Comparing these tells 0 from -0, which comparing the samples wouldn't.
pub fn bits_of(samples: [F32]) -> List<u32> { samples.map(sample => sample.bits()) }
