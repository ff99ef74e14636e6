// Signals for the other tests to play.

import random

// White noise at full scale.
pub fn noise(size: Size, seed: u64) -> List<F32> {
  var rng = random.new(seed)
  List.filled_by(size, _ => F32(2.0 * rng.float() - 1.0))
}
