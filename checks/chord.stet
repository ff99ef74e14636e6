// Plays sixteen voices for two seconds, or for as many as it's given. It prints a hash of their
// bits, logs how long they took, and exits with 1 if that's too slow to be heard live.
// test/wasm.sh runs it natively and as Wasm.

import resampler { Loop, Recording, Voice }
import ../support/signals { noise }

const rate = 48_000
const block_size = 128

fn main() -> u8 {
  seconds = Env.args().first()?.to_int() else 2
  samples = noise(rate, 1)
  recording = Recording.new(samples, rate, Loop { start: 0, end: samples.size })
  var voices = List.filled_by(16, i => Voice.new(recording, F64(i - 3), rate))

  var block = [F32(0); block_size], hash: u64 = 0
  start = Clock.monotonic()
  for _ in 0..seconds * rate / block_size {
    for edit voice in voices {
      _ = voice.render(edit block)
      for sample in block { hash = hash *% 31 +% u64(sample.bits()) }
    }
  }

  elapsed = (Clock.monotonic() - start).float_seconds()
  Console.print("{hash}")
  Log.line("{seconds} s of sixteen voices took {elapsed.to_fixed(3)} s")
  if elapsed < F64(seconds) { 0 } else { 1 }
}
