// Plays a minute of music on sixteen voices, all from one synthesized note, and saves it as a WAV
// file. Each voice takes one note of the bar, and lets it ring until its turn in the next.

import io
import math { pi }
import resampler { Recording, Voice }
import ./note
import ./score { notes_in_bar }
import ./wav { Frame }

const output_rate = 48_000

// The music is rendered in small blocks, as it would be in an audio callback.
const block_size = 256
const blocks_per_note = 35
const ring_size = notes_in_bar * blocks_per_note * block_size

// The package only changes pitch. A note's envelope and its place in the mix are up to its user.
type Ringing { voice: Voice, gain: Frame, age: Size = 0 }

fn strike(recording: Recording, pitch: F64) -> Ringing {
  // Low notes are on the left and high ones on the right, as on a piano, and a little quieter.
  height = (pitch - 24.0) / 88.0
  level = 0.42 - 0.2 * height
  angle = height * pi / 2.0
  Ringing {
    voice: Voice.new(recording, pitch - F64(note.key), output_rate),
    gain: Frame { left: F32(level * angle.cos()), right: F32(level * angle.sin()) },
  }
}

fn Ringing.mix_into(edit self, edit frames: [Frame; block_size]) {
  var block = [F32(0); block_size]
  _ = @voice.render(edit block)

  from = envelope(@age)
  @age += block_size
  slope = (envelope(@age) - from) / F32(block_size)
  for i in 0..block_size {
    sample = block[i] * (from + slope * F32(i32(i)))
    frames[i].left += sample * @gain.left
    frames[i].right += sample * @gain.right
  }
}

// It reaches silence just as the voice is needed again, so there's no click.
fn envelope(age: Size) -> F32 { (1.0 - F32(age) / F32(ring_size)).powi(4) }

fn perform(recording: Recording, pitches: [F64]) -> List<Frame> {
  var ringing = List<Ringing>(), out = List<Frame>()
  for beat in 0..pitches.size + notes_in_bar - 1 {
    ringing.retain(each => each.age < ring_size)
    if pitches.get(beat) is some(pitch) { ringing.push(strike(recording, pitch)) }
    for _ in 0..blocks_per_note {
      var frames = [Frame {}; block_size]
      for edit each in ringing { each.mix_into(edit frames) }
      out.extend(frames)
    }
  }

  out
}

fn main() -> u8 {
  [file] = Env.args() else return io.report(2, "usage: demo FILE.wav")
  recording = note.record()
  start = Clock.monotonic()
  frames = perform(recording, score.pitches())
  elapsed = Clock.monotonic() - start
  io.save("{file}", wav.encode(frames, output_rate))
  Console.print(
    "Played {frames.size / output_rate} s on {notes_in_bar} voices in {elapsed.ms()} ms."
  )
  0
}
