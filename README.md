# resampler

A Stet package that lets a sampler play one recorded note across the keyboard. A voice plays the recording at any pitch within five octaves of it, on a key or between two, through a polyphase windowed-sinc filter whose cutoff drops as the pitch rises, so high notes don't turn gritty.

## Using it
Add it to your project with `stet add PATH audio/resampler`, where PATH is this folder.

```stet
import audio/resampler { Loop, Recording, Voice }
import math { tau }

fn main() {
  // A second of 440 Hz, whose second half repeats. Leave the Loop out to play it just once.
  samples = List.filled_by(44_100, i => F32((tau * 440.0 * F64(i) / 44_100.0).sin()))
  recording = Recording.new(samples, 44_100, Loop { start: 22_050, end: 44_100 })

  // Seven semitones up, for an output at 48 kHz.
  var voice = Voice.new(recording, 7.0, 48_000)
  var block = [F32(0); 256]
  _ = voice.render(edit block)

  // Bend it up a quarter of a semitone, and go on.
  voice.set_pitch(7.25)
  count = voice.render(edit block)
  Console.print("{count} samples, starting at {block[0].to_fixed(3)}")
}
```

| Call | What it does |
|-|-|
| `Recording.new(samples, sample_rate, sustain)` | Copies one channel of samples. `sustain` is an optional `Loop`. It fails with `BadRecording` if a sample isn't a number from -1e30 to 1e30, or the loop is empty or outside the samples. |
| `Voice.new(recording, semitones, output_rate)` | Starts a note. Voices share their recording's samples. It fails with `PitchOutOfRange` if the recording would play more than 32 times faster or slower, counting any difference in sample rates. |
| `voice.render(edit out)` | Overwrites `out` with the next samples, and returns how many there were. After the note ends, the rest is silence. |
| `voice.set_pitch(semitones)` | Bends the note from its next sample on. It fails as `Voice.new` does. |
| `voice.is_finished()` | Says whether the note has ended. One with a loop never does, so fade it out and drop it. |

Envelopes, panning and mixing are yours to add, as demo/main.stet does. For a stereo recording, play a voice for each channel. If voices live in an audio callback, keep a copy of the Recording outside it, since dropping the last one frees its samples.

## The demo
It synthesizes one plucked note, and plays a minute of Bach's Prelude in C on sixteen voices, in a tuning that puts most notes between keys.

    stet build demo/main.stet -o tmp/demo
    tmp/demo tmp/prelude.wav

## How clean it is
checks/quality.stet measures these with test tones, at 241 pitches over the whole range, and fails if a stated figure isn't met. The last column is from a finer sweep of every filter's phases, which finds up to 0.5 dB more than those tones do. The limit is half the output's sample rate.

| For | Stated | Worst measured |
|-|-|-|
| A tone that's pushed to 1.25 times the limit or more | Suppressed by 105 dB | 107.1 dB |
| A tone that's pushed to the limit or anywhere past it | Suppressed by 93 dB | 94.1 dB |
| The level of a tone up to 75% of the limit (18 kHz at 48 kHz) | Within 0.001 dB | 0.0004 dB |
| The grit that's added to that tone | 95 dB below it | 95.6 dB |

The last two rows are for tones that are also within 75% of the recording's own limit. Between 75% and the limit, the filter rolls off. Each key's filter does that differently, so a bend across a key can click if the note has much sound up there.

There's a filter for each semitone of speed, with a Kaiser window. At the recording's speed or below it has 64 taps and 160 phases, and each octave up doubles the taps and halves the phases. A sample blends the two nearest phases. The tables are worked out when your program is built. They add 1.4 MB to it, and the code adds nearly 1 MB.

## How fast it is
A voice works on four samples at a time, each with two vectors of partial sums, or four if it's more than three octaves up. These are nanoseconds for one sample of one voice, on one core of an Intel Xeon (Emerald Rapids), as the best of three runs of bench/main.stet.

| Semitones up | 0 or lower | 12 | 24 | 36 | 60 |
|-|-|-|-|-|-|
| AVX-512 | 4.3 | 7.4 | 14 | 25 | 119 |
| AVX2 | 6.1 | 13 | 22 | 44 | 162 |

There, the demo plays its 62 seconds in 0.7 s. bench/piece.stet plays three minutes on 64 voices in about 5 s, with a peak of 33 MB, most of which is its 24 recordings.

Render blocks of 16 samples or more if you can. A sample that's rendered by itself costs two to four times as much, as bench/odd.stet shows.

## What's proved
These hold for every recording, pitch and block size.

- **Samples.** Each sample that `render` writes is, bit for bit, what model.stet works out a number at a time. That's the sound around the note's position, times the filter's rows for the two nearest phases, blended by how far the position is between them. The sound is the samples that you gave, with silence before them, and then their loop forever or else silence. Any below 1e-20 in size count as 0. The model adds in the vector code's order, and takes its weights from the same tables, so this proves nothing about rounding or the weights.
- **Blocks.** A note is the same, bit for bit, in blocks of any sizes as all at once (proved.stet).
- **Place.** A note starts at its first sample, and moves on by exactly its speed for each sample that `render` counts. A looped one also goes back by whole laps, which changes no sample. A bend leaves the note's place alone.
- **The end.** A note with no loop is finished exactly when it reaches its recording's end, and `render` counts no sample from there on. It leaves a block short only then, and fills the rest with silence. A note with a loop never finishes.
- **Pitch.** `Voice.new` and `set_pitch` set the speed to `exp2(semitones / 12)` times the recording's rate over the output's, worked out in floats and rounded to 2^-32 of a sample. They refuse a pitch exactly when that isn't a number from 1/32 to 32, and a bend that's refused changes nothing. The proof knows nothing of what `exp2` returns.
- **Filter.** A voice has the filter that's marked for its speed's key, or between keys for the next one up. At or below the recording's speed, it has the filter for that speed. How well each one filters is only measured.
- **Recordings.** One is refused exactly when it has a bad sample or a bad loop. Otherwise it has the sample rate that you gave.
- **Audio callbacks.** `Voice.new`, `render` and `set_pitch` never panic, hang or allocate, and the last two never free memory. The part about memory is checked in this package's native build. To have it checked in yours, put `claim never allocates` on your callback.

None of these relies on a check of the answer at run time.

## What's only tested
- Output is within 0.000001 of full scale of a plain version's (plain.tests), which works out each weight for itself and adds in order, in double precision. That's tried with every filter, on noise and on input that makes the sums as large as they get. It isn't a guarantee: input that's crafted to make every addition round the same way reaches 0.00000096, near five octaves up. For a recording that's louder than full scale, the difference grows in proportion.
- The figures under "How clean it is". Every row of every filter is also held to the two for suppression, at the frequencies where it leaks most. Every filter is held to the other two at each phase and between phases, so they don't depend on the pitches that were tried.
- A bend across a key changes a tone up to 75% of the limit by less than 0.0001 of its level.
- No row can raise its input by more than 2.5 times, so the loudest recording doesn't overflow.
- A pitch's speed is right to 0.0001 cents, at several pairs of sample rates, and a pitch that's infinite or isn't a number is refused.
- Voices on several cores can share a recording.
- The optimized build gives the same note in blocks as all at once. The proofs are about the source, so test/built.sh builds and runs the programs in checks/, and test/avx2.sh does so without AVX-512.
