# resampler

This Stet package lets a sampler play one recorded note across the keyboard. You give it the recording and a pitch, and it fills your blocks of audio with the note at that pitch. The pitch can be on a key or between two, and up to five octaves from the recording's.

Crude ways of speeding up a recording make high notes gritty. This one uses a polyphase windowed-sinc filter whose cutoff drops as the pitch rises, so they stay clean.

## Playing a first note
Run these commands from this folder. They make a project in a temporary folder, and add the package to it.

```sh
package=$PWD
cd "$(mktemp -d)"
stet new player tool empty
cd player
stet add "$package" audio/resampler
```

Replace the project's src/main.stet with this program. It makes a `Recording` once, and a `Voice` for each key that's pressed.

```stet
import audio/resampler { Loop, Recording, Voice }
import math { tau }

fn main() {
  // This is a second of 440 Hz, whose middle repeats while a key is held. The loop's ends don't
  // meet, so it has a fade of 500 samples. Leave the Loop out to play the recording just once.
  samples = List.filled_by(44_100, i => F32((tau * 440.0 * F64(i) / 44_100.0).sin()))
  recording = Recording.new(samples, 44_100, Loop { start: 10_000, end: 30_050, fade: 500 })

  // Press a key that's seven semitones up, for an output at 48 kHz.
  var voice = Voice.new(recording, 7.0, 48_000)
  var block = [F32(0); 256]
  _ = voice.render(edit block)

  // Bend the note up a quarter of a semitone, and go on.
  voice.set_pitch(7.25)
  count = voice.render(edit block)
  Console.print("{count} samples, starting at {block[0].to_fixed(3)}")

  // Let go of the key. The note leaves its loop, and plays to the recording's end.
  voice.release()
  var rest = 0
  while not voice.is_finished() { rest += voice.render(edit block) }
  Console.print("{rest} more after the release")

  // A legato note leaves out the attack, by starting 4,410 of the recording's samples in.
  var legato = Voice.new_at(recording, 9.0, 48_000, 4410)
  _ = legato.render(edit block)
}
```

Then run `stet run`, which prints this:

```text
256 samples, starting at -0.101
31069 more after the release
```

The package only fills blocks, so you won't hear anything yet. Envelopes, panning, mixing and sending the sound out are yours to add. The demo below makes a file that you can listen to.

**Leave headroom.** Output isn't clipped, and a sharp edge overshoots: a full-scale jump, as in a square wave, peaks at up to 1.26. No recording comes out at over 2.33 times its own peak, which is 7.4 dB, and it takes a crafted one to get there.

**Keep a copy of the Recording outside your audio callback,** if voices live in there. Dropping the last copy frees its samples.

## The calls
| Call | What it does |
|-|-|
| `Recording.new(samples, sample_rate, sustain)` | Copies one channel of samples. `sustain` is an optional `Loop`. It fails with `BadRecording` if a sample isn't a number from -1e30 to 1e30, the loop is empty or outside the samples, or its fade doesn't fit. |
| `Voice.new(recording, semitones, output_rate)` | Starts a note. Voices share their recording's samples. It fails with `PitchOutOfRange` if the recording would play more than 32 times faster or slower, counting any difference in sample rates. |
| `Voice.new_at(recording, semitones, output_rate, offset)` | Starts a note partway into the recording. It fails with `OffsetOutOfRange` if the offset is negative or greater than the recording's size, and otherwise as `Voice.new` does. |
| `voice.render(edit out)` | Overwrites `out` with the next samples, and returns how many there were. After the note ends, the rest is silence. |
| `voice.set_pitch(semitones)` | Bends the note from its next sample on. It fails as `Voice.new` does. |
| `voice.release()` | Lets go of a note, so that it leaves its loop and plays to the recording's end. It can't fail, and does nothing if the note has no loop, started past it or has been released already. |
| `voice.is_finished()` | Says whether the note has ended. One that's held on a loop has to be released first. |

A sample rate has to be above 0, and passing any other is a bug in your program. Check one that you read from a file with `SampleRate.of`. For a stereo recording, play a voice for each channel.

The rest of this page uses these words.

- A note's **place** is the point in the recording that its next sample is taken from. It can lie between two of the recording's samples.
- A note's **speed** is how far its place moves for each sample of output.
- A **lap** is one pass through the loop, from its `start` up to the sample before its `end`.
- The **attack** is what comes before the loop, and the **ending** is what comes after it.
- The **limit** is the highest frequency that the output can hold, which is half its sample rate.

## Holding a note and letting it go
A note goes round its loop for as long as it's held, and calling `release` lets it go on to the ending.

**The fade.** On each lap that goes back to the loop's start, the loop's last `fade` samples are blended linearly with as many from before its start. It's 0 if you leave it out. A fade that's negative, longer than the loop or longer than what comes before the loop is refused as a `bad_loop`.

**Choosing a loop.** If the two blended parts are out of phase, they cancel, and leave a hole in every lap: half a cycle out, a steady tone with a fade of ten cycles falls to 6% of its level. They're one loop's length apart, so make that length a whole number of the note's cycles, as you would by putting `start` and `end` at the same point of its waveform.

**The release.** A released note plays a last lap with no fade, and goes on into the samples after the loop. The last lap is the first whose fade would begin more than 1,024 of the recording's samples after the note's place. With no fade, count to the lap's end. You can still bend the note, which doesn't change the last lap.

**How long it takes to leave the loop.** A note that's in its loop is past the loop's end within 1,024 samples, plus the loop's length, plus the fade. One that's still in its attack takes that long, or until the end of its first lap if that's later. Those are the recording's samples, so the time doubles with each octave down. In the example, it's up to 21,574 samples, which is 0.49 s at the recording's pitch and 16 s five octaves below it. For a quicker release, use a shorter loop, or an envelope of your own.

## Starting partway in
An offset counts the recording's own samples, whatever the pitch and the sample rates. The note's first sample is centered on that one, and the filter reads what comes before it. There's no fade-in, so add an envelope if the jump from silence would click.

| Where the offset is | What the note does |
|-|-|
| In a recording with no loop | It plays the rest, and finishes. |
| Before the loop's end | It's held on the loop until you release it. If the offset is in the fade, it starts on the blend. |
| At or past the loop's end | It plays the rest as if there were no loop, and finishes even if you don't release it. |
| At the recording's size | It's finished from the start. |

## The demo
demo/main.stet synthesizes one plucked note, and plays a minute of Bach's Prelude in C on sixteen voices, in a tuning that puts most notes between keys. It shows how to add envelopes, panning and mixing. These commands, run from this folder, save the music as a WAV file.

    stet build demo/main.stet -o tmp/demo
    tmp/demo tmp/prelude.wav

## What's proved
The compiler proves these for every recording, pitch and block size. They don't cover the filters' weights, the size of rounding errors, or what `exp2` returns, so how clean a note is and whether it's in tune are only tested.

- **Sound.** A note plays the samples that you gave, with silence before and after them. While it's held, it goes round its loop, with the fade. If it started at or past the loop's end, it plays them with no loop or fade. A sample below 1e-20 in size counts as 0.
- **Samples.** Each sample that `render` writes is that sound around the note's place, put through the note's filter. It's bit for bit what model.stet works out a number at a time, with the same weights and the same order of additions.
- **Blocks.** A note is the same, bit for bit, in blocks of any sizes as all at once, before a release and after it (proved.stet).
- **Release.** `release` picks the last lap as described above, and leaves the note's place and pitch alone. It does nothing if the note has no loop, started past it or has been released.
- **Released notes.** Write a released note's laps and ending out as a recording with no loop, working out each fade in double precision and rounding it to an F32. With the same offset and bends, that recording gives the same note, bit for bit, and the two finish together (proved.stet).
- **Place.** A note starts at exactly its offset, or at the recording's first sample if it has none. It moves on by exactly its speed for each sample that it plays, and a bend leaves its place alone.
- **Offsets.** One is refused exactly when it's negative or greater than the recording's size. Unless a note starts at or past its loop's end, it goes on just like one with no offset that has played exactly that far (proved.stet).
- **The end.** A note never finishes while it's held on its loop. Any other note finishes exactly when it reaches the recording's end. Only then does `render` leave a block short, and it fills the rest with silence.
- **After a release.** The note always finishes, however you bend it. What's left to play is at most the recording's length plus 1,024, counted in the recording's samples, so it takes longer at a lower pitch.
- **Pitch.** `Voice.new`, `Voice.new_at` and `set_pitch` set the speed to `exp2(semitones / 12)` times the recording's rate over the output's, worked out in floats and rounded to 2^-32 of a sample. They refuse a pitch exactly when that isn't a number from 1/32 to 32, and a bend that's refused changes nothing.
- **Filter.** A note has the filter for its speed's key, or between keys, for the next one up. All speeds at or below the recording's own share one filter.
- **Recordings.** One is refused exactly when it has a bad sample, a bad loop or a fade that doesn't fit. Otherwise it has the sample rate that you gave.
- **Audio callbacks.** `Voice.new`, `Voice.new_at`, `render`, `set_pitch` and `release` never panic, hang or allocate. The last three never free memory. Dropping a voice, or a start that's refused, frees the recording if that was its last copy.
- **Panics.** No other call panics either, unless `Recording.new` or the text of a refusal runs out of memory.

None of these relies on a check of the answer at run time.

The part about memory is checked in this package's native build. To have your own callback checked, put `claim never allocates` and `claim never panics` on it, and `claim never frees` if it doesn't start or drop voices.

## What's only tested
These have been tried on many inputs, but aren't proved.

- A program that says `must not panic` can use every call, and its release is accepted. A sample rate that it reads from a file has to go through `SampleRate.of` first. test/no_panic.sh releases one from a project of its own, and fails if the package has a call that it leaves out.
- Output is within 0.000001 of full scale of a plain version's (plain.tests), which works out each weight for itself and adds in order, in double precision. That's tried with every filter, on noise and on input that makes the sums as large as they get. It isn't a guarantee: input that's crafted to make every addition round the same way reaches 0.00000096, near five octaves up. For a recording that's louder than full scale, the difference grows in proportion.
- The figures under "How clean it is" are met. Every row of every filter is also held to the two for suppression, at the frequencies where it leaks most. Every filter is held to the other two at each phase and between phases, so they don't depend on the pitches that were tried.
- A bend across a key changes a tone up to 75% of the limit by less than 0.0001 of its level.
- The treble rolls off as "How clean it is" says. The largest figures are found by trying every key.
- Every row of every filter is held to the figures for headroom, so the loudest recording doesn't overflow.
- A pitch's speed is right to 0.0001 cents, at several pairs of sample rates, and a pitch that's infinite or isn't a number is refused.
- A fade takes the tick out of a sine wave's loop, and keeps or loses its level as described above. A refusal says so when the fade or the offset is at fault.
- Voices on several cores can share a recording, start at different offsets, and be released at different times.
- The optimized build gives the same note in blocks as all at once, the same released note as its laps written out, and the same note from an offset past the loop as from a trimmed copy. The proofs are about the source, so test/built.sh builds and runs the programs in checks/, and test/avx2.sh does so without AVX-512.
- Built with the option under "As Wasm or JavaScript", sixteen voices keep up, and give the native build's bits (test/wasm.sh).
- The first note's commands and program run as they're shown, and print what's shown (test/readme.sh).

## How clean it is
checks/quality.stet measures these with test tones, at 241 pitches over the whole range, and fails if a stated figure isn't met. The last column is from a finer sweep of every filter's phases, which finds up to 0.5 dB more than those tones do.

| For | Stated | Worst measured |
|-|-|-|
| A tone that's pushed to 1.25 times the limit or more | Suppressed by 105 dB | 107.1 dB |
| A tone that's pushed to the limit or anywhere past it | Suppressed by 93 dB | 94.1 dB |
| The level of a tone up to 75% of the limit (18 kHz at 48 kHz) | Within 0.001 dB | 0.0004 dB |
| The grit that's added to that tone | 95 dB below it | 95.6 dB |

The last two rows are for tones that are also within 75% of the recording's own limit.

Between 75% and the limit, the filter rolls off, and each key's does that differently. With both rates at 44.1 kHz, this is how many decibels a tone loses, by the frequency that it's heard at.

| | 16 kHz | 19 kHz | 20 kHz |
|-|-|-|-|
| At the recording's own pitch | 0.0 | 1.0 | 7.7 |
| One cent higher | 0.0 | 2.3 | 22.5 |
| The most at any higher pitch | 0.0 | 9.3 | 33.2 |
| The largest step when a bend crosses a key | 0.0 | 8.7 | 26.8 |

That step comes at once, so a bend can click if the note has much sound up there: at worst, a tone near 20 kHz jumps by 80% of its full level. Below the recording's pitch there are no steps, and the roll-off moves down with the note.

There's a filter for each semitone of speed, with a Kaiser window. At the recording's speed or below it has 64 taps and 160 phases, and each octave up doubles the taps and halves the phases. A sample blends the two nearest phases. The tables are worked out when your program is built. They add 1.4 MB to it, and the code adds nearly 1 MB.

## How fast it is
A voice works on four samples at a time, each with two vectors of partial sums, or four if it's more than three octaves up. These are nanoseconds for one sample of one voice, on one core of an Intel Xeon (Emerald Rapids), as the best of three runs of bench/main.stet.

| Semitones up | 0 or lower | 12 | 24 | 36 | 60 |
|-|-|-|-|-|-|
| AVX-512 | 4.3 | 7.4 | 14 | 25 | 119 |
| AVX2 | 6.1 | 13 | 22 | 44 | 162 |

There, the demo plays its 62 seconds in 0.7 s. bench/piece.stet plays three minutes on 64 voices in about 5 s, with a peak of 33 MB, most of which is its 24 recordings.

Render blocks of 16 samples or more if you can. A sample that's rendered by itself costs two to four times as much, as bench/odd.stet shows.

Starting a note only sets its place, so it takes no longer for a large offset than for a small one. That's measured and not proved. With the note's first sample it takes about 70 ns, as bench/odd.stet shows, and the same 400 million samples in.

While a released note is within 1,024 of the recording's samples of where its last lap's fade would begin, each block takes about 0.3 µs more, and 16 KB more stack. So does a note that started past its loop, while it's that near to where the fade begins.

## As Wasm or JavaScript
**For live playing as Wasm, make a release with the option below.** Release your own project, and not this package, which exports nothing and so can't be released by itself. For a library that JavaScript calls, FILE is a file of yours that imports the package and has an `export fn`, and DIR is the folder to write to:

    stet release FILE --lib wasm -o DIR --wasm-features fused-mul-add,relaxed-simd

For a program with a `main`, such as the first note above, run this in its project:

    stet release --target wasm32-wasip1 --wasm-features fused-mul-add,relaxed-simd

Plain Wasm has no fused multiply-add, so each one is worked out in many steps, and on a slower machine than the one below, sixteen voices fall behind. With the option, the engine has to support relaxed SIMD and to fuse its multiply-adds, which takes a processor that has that instruction. Any other engine refuses the whole module as it's loaded, so if you have to serve those, keep a build without the option to fall back on.

**JavaScript is too slow for live playing.** One voice takes over half of a core.

These are the times that checks/chord.stet takes for ten seconds of sixteen voices, at pitches -3 to 12 in blocks of 128. They're the best of three runs or more on one core of an AMD EPYC, with node as the engine, and other runs took nearly twice as long. Every build gave the same bits.

| Build | Seconds |
|-|-|
| Native, with AVX-512 | 0.034 |
| Native, with AVX2 | 0.049 |
| Wasm release, with the option | 0.31 |
| Wasm release, without it | 3.7 |
| Wasm development build, with the option | 6.5 |
| JavaScript release | 92 |

## Working on the package
resampler.stet has the calls, and NOTES.md has the rules that a change has to keep. A change has to pass `stet prove --thorough`, and then `stet test --thorough --scripts`.

| Where | What's there |
|-|-|
| recording.stet and loops.stet | They lay a recording out for playing, and work out where a note leaves its loop. |
| speed.stet and filter.stet | They turn a pitch into a speed, and a speed into a filter. |
| run.stet and dot.stet | They have the vector code. |
| source.stet, model.stet and plain.tests | They say what the code should give. They repeat it on purpose, so that one slip can't change both. |
| proved.stet and proofs/ | They have the claims about several calls, and the lemmas. |
| tests/ | It has a file of tests for each rule. A module's own tests are beside that module. |
| checks/ and test/ | The first has programs that check an optimized build, and the second has the scripts that run them. |
| bench/ and support/ | The first has the benchmarks, and the second has what they share with the tests and checks. |
