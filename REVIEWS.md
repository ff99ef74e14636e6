# Reviews

## 2027-01-07, at 1be6952
**No bug found.**

### What I tried
All of it was from a separate project that added the package as README.md says.
- 6,000 random notes, with offsets at each edge of a loop, loops down to one sample, full fades, four pairs of rates, bends, repeated releases and blocks of 0 to 9,000. Every count and finish matched a separate version in Python. The 25,000 samples that I compared were within 0.00003 of an exact windowed sinc with no table. The AVX-512, AVX2 and development builds agreed bit for bit.
- Tones at 1,500 more pitches, many just beside a key. The worst leaks were 97.6 dB and 107.1 dB down, the level was within 0.0004 dB, and grit was 95.7 dB down, so the stated figures held. On 6,600 inputs with large sums, rounding reached 0.00000032.
- The largest and smallest Ints as offsets and in loops, the largest as a rate, and pitches that are infinite or not a number. Each bad one was refused in the right words.
- Offsets in a recording of 500 million samples, README.md's example, and the demo, which doesn't clip.
- Times for very quiet, subnormal and very loud samples, tiny loops, and small and large offsets. Nothing stood out. On this machine, bench/main.stet takes about twice README.md's times at every pitch.

### For the owner to decide
1. **A bend across a key can click.** At 48 kHz, play a full-scale 5,400 Hz tone at pitch 23, and bend it to 23.0001. It comes out at 20.4 kHz, and its level drops from 0.97 to 0.50 at once. A vibrato around a key would do that twice a cycle. README.md names this, but not how large the jump is. At 75% of the limit it was under 0.0001.
2. **A program that says `must not panic` can't be released if it calls `render` or `release`.** `stet release` says that each "may panic", at resampler.stet:266 and 201, although both are proved not to. I saw no panic. With `must only panic explicitly`, and `claim never panics` on the callback, the same program is released.
3. **A note that starts at its loop's end stops while its key is held.** With 10,000 samples and a loop from 2,000 to 6,000, an offset of 5,999 is held, and one of 6,000 stops after 4,000 samples. This is the open question in NOTES.md.
4. **A callback that replaces a voice can't claim `never frees`,** since the old voice may hold the last copy of its Recording. So nothing checks that a user has kept a copy outside the callback, as README.md tells them to.
5. **A fade dips when its two parts are out of phase.** A sine wave with a period of 100 samples, a loop from 2,000 to 6,050 and a fade of 1,000 falls to 6% of its level in mid-fade. That follows from the linear blend, and README.md doesn't warn of it.
6. **A note can be a sample longer than the exact sum gives.** A second at 44.1 kHz lasts 48,001 samples at 48 kHz, as NOTES.md says. That matters to someone who joins notes end to end.

## 2027-01-07, at 6c9a397
**No bug found.** The code is the same as in the review above, so I looked where that one didn't.

### What I tried
All but the demo was from separate projects that added the package.
- **Programs from before offsets,** built against a88664d and against this commit. 20,000 random recordings with loops, fades, six rates, bends and releases gave the same bits. With AVX2, a held note takes exactly as many instructions as it did, and notes that are started and released take up to 0.3% more. A callback with claims about memory and panics is still released.
- **The ticket's six cases.** Each gave the ticket's answer.
- **Other builds.** On 300 of those recordings, a `--min` build and the development builds for Wasm and JavaScript gave the native build's bits.
- **A host in C,** as an audio thread would call it, at every key and nine offsets. Starting, bending, releasing, rendering and dropping a voice never called malloc or free, took 22 KB of stack in all, and gave the same bits with the thread set to flush subnormals to zero. The first use of a filter cost a few microseconds.
- **Large numbers.** With a loop past sample 2^31 of a recording, notes at many offsets and pitches were bit for bit those of a short copy. A note that was held for over 2^32 of the recording's samples ended just as one that was held briefly.
- **The demo's file:** saved twice, through a link, to standard output, under a name that isn't UTF-8, and to paths that can't be written, which it refuses.

I couldn't run it on arm64, though it builds for Linux there, or on an x86 processor without AVX2.

### For the owner to decide
1. **As Wasm it's 100 times slower, and README.md doesn't say so.** Sixteen voices, from 3 semitones down to 12 up, play a minute in 0.4 s natively and in 40 s as a Wasm release. So about 24 voices would fill a core. With `--wasm-features fused-mul-add,relaxed-simd` it takes 3 s. As a JavaScript release, even one voice can't keep up, at 33 µs a sample. The spec names no target, so I don't count this as a bug.
2. **A recording that's within full scale can come out well past it.** A full-scale 441 Hz square wave peaks at 1.10 at its own pitch, and at 1.26 seven semitones down, so a caller with no headroom clips. NOTES.md names overshoot, but README.md doesn't warn of it.
3. **The top of the audible range is cut at 44.1 kHz, even at the recording's own pitch.** With both rates at 44.1 kHz, a 20 kHz tone is 7.7 dB down at pitch 0, and 22.5 dB down one cent higher. At 19 kHz it's 1.0 dB and 2.3 dB. README.md names the roll-off but not its depth. This is the same step between filters as in point 1 of the review above.
