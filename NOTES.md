# Notes

## Open questions about the spec
None.

## Rules that must always hold
1. A note is in tune: it plays at the pitch that I ask for, on a key or between two.
2. High notes aren't gritty: what's pushed past the output's frequency limit is suppressed by the amount that README.md states, and what's well below the limit keeps its level.
3. A note comes out the same, whether I render it all at once or in small blocks, so long as any release comes after the same number of samples.
4. The vector code gives what a plain version gives, apart from rounding.
5. A note that starts before its loop's end goes round the loop without a click until it's released. One that starts at or past the loop's end, or has no loop, plays the whole recording from its offset on and then stops, even while its key is held. A released note always finishes.
6. Rendering and releasing are safe in my audio callback: they don't crash, hang, allocate or free memory.
7. A recording, a fade, a pitch or an offset that can't be played is refused, and is never played as something else.
8. A released note, from its first sample to its last, is the note that I'd get, with the same offset and bends, from a recording with no loop that has its laps written out.
9. A release affects that voice alone, and changes neither its place nor its pitch.
10. A note starts at exactly the sample of the recording that I named, at every pitch. An offset is never moved to fit.
11. Starting a note at an offset is safe in my audio callback: it never crashes, hangs or allocates, and takes no longer for a large offset than for a small one.
12. A program that says `must not panic` can use every call of the package and still ship.
13. A note is the same, bit for bit, natively and as Wasm. A faster build never gives different samples.

## Other rules that a user would notice
- A note has no delay and no fade-in: its first sample is centered on the recording's sample at its offset, which is 0 unless one is given. The filter reads what comes before that, and silence before the recording.
- An offset belongs to one note, and counts the recording's own samples, from 0 to its size. If both the offset and the pitch are bad, the refusal is for the offset.
- A note that starts before its loop's end is in its first lap, with that lap's fade. One that starts at or past the loop's end is the same as if the recording had no loop.
- A note with no loop lasts for what's left of the recording after its offset, divided by its speed, rounded up. The filter doesn't ring on past that. The speed is itself rounded, which can add a sample: a second at 44.1 kHz lasts 48,001 samples at 48 kHz.
- An empty recording is allowed, and its notes are finished from the start.
- A fade of F samples is linear. For k from 0 to F - 1, with w = (k + 1) / (F + 1), the sound at end - F + k is 1 - w times that sample plus w times the one at start - F + k. Every lap but a released note's last has it.
- A released note's last lap is the first whose fade, or else whose end, is more than 1,024 of the recording's samples after the place of the note's next sample. A later bend or a second release doesn't change that.
- A note at the recording's own pitch is filtered too, so it isn't an exact copy.
- A bend takes effect at once, with no glide. For a glide, bend a little before each block.
- A bend changes the filter at once too, with no crossfade, because keeping grit out matters more than the click that README.md describes.
- A sample below 1e-20 in size is played as 0. In a fade, that goes for the blend.
- A sample rate has to be above 0. Passing another is the caller's bug, and `SampleRate.of` checks one that's read from a file.
