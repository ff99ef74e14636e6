# Notes

## Open questions about the spec
None.

## Rules that must always hold
1. A note is in tune: it plays at the pitch that I ask for, on a key or between two.
2. High notes aren't gritty: what's pushed past the output's frequency limit is suppressed by the amount that README.md states, and what's well below the limit keeps its level.
3. A note is the same, bit for bit, whether I render it all at once or in small blocks, so long as any release comes after the same number of samples. It's the same natively and as Wasm, and a faster build never gives different samples.
4. The vector code gives what a plain version gives, apart from rounding.
5. A note starts at exactly the sample of the recording that I named, at every pitch.
6. A note that starts before its loop's end goes round the loop without a click until it's released. One that starts at or past the loop's end, or has no loop, plays the whole recording from its offset on and then stops, even while its key is held. A released note always finishes.
7. A release affects that voice alone, and changes neither its place nor its pitch. From its first sample to its last, the note is the one that I'd get, with the same offset and bends, from a recording with no loop that has its laps written out.
8. A recording, a fade, a pitch or an offset that can't be played is refused, and is never moved to fit or played as something else.
9. Starting, rendering and releasing a note are safe in my audio callback: they never crash, hang or allocate. Rendering and releasing never free memory, and starting takes no longer for a large offset than for a small one.
10. A program that says `must not panic` can use every call of the package and still ship.

## Other rules that a user would notice
- A note with no loop lasts for what's left of the recording after its offset, divided by its speed, rounded up. The filter doesn't ring on past that. The speed is itself rounded, which can add a sample: a second at 44.1 kHz lasts 48,001 samples at 48 kHz.
- An empty recording is allowed, and its notes are finished from the start.
- If both a sample and the loop are bad, the refusal is for the first bad sample. If both the offset and the pitch are bad, it's for the offset.
- In a fade of F samples, for k from 0 to F - 1 and with w = (k + 1) / (F + 1), the sound at end - F + k is 1 - w times that sample plus w times the one at start - F + k. A blend that's below 1e-20 in size is played as 0.
- A note at the recording's own pitch is filtered too, so it isn't an exact copy.
- A bend has no glide, and no crossfade between filters, because keeping grit out matters more than the click that README.md describes. For a glide, bend a little before each block.
- A bend to a finished note is accepted or refused like any other, and the note stays finished.
