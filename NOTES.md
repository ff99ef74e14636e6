# Notes

## Open questions about the spec
- **Should a bend fade from one filter to the next?** The spec doesn't mention bends. Today, a bend across a key changes the filter at once, and so changes the level of any sound between 75% of the limit and the limit. That can click, twice in each cycle of a vibrato. At 48 kHz, the click's part below 14 kHz peaks 41 to 48 dB under full scale for a bright sawtooth, and 17 to 19 dB under for a lone tone at 21.5 kHz. A short crossfade would soften it. But the voice would run two filters meanwhile, and after a large bend upward the old one would let grit through.

## Rules that must always hold
1. A note is in tune: it plays at the pitch that I ask for, on a key or between two.
2. High notes aren't gritty: what's pushed past the output's frequency limit is suppressed by the amount that README.md states, and what's well below the limit keeps its level.
3. A note comes out the same, whether I render it all at once or in small blocks.
4. The vector code gives what a plain version gives, apart from rounding.
5. A note plays the whole recording and then stops, or goes round its loop without a click.
6. Rendering is safe in my audio callback: it doesn't crash, hang or allocate.
7. A recording or a pitch that can't be played is refused, and is never played as something else.

## Other rules that a user would notice
- A note has no delay: its first sample is centered on the recording's first, with silence before it.
- A note with no loop lasts for the recording's size divided by its speed, rounded up. The filter doesn't ring on past that. The speed is itself rounded, which can add a sample: a second at 44.1 kHz lasts 48,001 samples at 48 kHz.
- An empty recording is allowed, and its notes are finished from the start.
- Samples after a loop's end are never played, though they're checked. A loop isn't crossfaded, so its ends have to meet.
- A note at the recording's own pitch is filtered too, so it isn't an exact copy.
- A bend takes effect at once, with no glide. For a glide, bend a little before each block.
- Output isn't clipped, and can overshoot the recording's peak near a sharp edge.
- A sample below 1e-20 in size is played as 0.
- A sample rate has to be above 0. Passing another is the caller's bug, and `SampleRate.of` checks one that's read from a file.
