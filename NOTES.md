# Notes

## Open questions about the spec
None.

## Rules that must always hold
1. A note is in tune: it plays at the pitch that I ask for, on a key or between two.
2. High notes aren't gritty: what's pushed past the output's frequency limit is suppressed by the amount that README.md states, and what's well below the limit keeps its level.
3. A note comes out the same, whether I render it all at once or in small blocks.
4. The vector code gives what a plain version gives, apart from rounding.
5. A note plays the whole recording and then stops, or goes round its loop without a click.
6. Rendering is safe in my audio callback: it doesn't crash, hang or allocate.
7. A recording or a pitch that can't be played is refused, and is never played as something else.
