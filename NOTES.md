# Notes

## Open questions
- **Which packed format?** SPEC.md names none, so the package has its own, and a `pack` that writes it. It doesn't read MOD, XM or IT files.
- **What is the "control state"?** It's taken to be all that decides which rows come next and how long they last: the place in the song, the repeat counters, the speed and the tempo. Channels aren't part of it, so a note that rings on across the loop doesn't move the loop point.

## Rules that always hold
1. Seeking to a row gives every channel the same pitch, volume and effect memory as playing there from the start.
2. A counted repeat is never mistaken for the song's endless loop. A song that ends has no loop, and a song that has a loop really does go round it forever.
3. The length and the loop point are exact: they match the samples that the player returns, and the loop is the earliest and shortest there is.
4. Seeking feels instant, however long the song is.
5. The sound doesn't depend on the sizes of the buffers that I ask for.
6. A damaged song is refused when it's loaded. It never crashes my game, then or later.
