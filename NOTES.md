# Notes

## Open questions
None.

## Rules that always hold
1. Seeking to a row gives every channel the same pitch, volume and effect memory as playing there from the start.
2. A counted repeat is never mistaken for the song's endless loop. A song that ends has no loop, and a song that has a loop really does go round it forever.
3. The length and the loop point are exact: they match the samples that the player returns, and the loop is the earliest and shortest there is.
4. Seeking to any row of the song feels instant, however long the song is.
5. The sound doesn't depend on the sizes of the buffers that I ask for.
6. A damaged song is refused when it's loaded. It never crashes my game, then or later. No bytes can hang or crash my game when I load them without naming a limit.
7. With `max_rows` at 100,000 or less, a load succeeds or is refused in under 2 s, on the machine of README.md's table. Whether a song is refused depends only on its bytes and `max_rows`.
8. Any frame that a player reports, as far as row 2^40, can be sought, and the seek gives the channels that the player had there.

## Other rules
- The package has its own packed format, and doesn't read MOD, XM or IT files.
- The control state is the place in the song, the repeat counters, the speed and the tempo. It leaves out the channels, so a note that rings on across the loop doesn't move the loop point. The player carries such a note over, and a seek to a later lap does too, but a program that loops one lap's samples by itself won't. A repeat's counter is part of it even if a jump is about to give that repeat up, so the loop can start later than the ear would put it.
- A repeat that ends on a row is finished before that row's jump or stop is taken. A jump from one row of a repeat to another, in the same order, keeps its count. A jump or a skip that leaves a repeat gives up its count, even if the song jumps back in, and a jump into one counts as its first play.
- If the first lap is played at another speed or tempo than later ones, the loop starts at the row from which they agree.
- A tick is rounded to a whole number of frames, so that every lap has the same length. At 44.1 kHz, that's within 0.12% of the tempo.
- An effect lasts for its row. Slides, vibrato and fades move after every tick, including the first, so they carry on evenly from row to row. An arpeggio starts again with each row.
- An amount of 0 means the channel's last amount for that effect. Slides up and down share one, and so do volume up and down. Vibrato remembers its rate and depth separately, and an arpeggio its two intervals together.
- A note starts at its instrument's volume, unless the cell has one, and restarts the wave and the vibrato. A volume of 0 silences a note, until a later volume or volume slide brings it back. An instrument with no note changes the wave, fade and pan at once.
- A glide doesn't strike its note, unless the channel is silent.
- A channel begins silent, at middle C, with instrument 0.
- Pitch stops at notes 0 and 127, and volume at 0 and 255. A note at or above half the sample rate is silent, apart from noise. A mix that's too loud is clipped.
- Changes of level, and from one note to the next, take 2 ms so that they don't click. A seek, and the end of a song, cut the sound at once.
- A seek doesn't restore where each wave was in its cycle, so a channel's samples only match those of playing from the start once it has struck its next note.
- A row past 2^40 can't be sought, even in a song that loops.
- The sample rate is from 8,000 to 384,000.
