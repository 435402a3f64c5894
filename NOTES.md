# Notes

## Open questions
None.

## Rules that always hold
1. Seeking to a row gives every channel the same pitch, volume and effect memory as playing there from the start.
2. A counted repeat is never mistaken for the song's endless loop. A song that ends has no loop, and a song that has a loop really does go round it forever.
3. The length and the loop point are exact: they match the samples that the player returns, and the loop is the earliest and shortest there is.
4. Seeking to any row of the song feels instant, however long the song is.
5. The sound doesn't depend on the sizes of the buffers that I ask for.
6. A damaged song is refused when it's loaded. It never crashes my game, then or later. No bytes can hang or crash my game when I load them without naming a limit.
7. With `max_rows` at 100,000 or less, a load succeeds or is refused in under 2 s, on the machine of README.md's table. Whether a song is refused depends only on its bytes, its first order and `max_rows`.
8. Any frame that a player reports, as far as row 2^40, can be sought, and the seek gives the channels that the player had there.
9. Every rule for a song holds for each section, which is a song that's loaded from any of its file's orders.
10. A cue is taken on exactly the frame that it answered, whatever the buffers' sizes, with the channels that playing the target from its start gives that row.
11. A cue is as instant as a seek, and rendering never allocates or frees memory.
12. Muting changes only the sound. A muted channel plays on unheard, and all else that the player reports is as it would have been.
13. While no share is moving, the samples are exactly those that I'd get if the muted channels had no cells.
14. Changes of speed and tempo never change which rows count as a song's end, on any lap.
15. A fade always runs its old song down to silence, unless I seek or that song ends first.

## Other rules
- The package has its own packed format, and doesn't read MOD, XM or IT files.
- The control state is the place in the song, the repeat counters, the speed and the tempo. It leaves out the channels, so a note that rings on across the loop doesn't move the loop point. The player carries such a note over, and a seek to a later lap does too, but a program that loops one lap's samples by itself won't. A repeat's counter is part of it even if a jump is about to give that repeat up, so the loop can start later than the ear would put it.
- A repeat that ends on a row is finished before that row's jump or stop is taken. A jump from one row of a repeat to another, in the same order, keeps its count. A jump or a skip that leaves a repeat gives up its count, even if the song jumps back in, and a jump into one counts as its first play.
- If the first lap is played at another speed or tempo than later ones, the loop starts at the row from which they agree.
- A tick is rounded to a whole number of frames, so that every lap has the same length. At 44.1 kHz, that's within 0.12% of the tempo.
- An effect lasts for its row. Slides, vibrato and fades move after every tick, including the first, so they carry on evenly from row to row. An arpeggio starts again with each row.
- An amount of 0 means the channel's last amount for that effect. Slides up and down share one, and so do volume up and down. Vibrato remembers its rate and depth separately, and an arpeggio its two intervals together.
- A note starts at its instrument's volume, unless the cell has one, and restarts the wave and the vibrato. A volume of 0 silences a note, until a later volume or volume slide brings it back. An instrument with no note changes the wave, fade and pan at once.
- A glide doesn't strike its note, unless the channel is silent.
- A channel begins silent, at middle C, with instrument 0.
- Pitch stops at notes 0 and 127, and volume at 0 and 255. A note at or above half the sample rate is silent, apart from noise. A mix that's too loud is clipped.
- Changes of level, and from one note to the next, take 2 ms so that they don't click. A seek, and the end of a song, cut the sound at once.
- A seek doesn't restore where each wave was in its cycle, so a channel's samples only match those of playing from the start once it has struck its next note.
- A row past 2^40 can't be sought, even in a song that loops.
- The sample rate is from 8,000 to 384,000.
- A section begins at its order's top row, with the file's opening speed and tempo, and with channels as at any song's start. Its rows and frames count from 0 there, and `max_rows` counts only its rows. Jumps, the restart and places keep the file's order numbers.
- Damage anywhere in a file is refused, from any order. Only a sound file is refused for an order that isn't there.
- A cue on a grid waits for the next row whose number in its pattern is a multiple of the grid. If none of the next 256 rows is, it takes the last of those.
- A cue for the end waits for the next of the rows at which the song would come round to its loop point if none of its rows set a speed or a tempo. Reaching that point the first time doesn't count, and the frames are those that are really played. So the first end can come before the song's `length`.
- For either, a row counts as next if it begins at or after the player's frame, and at or after the end of any running fade. If the song ends first, the cue answers with its length and is taken there, or at once if it has already ended.
- A cue is taken as soon as the player is at its frame, even if that's when it's given or at the very end of a buffer. From then on, all that the player reports is the target's, and seeks are in the target.
- A fade lasts F frames, which is its time at the sample rate, rounded down. If the target has no loop, F is no more than the frames from the cued row to the target's end. The old song plays on under it as if there had been no cue. In frame k, from 0, each old sample is multiplied by (F − k) / F and rounded toward zero. It's added to that of a new player that has sought the target's row, with the same shares, and the sum is clipped to ±32,767, as any mix is.
- A fade runs, and so holds the next cue back, until it or its old song ends, whichever is first. The old song's end doesn't change its slope. An old song that plays on in silence, or is muted, hasn't ended.
- Only one cue waits, so a new one replaces it. Canceling it leaves any running fade alone. A seek that succeeds cancels the cue and cuts the fade. A failed cue or seek changes nothing.
- A cue fails if its row can't be sought in the target, or else if the target has another sample rate. A player that has played on past row 2^40 can still be cued.
- Any channel from 0 to 255 can be muted, even one that the song doesn't have. None is at first, and asking gives what was last set.
- Each channel's sound is multiplied by its share before the mix is clipped. That's 1 if it's heard, and 0 if it's muted.
- A change of mute begins with the next buffer, and takes R frames, which is 2 ms at the sample rate, rounded down. Its first frame has the old share, which then moves by 1/R with each frame. While it moves, rounding may put a sample out by 2. That's for each song's own samples, before a fade rounds them, and isn't promised where channels that are far too loud cancel each other.
- A change that's undone on the way turns back from the share that the next frame would have had. Setting a channel to what it already is does nothing.
- Shares move with the frames that `render` returns, whether or not the song has their channels. So an empty buffer doesn't move them.
- A seek that succeeds finishes any change at once, and so does the player's ending. A change is also whole at once if `render` has returned no frame since the player was made, last sought or ended. Taking a cue counts as neither, so a player whose waiting cue is taken at its song's end hasn't ended, and its shares move on.
- Mutes and shares belong to one player. They last through laps, seeks and cues, and apply to both songs of a fade.
