# Notes
README.md explains the words that are used here, and gives the rules that a game meets first.

## Open questions
None.

## Rules that always hold
1. Seeking to a row gives every channel the same pitch, volume and effect memory as playing there from the start. Any frame that a player reports, as far as row 2^40, can be sought too, and gives the channels that the player had there.
2. A counted repeat is never mistaken for the song's endless loop. A song that ends has no loop, and a song that has a loop really does go round it forever.
3. The length and the loop point are exact: they match the samples that the player returns, and the loop is the earliest and shortest there is.
4. A seek or a cue to any row feels instant, however long the song is. Rendering never allocates or frees memory.
5. The sound doesn't depend on the sizes of the buffers that I ask for.
6. No bytes can hang or crash my game. A damaged song is refused when it's loaded. With no `max_rows`, or one of 100,000 or less, a load succeeds or is refused in under 2 s on the machine of SPEED.md's table. Whether a song is refused depends only on its bytes, its first order and `max_rows`.
7. Every rule for a song holds for each section.
8. A cue is taken on exactly the frame that it answered, whatever the buffers' sizes, with the channels that playing the target from its start gives that row.
9. Changes of speed and tempo never change the rows at which a song comes round, on any lap.
10. A fade always runs its old song down to silence, unless I seek or that song ends first.
11. Muting changes only the sound. While no share is moving, the samples are exactly those that I'd get if the muted channels had no cells, and all else that the player reports is always as it would have been.

## Other rules
### Songs, loops and sections
- Ticks are rounded so that every lap has the same length. At 44.1 kHz, that's within 0.12% of the tempo.
- The loop is found from the control state, which is the place in the song, the repeat counters, the speed and the tempo. So if the first lap is played at another speed or tempo than later ones, the loop starts at the row from which they agree. A repeat's counter is part of it even if a jump is about to give that repeat up, so the loop can start later than the ear would put it.
- A note that rings on across the loop doesn't move the loop point. The player carries such a note over, and a seek to a later lap does too, but a program that loops one lap's samples by itself won't.
- A repeat that ends on a row is finished before that row's jump or stop is taken. A jump from one row of a repeat to another, in the same order, keeps its count. A skip to the next order gives it up, as a jump out does, and a jump into a repeat counts as its first play.
- A section begins with the file's opening speed and tempo, and with channels as at any song's start. `max_rows` counts only its rows. Its jumps, restart and places use the file's order numbers.
- A song that loops is refused if its channels take more work to follow from lap to lap than the limit in SPEED.md.
- Damage anywhere in a file is refused, from any order. Only a sound file is refused for an order that isn't there.

### Notes and effects
- An effect lasts for its row. Slides, vibrato and fades move after every tick, including the first, so they carry on evenly from row to row. An arpeggio starts again with each row.
- An amount of 0 means the channel's last amount for that effect. Slides up and down share one, and so do volume up and down. Vibrato remembers its rate and depth separately, and an arpeggio its two intervals together.
- A note starts at its instrument's volume, unless the cell has one, and restarts the wave and the vibrato. A volume of 0 silences a note, until a later volume or volume slide brings it back. An instrument with no note changes the wave, fade and pan at once.
- A glide doesn't strike its note, unless the channel is silent.
- A channel begins silent, at middle C, with instrument 0.
- Pitch stops at notes 0 and 127, and volume at 0 and 255. A note at or above half the sample rate is silent, apart from noise. A mix that's too loud is clipped.
- Changes of level, and from one note to the next, take 2 ms so that they don't click. A seek, and the end of a song, cut the sound at once.
- A seek doesn't restore where each wave was in its cycle, so a channel's samples only match those of playing from the start from 2 ms into its next note.

### Cues and fades
- If none of the next 256 rows is on a cue's grid, the cue takes the last of those.
- A song comes round at the rows at which it would come back to its loop point if none of its rows set a speed or a tempo. Reaching that point the first time doesn't count, and the frames are those that are really played. So a cue for `:end` can be taken before the song's `length`.
- A cue can take a row that begins on the player's very frame, or on the frame at which a running fade is over. In a song that has already ended, it's taken at once.
- A cue is taken as soon as the player is at its frame, even if that's when it's given or at the very end of a buffer. From then on, seeks are in the target.
- A cue that has both a row that can't be sought and another sample rate fails for the row. A player can be cued even when it has played on past row 2^40.
- A fade lasts F frames, which is its time at the sample rate, rounded down, or the frames from the cued row to the target's end if those are fewer. The old song plays on under it as if there had been no cue. In frame k, from 0, each old sample is multiplied by (F − k) / F and rounded toward zero. It's added to that of a new player that has sought the target's row, with the same shares, and the sum is clipped to ±32,767, as any mix is.
- An old song that plays on in silence, or is muted, hasn't ended, so its fade still holds the next cue back.

### Muting
- Each channel's sound is multiplied by its share before the mix is clipped.
- A change of mute takes R frames, which is 2 ms at the sample rate, rounded down. Its first frame has the old share, which then moves by 1/R with each frame. While it moves, rounding may put a sample out by 2. That's for each song's own samples, before a fade rounds them, and isn't promised where channels that are far too loud cancel each other.
- A change that's undone on the way turns back from the share that the next frame would have had. Setting a channel to what it already is does nothing.
- Shares move with the frames that `render` returns, whether or not the song has their channels. So an empty buffer doesn't move them.
- Taking a cue is neither a seek nor the player's end, even at the old song's end, so a change of mute goes on through it.
