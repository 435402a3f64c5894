# Reviews

## 2027-01-07, after muting was added
**No bug was found.**

### What was tried
All of it went through a separate program that imports the package.
- About 4,500 random songs with nested repeats, jumps, sections and up to 256 channels, against a model written apart from the project's tests. Lengths, loop points and `first_row_at` all matched, and so did the channels and a cue's answer after each of 59,000 seeks.
- About 4,100 random runs of mutes, cues, cancels, seeks and buffers, at seven rates from 8,000 to 384,000. Buffer sizes changed no sample, and mutes changed no report. Once the shares stopped, the samples were exactly those of the songs without the muted cells. While they moved, each was within 4 of a sum of the channels rendered one by one, which adds rounding of its own.
- The tuning and level of each wave but noise, including notes on either side of half the sample rate.
- Playing and cueing past row 2^40 with the longest rows, the ends of each argument's range, a file cut short at every byte, and a file written twice over.
- Loads of 256 channels that never settle, in laps of 1 to 64 rows (0.12 s at most), and test/load_time.sh (1.2 s at most).
- README.md's three examples in a new project, and the demo.

### For the owner to decide
Each of these is as README.md or NOTES.md says, but could surprise a user. They're at 48,000 frames a second, unless they say otherwise.
1. **A channel that was muted in the silence after a song's end is heard when the next song begins.** Play a one-row song to its end, mute channel 1, and render a second of silence. Then cue a song whose channel 1 starts with a full-volume square at gain 64. Its first 96 frames have a blip that peaks at 2,055, a quarter of the note's level. Should a change be whole at once in a player that has ended, as it is in a new one?
2. **A fade from a song that has ended holds the next cue back, though there's nothing to fade.** Cue a loop from an ended song with a fade of 10,000 ms, and then cue again with a grid of 1. The second answers frame 483,840, which is 10 s away.
3. **A mute during a fade can be out by nearly 3, even with one channel.** A four-row loop holds note 0 on a square at gain 64. After 960 frames, cue its own row 0 with a grid of 1 and a fade of 100 ms. Mute the channel after 5,000 more. In the change's frame 87, the sample is 1,493, and 9/96 of the unmuted 15,954 is 1,495.7. The fade's own rounding explains it, and it can't be heard, but it widens NOTES.md's open question about "out by 2". (That question's own case didn't show up in 20 such mixes, which were out by at most 1.)
4. **A very long loop can be refused for a few held notes.** An intro row strikes 17 channels. The loop is 255 different patterns of 255 rows, and each one's first row has a vibrato of (1, 4) on every channel. That's 65,026 rows, and a plain load refuses it for its `:unsettled_channels`. With 16 channels it loads, and so it does with `max_rows` at 200,000, in 0.06 s.
5. **Tiny buffers are slow while a mute changes.** With 256 channels sounding, 1-frame buffers and one channel changed every 2 ms, a second of sound took 0.4 s. With 64-frame buffers it took 0.01 s.

## 2027-01-07, a second look, where the first didn't
**No bug was found.**

### What was tried
It went through a separate program that adds the package by `stet add`. The reader and the synthesizer that it was compared with were written in Python for this review.
- **Reading.** 120,000 files, most with bytes changed, added or dropped, and with a row's items in orders that `pack` never writes. Each refusal and its byte matched, as did each length and loop point, from various first orders and with `max_rows` from 0 up.
- **The sound of the effects.** 1,200 random songs with every effect and every wave but noise, against a synthesizer in 64-bit floats. `heard_pitch` matched on all 68,837 ticks. Samples were within 2, but for one frame on the edge of a low saw at 384,000, which was out by 5.
- **Noise:** its pitch and level, at notes from 0 to 127 and three rates.
- **Clicks.** In 600 runs of low, smooth notes with cues and mutes in looping songs, no step between frames was over 6% of a note's level.
- **Builds, threads and copies.** Random mutes, cues and seeks gave the same samples without AVX-512 (1,500 runs), in a release (500) and in a development build (150). So did a copy of a player that was taken partway, and 64 players that shared two songs across threads.
- **Time and memory.** Loads of 256 channels whose notes creep across up to 127 glide targets took 0.24 s at most. A second of a fade between two songs of 256 channels, at 384,000, took 0.1 s at most. The program stayed under 30 MB through 100,000 cues, and through 3,000 songs that were each loaded, cued and dropped.
- **The demo,** with odd file names, a link, a pipe, and its own output as the song.

A JavaScript build wasn't tried.

### For the owner to decide
Each of these is as NOTES.md says, but could surprise a user. They're at 48,000 frames a second, speed 6, tempo 125 and gain 64, unless they say otherwise.
1. **A cue for the end can miss the end, and wait a whole lap more.** A song has four orders of 64 rows, and restarts at order 0. Its row 252 sets the tempo to 120, and nothing sets it back. So its loop point is row 252, and its length is 508. At row 250, a cue for `:end` answers row 508. That's 32 s away, and 4 rows short of the last pattern's end, though the song restarts in 0.74 s. The rule for the loop point was settled before cues depended on it. Should `:end` also take that first restart?
2. **A short target cuts the old song off with a click.** A loop holds note 0 on a square. After 960 frames, cue a song of one empty row that ends, with a grid of 1 and a fade of 2,000 ms. The fade stops after 120 ms, when the samples go from −7,729 to 0 in one frame. A game would meet this with a short jingle, or by cueing an empty song to fade the music out.
3. **A cue within one song can cancel or double a held note.** The target begins its waves afresh, at full level, over the old song's. A 16-row loop holds a sine, which peaks at 8,223. After 960 frames, cue its own row 1 with a grid of 1 and a fade of 1,000 ms. Just after the cue, note 55 peaks at 1,018, and note 53 at 16,213. A loud song clips: a four-row loop of note 60 at gain 200 never does by itself, but a cue for its `:end` to its own row 0, with that fade, clips 13,868 frames.
4. **Rounded ticks add up.** 2,240 rows at tempo 140 should last 240 s. They last 0.15 s longer at 44,100, and 0.04 s less at 48,000. A game that keeps the beat by its own clock, and not by `frame()` or `row`, would drift by a third of a beat.
5. **After a seek, a channel matches playing only from 2 ms into its next note,** where NOTES.md says "once it has struck" it. A sine has note 60 on row 0, and note 64 on row 2. After a seek to row 1, row 2's first 96 frames are out by up to 13,000, as the old note fades from another point in its cycle. It does no harm to the ear, but would to a test that compares samples.
