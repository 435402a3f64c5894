# Reviews

## 2027-01-07, after muting was added
**No bug was found.**

### What was tried
All of it went through a separate program that imports the package.
- About 4,500 random songs with nested repeats, jumps, sections and up to 256 channels, against a model written apart from the project's tests. Lengths, loop points and `first_row_at` all matched, and so did the channels and a cue's answer after each of 59,000 seeks.
- About 4,100 random runs of mutes, cues, cancels, seeks and buffers, at seven rates from 8,000 to 384,000. Buffer sizes changed no sample, and mutes changed no report. Once the shares stopped, the samples were exactly those of the songs without the muted cells. While they moved, each was within 4 of a sum of the channels rendered one by one, which adds rounding of its own.
- The tuning and level of each wave but noise, including notes on either side of half the sample rate.
- Playing and cueing past row 2^40 with the longest rows, the ends of each argument's range, a file cut short at every byte, and a file written twice over.
- Loads of 256 channels that never settle, in laps of 1 to 64 rows (0.12 s at most), and test/load_time.sh (1.2 s at most).
- README.md's three examples in a new project, and the demo.

### For the owner to decide
Each of these is as README.md or NOTES.md says, but could surprise a user. They're at 48,000 frames a second, unless they say otherwise.
1. **A channel that was muted in the silence after a song's end is heard when the next song begins.** Play a one-row song to its end, mute channel 1, and render a second of silence. Then cue a song whose channel 1 starts with a full-volume square at gain 64. Its first 96 frames have a blip that peaks at 2,055, a quarter of the note's level. Should a change be whole at once in a player that has ended, as it is in a new one?
2. **A fade from a song that has ended holds the next cue back, though there's nothing to fade.** Cue a loop from an ended song with a fade of 10,000 ms, and then cue again with a grid of 1. The second answers frame 483,840, which is 10 s away.
3. **A mute during a fade can be out by nearly 3, even with one channel.** A four-row loop holds note 0 on a square at gain 64. After 960 frames, cue its own row 0 with a grid of 1 and a fade of 100 ms. Mute the channel after 5,000 more. In the change's frame 87, the sample is 1,493, and 9/96 of the unmuted 15,954 is 1,495.7. The fade's own rounding explains it, and it can't be heard, but it widens NOTES.md's open question about "out by 2". (That question's own case didn't show up in 20 such mixes, which were out by at most 1.)
4. **A very long loop can be refused for a few held notes.** An intro row strikes 17 channels. The loop is 255 different patterns of 255 rows, and each one's first row has a vibrato of (1, 4) on every channel. That's 65,026 rows, and a plain load refuses it for its `:unsettled_channels`. With 16 channels it loads, and so it does with `max_rows` at 200,000, in 0.06 s.
5. **Tiny buffers are slow while a mute changes.** With 256 channels sounding, 1-frame buffers and one channel changed every 2 ms, a second of sound took 0.4 s. With 64-frame buffers it took 0.01 s.
