# Speed, memory and limits
README.md explains the words that are used here.

## Measurements
These come from bench/main.stet, on one 2.1 GHz x86-64 core with AVX-512, at 48 kHz, with a note and an effect in every cell. With only AVX2, rendering takes about half as long again.

| Song | Load | Seek | Render a second |
|-|-:|-:|-:|
| 8 channels, 4 minutes | 0.6 ms | 1 µs | 0.07 ms |
| 32 channels, an hour | 11 ms | 2 µs | 0.25 ms |
| 32 channels, 35 hours of repeats, with `max_rows` raised | 0.3 s | 4 µs | 0.25 ms |
| 256 channels, 65,536 rows, 84 MB | 0.25 s | 23 µs | 2 ms |

bench/soundtrack.stet loads 41 songs, seeks 82,000 times and plays nine hours of sound in about 6 s and 5 MB.

A cue takes 2 to 5 µs more than a seek in its target, or about 10 µs more on the widest grid, and 40 µs in all in the slowest song that we've found. A second of a fade takes the time of both songs, and about 0.5 ms more.

A muted channel isn't mixed. Changing every channel's mute before every 10 ms buffer makes rendering two or three times as slow.

A player takes about 33 KB, and up to three times that once it's been cued. `render` mixes ahead to the end of the tick, by at most 1,536 frames, so with small buffers some calls do the work of several. It doesn't during the 2 ms of a change of mute, when very small buffers cost more.

## Unsettled channels
A seek to a later lap is as quick as one to the first, whatever the channels do, because the load follows each channel that's still changing from lap to lap. A note that's held under slides, glides, fades or vibrato takes a few more passes over the loop, for that channel alone. With one such note, a loop of 16,320 rows and 16 channels loads in 3 ms, and a seek to any lap takes 1 µs. A note that keeps fading out and being struck again by a glide, on a different row of each lap, can take a few hundred passes.

`max_rows` limits that work too. A song that needs more is refused for its `:unsettled_channels`, and **raising `max_rows` is the way past that.** A pass counts as the rows of the loop, and the limit is on all the passes of all the channels. It's lower for a wide or a large song, whose rows take longer to step through:

    max(max_rows, 100,000) × (1,024 / (8 + min(channels, 16) + min(rows in all patterns / 512, 64)))

Both divisions round down. So at 100,000 or less, the limit is:

| Rows in all patterns | 2 channels | 8 channels | 16 or more |
|-|-:|-:|-:|
| Under 512 | 10.2 million | 6.4 million | 4.2 million |
| 4,096 | 5.6 million | 4.2 million | 3.2 million |
| 32,768 or more | 1.3 million | 1.2 million | 1.1 million |

The slowest load that we've found at 100,000 takes about 1.2 s, and is of a 69 MB file (test/hostile).
