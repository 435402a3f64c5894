# tracker
A tick-driven player for pattern-based game music. It reads a song from packed bytes, and plays its slides, arpeggios, vibrato, tempo changes, jumps and nested repeats on simple oscillators. A silent first pass finds the song's length and its true loop, and leaves checkpoints so that a seek takes microseconds.

Add it with `stet add PATH/TO/THIS/FOLDER music/tracker`, and then:

```stet
import music/tracker { Cell, Instrument, Pattern, Player, Row, Score, Song }

fn main() {
  // A chord, and then two rows that are played three times. A game would read bytes from a file.
  rows: List<Row> = [
    Row { cells: [Cell { channel: 0, note: 60, effect: :arpeggio(4, 7) }] },
    Row { repeats_begun: 1, cells: [Cell { channel: 0, effect: :slide_up(8) }] },
    Row { repeats_ended: [3], cells: [Cell { channel: 0, effect: :vibrato(8, 4) }] },
  ]

  bytes = Score {
    channel_count: 1,
    instruments: [Instrument { wave: :pulse }],
    patterns: [Pattern { rows }],
    orders: [0, 0],
    restart: 1,
  }.pack()

  song = Frozen.of(Song.load(bytes, 48_000, max_rows: 100_000))
  Console.print("{song.length.rows} rows, {song.length.frames} frames")  // 14 rows, 80640 frames
  if song.loop_start is some(start) { Console.print("loops from row {start.rows}") }  // 7

  var player = Player.new(song), samples = [i16(0); 2 * 512]
  player.seek(6)
  Console.print("note {player.channels()[0].pitch / 64}")  // 69, after three slides
  Console.print("{player.render(edit samples)} frames")  // 512, left and right in turn
}
```

Pass `max_rows` for any song that you didn't write. There's no limit without it, and a few bytes of nested repeats can ask for more rows than there's time or memory for.

| Call | What it does |
|-|-|
| `Song.load(bytes, sample_rate, max_rows)` | Checks and measures a song. It fails with `Damaged`, which says what's wrong and at which byte, or `TooLong`. |
| `song.length`, `song.loop_start` | Each is in rows and in frames. After `length`, the song ends, or carries on from `loop_start`. |
| `song.frame_of(row)`, `song.row_around(frame)` | Convert between rows and frames. |
| `song.first_row_at(place)` | Finds when a row of an order is first heard, for a seek to a place in the grid. |
| `player.render(edit samples)` | Fills a buffer of even size with 16-bit stereo, and returns the number of frames. It goes round the loop forever, or returns fewer at the song's end. |
| `player.seek(row)`, `player.seek_frame(frame)` | Go anywhere, on any lap of the loop, or fail with `OutsideSong`. |
| `player.row`, `tick`, `frame()`, `place()`, `has_ended()` | Say where the player is. |
| `player.channels()` | Returns each channel's pitch, volume and effect memory. |
| `score.pack()` | Writes a song in the format that [FORMAT.md](FORMAT.md) describes. src/score.stet has the fields. |

Rows are numbered as they're heard, so each play of a repeat and each lap of the loop has new ones. [NOTES.md](NOTES.md) has the finer rules of the effects.

## The demo
It plays the tune in demo/tune.stet, or a packed song that you name after the output, into a WAV file.

    stet build demo/main.stet -o tmp/demo
    tmp/demo tmp/tune.wav

## Speed
These come from bench/main.stet, on one 2.1 GHz x86-64 core with AVX-512, at 48 kHz, with a note and an effect in every cell. With only AVX2, rendering takes about half as long again.

| Song | Load | Seek | Render a second |
|-|-:|-:|-:|
| 8 channels, 4 minutes | 0.6 ms | 1 µs | 0.07 ms |
| 32 channels, an hour | 11 ms | 2 µs | 0.25 ms |
| 32 channels, 35 hours of repeats | 0.3 s | 4 µs | 0.25 ms |
| 256 channels, 65,536 rows, 84 MB | 0.25 s | 23 µs | 2 ms |

bench/soundtrack.stet loads 41 songs, seeks 82,000 times and plays nine hours of sound in about 6 s and 5 MB.

A seek to a later lap is as quick, even if a note is held from lap to lap under a slide, a fade or a vibrato. The exception is a channel that glides in the loop and is still changing from lap to lap after the third. Then the seek steps silently through the laps until they repeat, at less than the cost of a load for each.

A player takes about 32 KB. `render` mixes ahead to the end of the tick, by at most 1,536 frames, so with small buffers some calls do the work of several.

## What's proved
- `seek` puts the player on the first tick of the row that was asked for, or fails and changes nothing.
- A song is given a loop only if it never ends, so a counted repeat is never mistaken for one. Its places, repeat counts, speeds and tempos then recur from `loop_start.rows` on, and from no earlier row. A song with no loop ends after exactly `length.rows`.
- No bytes can crash the reader of the format.
- `render` never allocates or frees memory, so it suits an audio callback.

The first two are about calls that return, and take the step from one row to the next as given. The second is about the rows that this step leads through. That a player is always on one of them is only tested.

## What's only tested
- That after any mix of playing and seeking, a player's channels have the pitch, volume and effect memory that stepping through every row from the start gives its row and tick. The claims that say so are marked `tested`.
- That the step does what FORMAT.md and NOTES.md say, that the loop is the shortest one, and all that's counted in frames, including where `seek_frame` lands. These are compared on random songs with a plain player that goes tick by tick (src/model.tests).
- That the vector code gives exactly the channels and samples of a plain version, which takes one channel and one sample at a time (src/plain.tests).
- The sound: wave shapes, tuning, levels, the lack of clicks, and that buffer sizes make no difference.
- That damage is refused, and that a song which was accepted then loads, seeks and plays without a panic. Outside the reader, indexes and sums that aren't proved are checked at run time.
