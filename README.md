# tracker
A tick-driven player for pattern-based game music. It reads a song from packed bytes, and plays its slides, arpeggios, vibrato, tempo changes, jumps and nested repeats on simple oscillators. A silent first pass finds the song's length and its true loop, and leaves checkpoints so that a seek takes microseconds. One file can hold several sections, and a game can cue a change from one to another on the beat, or mute any channel.

Add it with `stet add PATH/TO/THIS/FOLDER music/tracker`, and then:

```stet
import music/tracker { Cell, Instrument, Pattern, Player, Row, Score, Song }

fn main() {
  // A chord, and then two rows that are played three times. A game would read bytes from a file.
  rows: List<Row> = [
    Row { cells: [Cell { channel: 0, note: 60, effect: :arpeggio(4, 7) }] },
    Row { repeats_begun: 1, cells: [Cell { channel: 0, effect: :slide_up(8) }] },
    Row { repeats_ended: [3], cells: [Cell { channel: 0, effect: :vibrato(8, 4) }] },
  ]

  bytes = Score {
    channel_count: 1,
    instruments: [Instrument { wave: :pulse }],
    patterns: [Pattern { rows }],
    orders: [0, 0],
    restart: 1,
  }.pack()

  song = Frozen.of(Song.load(bytes, 48_000))
  Console.print("{song.length.rows} rows, {song.length.frames} frames")  // 14 rows, 80640 frames
  if song.loop_start is some(start) { Console.print("loops from row {start.rows}") }  // 7

  var player = Player.new(song), samples = [i16(0); 2 * 512]
  player.seek(6)
  Console.print("note {player.channels()[0].pitch / 64}")  // 69, after three slides
  Console.print("{player.render(edit samples)} frames")  // 512, left and right in turn
}
```

`max_rows` is 100,000 unless you pass another limit, higher or lower, and no song can have more than 2^40 rows. Only raise it for a song that you trust, since a few bytes of nested repeats can ask for more rows than there's time or memory for. At 100,000 or less, any load succeeds or is refused in under 2 s (see [SPEED.md](SPEED.md)).

| Call | What it does |
|-|-|
| `Song.load(bytes, sample_rate, max_rows, first_order)` | Checks and measures a song, which begins at order 0 unless you name another. It fails with `Damaged`, which says what's wrong and at which byte, `NoSuchOrder`, or `TooLong`, whose `excess` is `:rows` or `:unsettled_channels` (see [SPEED.md](SPEED.md)). |
| `song.length`, `song.loop_start` | Each is in rows and in frames. After `length`, the song ends, or carries on from `loop_start`. |
| `song.frame_of(row)`, `song.row_around(frame)` | Convert between rows and frames. |
| `song.first_row_at(place)` | Finds when a row of an order is first heard, for a seek to a place in the grid. |
| `player.render(edit samples)` | Fills a buffer of even size with 16-bit stereo, and returns the number of frames. It goes round the loop forever, or returns fewer at the song's end. |
| `player.seek(row)`, `player.seek_frame(frame)` | Go anywhere, on any lap of the loop, or fail with `OutsideSong`. In a song with no loop, `seek_frame(song.length.frames)` leaves the player ended, as playing there does. |
| `player.cue(target, row, wait, fade_ms)` | Changes to a row of any song when the wait is over, and returns the row and frame at which it will. It fails with `OutsideSong` or `OtherSampleRate`. |
| `player.cue_time()`, `player.cancel_cue()` | Give that answer again, or none if no cue waits, and cancel the cue. |
| `player.set_muted(channel, is_muted)`, `player.is_muted(channel)` | Mute or unmute a channel from 0 to 255, and ask what was last set. |
| `player.song`, `row`, `tick`, `frame()`, `place()`, `has_ended()` | Say where the player is. |
| `player.channels()` | Returns each channel's pitch, volume and effect memory. |
| `score.pack()` | Writes a song in the format that [FORMAT.md](FORMAT.md) describes. src/score.stet has the fields. |

Rows are numbered as they're heard, so each play of a repeat and each lap of the loop has new ones. [NOTES.md](NOTES.md) has the finer rules of the effects.

**A warning for composers:** a jump that leaves a repeat gives up its count, even if the song jumps back in. So a repeat that makes such a detour on every play never finishes. That's a real endless loop, and nothing after it is heard.

## Sections and cues
A section is a song that's loaded from another of its file's orders. It has its own length and loop, and its rows and frames count from 0.

```stet
calm = Frozen.of(Song.load(bytes, 48_000))
battle = Frozen.of(Song.load(bytes, 48_000, first_order: 2))
var player = Player.new(calm)

// Go to the battle's row 0 on the next beat, while the calm loop fades out over 100 ms.
time = player.cue(battle, 0, :grid(4), 100)
Console.print("the battle begins at frame {time.frames}")
```

`:grid(n)`, from 1 to 256, waits for the next row whose number in its pattern is a multiple of n, and for at most 256 rows. `:end` waits until the song next comes round, as it does at a restart. A change of speed or tempo can move `loop_start` and `length`, but never moves those rows. Either one also waits until an earlier cue's fade finishes or the song that it's fading ends, and is taken at the song's end if that comes first. The fade is from 2 to 10,000 ms. If the target would end sooner, the fade is shortened to fit, so the old song has faded out by then.

Keep calling `render`, which changes songs on that very frame. After it, all that the player reports is the target's. A new cue replaces the one that waits, and a seek cancels it and cuts any fade.

**A long fade can double or cancel a held note.** The target begins its waves afresh and at full level, so that its first beat isn't softened. If the old song is holding the same note, as it may be when you cue within one song, the two can add up to twice its level, which clips in a loud song, or nearly cancel. A short fade keeps that brief.

Since `render` frees nothing, a player holds on to a song that has faded out until your next `cue`, `cancel_cue` or seek. Those calls may allocate or free memory.

## Muting
```stet
drums: u8 = 3
var player = Player.new(calm)
player.set_muted(drums, true)  // Nothing has been rendered, so the level begins without them.

// Later, as often as you like:
player.set_muted(drums, not is_enemy_near)
```

A change begins with the next buffer and takes 2 ms, so that it doesn't click. It's whole at once if no frame has been rendered since the player was made, last sought or ended, and a seek or the player's end finishes it. A player whose waiting cue is taken at its song's end hasn't ended. A muted channel plays on unheard, so it comes back in step.

Mutes belong to the player. They last through laps, seeks and cues, and apply to both songs of a fade. You can mute a channel that only a later song has.

## The demo
It plays the tune in demo/tune.stet, or a packed song that you name after the output, into a WAV file.

    stet build demo/main.stet -o tmp/demo
    tmp/demo tmp/tune.wav

## Speed
On one 2.1 GHz core, a four-minute song of 8 channels loads in 0.6 ms, a seek takes 1 µs, and a second of sound takes 0.07 ms. [SPEED.md](SPEED.md) has more measurements, and the limit on a song's `:unsettled_channels`, which few songs meet.

## What's proved
`stet prove --list-claims` lists the claims. Two gaps run through them all, and are only tested:
- **What the sound is.** The proofs say where a player is and what its channels hold, but not what samples that makes.
- **What a song means.** The proofs take the song as it was read, and two functions as the definition of playing it: `Flow.next` says which row follows another, and `track.of_row` takes one channel through the rows. They don't show that these, or the reader, follow FORMAT.md and NOTES.md.

### Songs
- **A song is given a loop only if it never ends.** Its places, repeat counts, speeds and tempos recur from `loop_start.rows` on, from no earlier row, and in no shorter lap. A song with no loop ends after exactly `length.rows`.
- **A counted repeat isn't mistaken for the loop.** The proved part is that coming back to a row with another count isn't taken for it. That the plays are counted, so that the repeat finishes, is only tested.
- **Frames are exact.** `length`, `loop_start`, `frame_of`, `row_around` and `frame()` all count the frames of the rows that are played, and every lap has as many. A tick is within half a frame of 2.5 / tempo seconds.
- **A section begins at the top of its order.** All that's proved of a song holds for a section too.
- **A song that loads is no longer than `max_rows`,** which is 100,000 if you leave it out. A loop counts once.
- **A song is only refused for its `:rows` if it has more than `max_rows`** (or 2^40). Within that many, a song that ends is only refused as `Damaged` or for `NoSuchOrder`. One that loops can also be refused for its `:unsettled_channels`.

### Playing and seeking
- **`render` moves the player on by just the frames that it returns.** It fills the buffer unless the song ends with no cue waiting, and then the rest is silence.
- **Seeking matches playing.** After any mix of playing and seeking, on any lap, a player is at the place that playing from the start gives its row. Each of its channels has the pitch, volume and effect memory that playing gives that row and tick.
- **A seek lands where it's asked to.** `seek` goes to the first frame of the row, and `seek_frame` to that very frame, which may be the end of a song with no loop. They fail only for a point that's outside the song or past row 2^40, and then change nothing.
- **A saved position can be restored.** `seek_frame` accepts any `frame()` that a player of the same song reports, as far as row 2^40, even after the song has ended. It gives the row, tick, place, channels and `has_ended()` that the player had there.

### Cues
- **A cue answers with the first row that its wait allows,** counting from the player's frame, or from the end of a running fade. If there's no such row, it answers with the song's length. It fails just when the target hasn't the row or has another sample rate, and then changes nothing.
- **A change of speed or tempo never moves an end.** `:end` allows just the rows at which the song's places and repeat counts come back to the top of their loop. Two songs that begin at the same order, with the same orders, jumps, repeats and restart, have the same such rows, on every lap.
- **A cue is taken on exactly the frame that it answered,** whatever the buffers' sizes. Until then, `cue_time()` gives that answer. On that frame, the player has the row, frame, place and channels of a new one that has sought the target's row, and it plays on from there.
- **A fade runs until its level is 0 or its old song ends, unless you seek.** Its slope takes the time that you ask for, or all the frames that the target has left if that's less. Each frame that `render` returns moves it on by one. It's over by the time that the target ends or another cue is taken, and once it's over it holds no cue back. That the samples follow its level is only tested.
- **No cue waits after `cancel_cue`, or after a seek that succeeds.** The seek also stops any fade.

### Muting
- **Muting changes nothing else that a player reports.** All that's proved here holds whatever is muted. With or without a change of mute, the next buffer gets as many frames, and leaves the same row, tick, frame, place, channels, `has_ended()` and `cue_time()`.
- **A mute lasts until you change it,** through rendering, seeks and cues. None is set at first, and setting one leaves the others alone.
- **A change of mute moves evenly, and takes at most 2 ms.** The player keeps a share for each channel, from 0 for muted to 1 for heard. Each frame that `render` returns moves it one equal step, from where it is. A seek that succeeds finishes the change, and so does a `render` that leaves the player ended. It's whole at once if no frame has been rendered since either, or since the player was made. That the samples follow the shares is only tested.

### Safety and speed
- **No song can make the player panic or run forever.** For any bytes, loading, seeking, cueing, muting, rendering and asking where the player is all come to an end, without a panic. That leaves out running out of memory, and the checks in the next section.
- **Each call steps through only so many rows,** whatever the song and whichever the lap. That's fewer than 32 for `seek`, 64 for `seek_frame` and 420 for `cue`. For a load it's at most 13 million, or 130 times `max_rows` if you raise that. How long the calls take, with their other work, is only measured (see [SPEED.md](SPEED.md)).
- **`render` and `set_muted` never allocate or free memory,** even as a cue is taken, so they suit an audio callback. That doesn't cover a JavaScript build.

`stet add` still reports one call of `panic`, which is the count below, and four loops, since it doesn't use the claims that show that they end.

## What's checked at run time
- `render` panics if its buffer's size is odd.
- A sample rate, a grid or a fade that's outside its range is a caller's mistake, and panics. `Grid.of(n)` and `FadeMs.of(ms)` test one first.
- `frame()`, `cue` and `render` panic if the count of frames or of rows outgrows an Int. From the furthest seek, that takes over 60,000 years of playing.
- `Channel.play`, which the player doesn't call, panics if its cell names an instrument that it isn't given.

## What's only tested
- That `Flow.next` and `track.of_row` do what FORMAT.md and NOTES.md say. They, and the fields that `channels()` returns, are compared on random songs with a plain player that goes tick by tick (src/model.tests).
- That a counted repeat finishes, even with jumps inside it. Random songs with no restart and no jump back have to end (src/shape.tests).
- That a song is read as it was written, and which songs are refused as damaged, for a missing order or for their unsettled channels.
- How much time and memory a load takes (src/drift.tests and test/unsettled.stet check the passes and their limit, and test/load_time.sh times the slowest songs that we know of), and the answers of `first_row_at`.
- That a song's ends are the very rows at which it would come round to its `loop_start` if none of its rows set a speed or a tempo. They're compared on random songs with those of the song with such changes removed (src/cue.tests).
- How a fade sounds, and that the target sounds as it would on a new player. Random cues, cancels, seeks and buffers are compared, sample for sample, with a plain player (src/jukebox.tests).
- How a mute sounds. Once the shares stop, the samples are compared exactly with those of the song without the muted channels' cells. Random changes of mute, among cues, seeks and buffers, are compared sample for sample with that plain player.
- The values of the samples: wave shapes, tuning, levels, the lack of clicks, the silence of a bank's spare lanes, and that buffer sizes make no difference. The vector code is compared exactly with a plain version, which takes one channel and one sample at a time (src/plain.tests).
