# tracker
This package plays pattern-based game music. You give it a song as packed bytes, and it fills your game's audio buffer with 16-bit stereo sound. It finds the song's length and its true loop as it loads, and can then go to any point in microseconds. A game can also change from one piece of music to another on the beat, and mute any channel.

Songs are in the package's own format, which [FORMAT.md](FORMAT.md) describes. It doesn't read MOD, XM or IT files.

## The words used here
- A **pattern** is a grid of music. Each column is a **channel**, which plays one note at a time.
- A **row** of a pattern can strike notes and apply effects, such as slides, arpeggios and vibrato. It can also change the tempo, jump to another row, or begin or finish a counted repeat.
- An **order** is one entry in the song's list of patterns to play. After the last order, the song ends, or goes back to the order that's its **restart**.
- A **tick** is the step in which effects move, and lasts 2.5 / tempo seconds. A song's **speed** is the number of ticks in a row.
- A **frame** is one sample for the left speaker and one for the right. The sample rate is the number of frames in a second, from 8,000 to 384,000.
- A **lap** is one time round the song's endless loop.

The calls number rows from 0 as they're heard, so each play of a repeat and each lap has new numbers. A **place** says where a row is written, by its order and its row in that pattern.

## Playing a song
Add the package with `stet add PATH/TO/THIS/FOLDER music/tracker`. Then load a song, make a player for it, and call `render` whenever the game needs more sound.

```stet
import music/tracker { Cell, Instrument, Pattern, Player, Row, Score, Song }

// A game would read these bytes from a file.
fn packed_song() -> List<u8> {
  // A chord, and then two rows that are played three times.
  rows: List<Row> = [
    Row { cells: [Cell { channel: 0, note: 60, effect: :arpeggio(4, 7) }] },
    Row { repeats_begun: 1, cells: [Cell { channel: 0, effect: :slide_up(8) }] },
    Row { repeats_ended: [3], cells: [Cell { channel: 0, effect: :vibrato(8, 4) }] },
  ]

  Score {
    channel_count: 1,
    instruments: [Instrument { wave: :pulse }],
    patterns: [Pattern { rows }],
    orders: [0, 0],
    restart: 1,
  }.pack()
}

fn main() {
  song = Frozen.of(Song.load(packed_song(), 48_000))
  Console.print("{song.length.rows} rows, {song.length.frames} frames")
  if song.loop_start is some(start) { Console.print("loops from row {start.rows}") }

  // This buffer holds 10 ms of sound, with the left and right samples in turn.
  var player = Player.new(song), buffer = [i16(0); 2 * 480]
  for _ in 0..500 {
    // A game does this in its audio callback, and gives the buffer to the sound device.
    _ = player.render(edit buffer)
    if player.has_ended() { break }
  }

  Console.print("after 5 s, the player is on row {player.row}")
}
```
```text
14 rows, 80640 frames
loops from row 7
after 5 s, the player is on row 41
```

`render` goes round the loop forever, and returns the number of frames that it wrote. If the song ends, it fills the rest of the buffer with silence. Any number of players can share one song.

**Keep the beat by `player.row` or `player.frame()`, and not by your own clock.** Each tick is rounded to a whole number of frames, and the differences add up. Four minutes at tempo 140 last 0.15 s longer at 44,100 frames a second, and 0.04 s less at 48,000.

**Only raise `max_rows` for a song that you trust.** A load refuses a song of more than 100,000 rows, unless you pass another limit. A few bytes of nested repeats can ask for more rows than there's time or memory for.

**Composers should take care with a jump out of a repeat.** It gives up the repeat's count, even if the song jumps back in. So a repeat that makes such a detour on every play never finishes, and nothing after it is heard.

## Changing songs on the beat
One file can hold several pieces of music. A **section** is a song that's loaded from the top of any of the file's orders. It has its own length and loop, and its rows and frames count from 0. A **cue** tells a player to change to a row of any song, while the old one fades out.

```stet
import music/tracker { Cell, Instrument, Pattern, Place, Player, Row, Score, Song }

// Eight rows that hold a note, and then jump back to the top of their order.
fn held_note(note: u8, order: u8) -> Pattern {
  var rows = List.filled(8, Row {})
  rows[0].cells = [Cell { channel: 0, note }]
  rows[7].exit = :jump(Place { order, row: 0 })
  Pattern { rows }
}

fn main() {
  bytes = Score {
    channel_count: 1,
    instruments: [Instrument { wave: :saw }],
    patterns: [held_note(48, order: 0), held_note(67, order: 1)],
    orders: [0, 1],
  }.pack()

  calm = Frozen.of(Song.load(bytes, 48_000))
  battle = Frozen.of(Song.load(bytes, 48_000, first_order: 1))
  var player = Player.new(calm), buffer = [i16(0); 2 * 480]
  _ = player.render(edit buffer)

  // Go to the battle's row 0 on the next beat of four rows, with a fade of 100 ms.
  time = player.cue(battle, 0, :grid(4), 100)
  Console.print("the battle begins at row {time.rows}, frame {time.frames}")
  while player.cue_time() is not none { _ = player.render(edit buffer) }
  Console.print("the player is now in order {player.place().order}")
}
```
```text
the battle begins at row 4, frame 23040
the player is now in order 1
```

`:grid(n)`, from 1 to 256, waits for the next row whose number in its pattern is a multiple of n. `:end` waits until the song next **comes round**, which is when it's back at the top of its loop, as at a restart. Either one first waits until an earlier cue's fade is over or that fade's old song ends. If the player's own song ends first, the cue is taken there. A fade is from 2 to 10,000 ms, and is shortened if the new song would end sooner.

`render` changes songs on the very frame that `cue` answered, and from then on, all that the player reports is about the new song. A new cue replaces the one that waits, and a seek cancels it and cuts any fade.

**A long fade can double or cancel a held note.** The new song begins its waves afresh and at full level. If the old song is holding the same note, as it may be when you cue within one song, the two can nearly cancel, or add up to twice the level, which clips in a loud song. A short fade keeps that brief.

**Cues and seeks may allocate or free memory, and `render` never does.** So a player holds on to a song that has faded out until your next `cue`, `cancel_cue` or seek.

## Muting a channel
```stet
import music/tracker { Cell, Instrument, Pattern, Player, Row, Score, Song }

const drums: u8 = 1

fn main() {
  beat = Row { cells: [Cell { channel: drums, note: 80 }] }
  bytes = Score {
    channel_count: 2,
    instruments: [Instrument { wave: :noise, fade: 40 }],
    patterns: [Pattern { rows: [beat] }],
    orders: [0],
    restart: 0,
  }.pack()

  var player = Player.new(Frozen.of(Song.load(bytes, 48_000))), buffer = [i16(0); 2 * 480]
  for is_enemy_near in [false, true] {
    player.set_muted(drums, not is_enemy_near)
    _ = player.render(edit buffer)
    Console.print(if buffer.all(sample => sample == 0) { "silence" } else { "drums" })
  }
}
```
```text
silence
drums
```

A change begins with the next buffer and takes 2 ms, so that it doesn't click. It's whole at once if no frame has been rendered since the player was made, last sought or ended, and a seek or the player's end finishes it. A muted channel plays on unheard, so it comes back in step.

Mutes belong to the player, which has none at first. They last through laps, seeks and cues, and apply to both songs of a fade. You can mute any channel from 0 to 255, even one that only a later song has.

## The calls
| Call | What it does |
|-|-|
| `Song.load(bytes, sample_rate, max_rows, first_order)` | Checks and measures a song, which begins at order 0 unless you name another. It fails with `Damaged`, which says what's wrong and at which byte, `NoSuchOrder`, or `TooLong`. |
| `song.length`, `song.loop_start` | Each is in rows and in frames. After `length`, the song ends, or carries on from `loop_start`. |
| `song.frame_of(row)`, `song.row_around(frame)` | These convert between rows and frames. |
| `song.first_row_at(place)` | Finds the row at which a place is first heard. |
| `player.render(edit samples)` | Fills a buffer of even size. |
| `player.seek(row)`, `player.seek_frame(frame)` | These go to any point on any lap, as far as row 2^40, or fail with `OutsideSong`. Seeking the frame at which a song ends leaves the player ended. |
| `player.cue(target, row, wait, fade_ms)` | Returns when the change will be made, or fails with `OutsideSong` or `OtherSampleRate`. |
| `player.cue_time()`, `player.cancel_cue()` | The first gives that answer again, or none if no cue waits. The second cancels the cue, but not a running fade. |
| `player.set_muted(channel, is_muted)`, `player.is_muted(channel)` | These set a mute, and say what was last set. |
| `player.song`, `row`, `tick`, `frame()`, `place()`, `has_ended()` | These say where the player is. |
| `player.channels()` | Returns each channel's pitch, volume and effect memory, which is the last amount of each effect. |
| `score.pack()` | Turns a song into bytes. src/score.stet has the fields. |

The demo plays the tune in demo/tune.stet, or a packed song that you name after the output, into a WAV file.

    stet build demo/main.stet -o tmp/demo
    tmp/demo tmp/tune.wav

[NOTES.md](NOTES.md) has the finer rules of loops, effects, cues and mutes. [SPEED.md](SPEED.md) has measurements, and the limit behind a `TooLong` whose `excess` is `:unsettled_channels` and not `:rows`. You don't need either to begin.

## What's proved
The proofs say where a player is and what its channels hold, but not what samples that makes. They take the song as it was read, and two plain functions, `Flow.next` and `track.of_row`, as the definition of playing it. `stet prove --list-claims` lists the claims.

- **The length and the loop are exact.** A song is given a loop only if it never ends, and that loop is the earliest and shortest in which its places, repeat counts, speeds and tempos recur. Coming back to a row with another repeat count isn't mistaken for it. Every count of frames is that of the rows that are played, and a tick is within half a frame of its time. All of this holds for sections too.
- **`max_rows` is exact.** A song that loads has no more rows than that, counting its loop once. One is only refused for its `:rows` if it has more (or more than 2^40, which no song may). Within the limit, a song that ends is only refused as `Damaged` or for `NoSuchOrder`.
- **`render` moves the player on by just the frames that it returns.** It fills the buffer unless the song ends with no cue waiting, and then the rest is silence.
- **Seeking matches playing.** A seek lands just where it's asked to, with the place and the channels that playing from the start gives. Any frame that a player reports can be sought, as far as row 2^40. A seek cancels any cue and stops any fade.
- **A cue answers with the first row that its wait allows,** or else with the song's length. It's taken on exactly that frame, whatever the buffers' sizes, and the player is then where a seek in the new song would leave it. Speeds and tempos never move the rows at which a song comes round.
- **A fade runs until its level is 0 or its old song ends, unless you seek.** Its slope takes the time that you ask for, or all that the new song has left if that's less. It's over before the next cue is taken, and then holds no cue back.
- **A seek or a cue that fails changes nothing.** It only fails for a point that's outside the song or past row 2^40, or for a target with another sample rate.
- **Muting changes nothing else that a player reports,** and a mute lasts until you change it. Each channel has a share, from 0 for muted to 1 for heard, which moves in equal steps and takes at most 2 ms. It changes at once in the cases that are given above.
- **No bytes can make a load or a player panic or run forever,** apart from running out of memory and the checks below.
- **Each call steps through only so many rows,** whichever the lap. That's fewer than 32 for `seek`, 64 for `seek_frame` and 420 for `cue`. For a load it's at most 13 million, or 130 times `max_rows` if you raise that.
- **`render` and `set_muted` never allocate or free memory,** so they suit an audio callback. That doesn't cover a JavaScript build.

## What's only tested
- **The sound is only tested.** That covers the waves, tuning and levels, the lack of clicks, that buffer sizes make no difference, and that the samples follow a fade's level and a channel's share. Random songs, seeks, cues and mutes are compared sample for sample with plain players (src/plain.tests and src/jukebox.tests).
- **What a song means is only tested.** That covers reading it as it was written, which songs are refused as damaged or for their orders or channels, that a counted repeat finishes, and the answers of `first_row_at`. The two plain functions, and the fields of `channels()`, are compared with a model that goes tick by tick (src/model.tests).
- **Tests show that a song comes round where it would reach its loop point** if none of its rows set a speed or a tempo.
- **The examples above are run** by test/readme.sh, which checks what they print.
- **Time and memory are only measured.** test/load_time.sh times the slowest loads that we know of.

## What's checked at run time
- `render` panics if its buffer's size is odd.
- A sample rate, a grid or a fade that's outside its range panics. `Grid.of(n)` and `FadeMs.of(ms)` test one first.
- `frame()`, `cue` and `render` panic if the count of frames or rows outgrows an Int, which takes over 60,000 years of playing. This is the one call of `panic` that `stet add` reports. It also reports four loops, since it doesn't use the claims that show that they end.
- `Channel.play`, which the player doesn't call, panics if its cell names an instrument that it isn't given.
