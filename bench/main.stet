// Times loading, seeking, cueing, muting and rendering, on songs in which every channel is busy on
// every row, and on some whose channels take many laps to settle.
import random
import tracker { Cell, Count, Effect, Instrument, Pattern, Player, Plays, Row, Score, Song, Wave }

const sample_rate = 48_000

// Each order has 256 rows, which are played `plays` times.
fn busy_song(channel_count: Count, order_count: Count, plays: Plays) -> Score {
  var rng = random.new(1)
  effects: List<Effect> = [
    :arpeggio(4, 7),
    :slide_up(3),
    :glide(9),
    :vibrato(5, 4),
    :volume_down(1),
  ]
  patterns = List.filled_by(order_count, _ => {
    var rows = List.filled_by(256, _ => Row {
      cells: List.filled_by(channel_count, channel => Cell {
        channel: u8(channel),
        note: u8(36 + rng.below(48)),
        instrument: u8(channel % Wave.all.size),
        effect: rng.choice(effects),
      }),
    })

    rows[0].repeats_begun = 1
    rows[255].repeats_ended = [plays]
    Pattern { rows }
  })

  Score {
    channel_count,
    instruments: Wave.all.map(wave => Instrument { wave }),
    patterns,
    orders: List.filled_by(order_count, i => u8(i)),
    restart: 0,
    gain: 8,
  }
}

// A loop of 16,320 rows, in which some notes from the intro creep upward for a thousand laps.
fn drifting_song(held_notes: Count) -> Score {
  var top = List.filled(64, Row {}), intro = Row { speed: 1 }
  for number in 0..held_notes {
    channel = u8(number)
    intro.cells.push(Cell { channel, note: 60 })
    top[0].cells.push(Cell { channel, effect: :slide_up(2) })
    top[1].cells.push(Cell { channel, effect: :glide(1) })
  }

  Score {
    channel_count: 16,
    instruments: [Instrument { wave: :saw }],
    patterns: [
      Pattern { rows: [intro] },
      Pattern { rows: top },
      Pattern { rows: List.filled(64, Row {}) },
    ],
    orders: [0, 1] + List.filled(254, u8(2)),
    restart: 1,
    gain: 8,
  }
}

// Returns how long the work takes, on average.
fn time<E>(runs: Int, work: fn() fails E) -> Duration fails E {
  start = Clock.monotonic()
  for _ in 0..runs { work() }
  (Clock.monotonic() - start) / runs
}

fn measure(score: Score, max_rows: Size = 100_000) {
  bytes = score.pack()
  start = Clock.monotonic()
  song = Frozen.of(Song.load(bytes, sample_rate, max_rows))
  load = Clock.monotonic() - start

  var player = Player.new(song), rng = random.new(2), buffer = [i16(0); 2 * 480]
  rows = song.length.rows
  seek = time(1000, () => player.seek_frame(rng.below(song.length.frames)))
  later_seek = time(10, () => player.seek(rows + rng.below(1000 * rows)))
  render = time(10, () => {
    for _ in 0..100 { _ = player.render(edit buffer) }
  })

  cue = time(1000, () => { _ = player.cue(song, rng.below(1000 * rows), :grid(4), 100) })

  // A cue takes longest when it has to look 256 rows ahead, as it does here in a busy song.
  player.seek_frame(1)
  widest_cue = time(1000, () => {
    _ = player.cue(song, rng.below(1000 * rows), :grid(256), 100)
  })

  player.seek(0)
  _ = player.cue(song, 1, :grid(1), 10_000)
  fade = time(10, () => {
    for _ in 0..100 { _ = player.render(edit buffer) }
  })

  last_sample = buffer[959]

  // Muting takes longest when every channel changes before every buffer.
  player.seek(0)
  muting = time(10, () => {
    for i in 0..100 {
      for channel in 0..score.channel_count { player.set_muted(u8(channel), i % 2 == 0) }
      _ = player.render(edit buffer)
    }
  })

  minutes = song.length.frames / sample_rate / 60
  Console.print(
    "{score.channel_count} channels, {rows} rows, {minutes} minutes, {bytes.size} bytes"
  )
  Console.print("  load {load}, seek {seek}, seek to a later lap {later_seek}")
  Console.print("  cue {cue}, cue on the widest grid {widest_cue}")
  Console.print("  a second of sound {render}, of a fade {fade} (last sample {last_sample})")
  Console.print("  a second of changing every mute {muting}")
}

fn main() {
  measure(busy_song(8, 8, 1))
  measure(busy_song(32, 32, 4))
  measure(busy_song(32, 64, 64), max_rows: 1 << 20)
  measure(busy_song(256, 256, 1))  // The largest file that has no repeats.
  measure(Score { ..busy_song(8, 8, 1), speed: 1, tempo: 255 })  // The shortest rows.
  measure(drifting_song(1))
  measure(drifting_song(16))
}
