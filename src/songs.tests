// Songs for the tests of every module.
import random
import ./score { Cell, Count, Effect, Instrument, Note, Pattern, Place, Plays, Row, Score, Wave }
import ./song { Song }
import ./timing { SampleRate }

pub fn loaded(written: Score, sample_rate: SampleRate, first_order: Int = 0) -> Frozen<Song> {
  Frozen.of(Song.load(written.pack(), sample_rate, first_order: first_order))
}

// A song of two channels that plays each of the patterns once.
pub fn song_of(patterns: [List<Row>], restart: u8? = none) -> Score {
  Score {
    channel_count: 2,
    instruments: [Instrument { wave: :square }, Instrument { wave: :sine, volume: 200, fade: 3 }],
    patterns: patterns.map(rows => Pattern { rows }),
    orders: List.filled_by(patterns.size, i => u8(i)),
    restart,
  }
}

// Like `song_of`, but with one channel and one instrument.
pub fn solo(
  patterns: [List<Row>],
  restart: u8? = none,
  instrument: Instrument = Instrument { wave: :square },
  gain: u8 = 64,
) -> Score {
  Score { ..song_of(patterns, restart), channel_count: 1, instruments: [instrument], gain }
}

pub fn blank(count: Size) -> List<Row> { List.filled(count, Row {}) }

pub fn strike(note: Note) -> Row { Row { cells: [Cell { channel: 0, note }] } }

pub fn jump_to(order: u8, row: u8) -> Row { Row { exit: :jump(Place { order, row }) } }

// An empty row inside these repeats.
pub fn repeated(plays: List<Plays>) -> Row {
  Row { repeats_begun: u8(plays.size), repeats_ended: plays }
}

// A song that has every part of the format.
pub fn sampler() -> Score {
  song_of(
    patterns: [
      [
        Row {
          speed: 3,
          tempo: 140,
          cells: [Cell { channel: 0, note: 60, effect: :arpeggio(4, 7) }],
        },
        Row {
          cells: [Cell { channel: 1, note: 48, instrument: 1, volume: 90 }],
          exit: :next_order,
        },
        Row { exit: :stop },
      ],
      [
        Row { repeats_begun: 2, cells: [Cell { channel: 0, effect: :slide_up(3) }] },
        Row { repeats_ended: [2], cells: [Cell { channel: 1, effect: :vibrato(5, 9) }] },
        Row { repeats_ended: [3], cells: [Cell { channel: 0, effect: :slide_down(0) }] },
        jump_to(2, 1),
      ],
      [
        Row {},
        Row { cells: [Cell { channel: 0, note: 72, effect: :glide(20) }] },
        Row {
          cells: [
            Cell { channel: 0, effect: :volume_down(7) },
            Cell { channel: 1, effect: :volume_up(9) },
          ],
        },
      ],
    ],
    restart: 1,
  )
}

// A level's music in one file: an intro and a calm loop, a battle loop, and a fanfare that ends.
pub fn level_music() -> Score {
  battle: List<Row> = [
    Row { ..strike(72), tempo: 150 },
    Row { repeats_begun: 1, cells: [Cell { channel: 0, effect: :slide_up(8) }] },
    Row { repeats_ended: [2] },
    jump_to(2, 0),
  ]

  patterns: List<List<Row>> = [
    [strike(60), Row {}],
    [strike(64)] + blank(6) + [jump_to(1, 0)],
    battle,
    [strike(84), Row {}, Row {}],
  ]

  solo(patterns, instrument: Instrument { wave: :sine })
}

// A small song that's crowded with repeats, jumps and effects.
pub fn random_song(seed: u32, channel_count: Count = 3) -> Score {
  var rng = random.new(seed)
  sizes = List.filled_by(1 + rng.below(4), _ => 1 + rng.below(12))
  orders = List.filled_by(1 + rng.below(8), _ => u8(rng.below(sizes.size)))
  order_sizes = orders.map(pattern => sizes[pattern])
  Score {
    channel_count,
    instruments: Wave.all.map(wave => Instrument {
      wave,
      volume: any_byte(edit rng),
      fade: u8(rng.below(3) * rng.below(4)),
      pan: any_byte(edit rng),
    }),
    patterns: sizes.map(size => random_pattern(edit rng, size, order_sizes, channel_count)),
    orders,
    restart: if rng.below(3) > 0 { u8(rng.below(orders.size)) } else { none },
    speed: u8(1 + rng.below(6)),
    tempo: u8(200 + rng.below(56)),
  }
}

// A random song with no jumps and no restart, in which each order has a pattern to itself.
pub fn straight_song(seed: u32) -> Score {
  written = random_song(seed)
  var straight = song_of(written.orders.map(pattern => written.patterns[pattern].rows))
  for edit pattern in straight.patterns {
    for edit row in pattern.rows { (row.exit, row.cells) = (:next_row, []) }
  }

  straight
}

// A straight song in which a third of the rows jump within their order. `target` is given a row and
// a random one, and says where to. There's no jump if that's past the end of the pattern.
pub fn jumpy_song(seed: u32, target: fn(Int, Int) -> Int) -> Score {
  var written = straight_song(seed), rng = random.new(seed)
  for order, edit pattern in written.patterns {
    size = pattern.rows.size
    for number, edit row in pattern.rows {
      to = target(number, rng.below(size))
      if to < size and rng.below(3) == 0 { row.exit = jump_to(u8(order), u8(to)).exit }
    }
  }

  written
}

fn random_pattern(
  edit rng: random.Rng,
  size: Int,
  order_sizes: [Int],
  channel_count: Count,
) -> Pattern {
  var rows = List<Row>(), open = 0
  for number in 0..size {
    var row = Row {}
    while open < 3 and rng.below(4) == 0 {
      row.repeats_begun += 1
      open += 1
    }

    while open > 0 and (number == size - 1 or rng.below(3) == 0) {
      row.repeats_ended.push(u8(1 + rng.below(4)))
      open -= 1
    }

    if rng.below(12) == 0 { row.speed = u8(1 + rng.below(7)) }
    if rng.below(12) == 0 { row.tempo = u8(150 + rng.below(106)) }
    order = rng.below(order_sizes.size)
    row.exit = match rng.below(60) {
      0 => :stop
      1 | 2 => :next_order
      3..=5 => :jump(Place { order: u8(order), row: u8(rng.below(order_sizes[order])) })
      else => :next_row
    }

    for channel in 0..channel_count {
      if rng.below(2) == 0 { row.cells.push(random_cell(edit rng, u8(channel))) }
    }

    rows.push(row)
  }

  Pattern { rows }
}

fn random_cell(edit rng: random.Rng, channel: u8) -> Cell {
  var cell = Cell { channel }
  if rng.below(3) == 0 { cell.note = any_byte(edit rng) / 2 }
  if rng.below(5) == 0 { cell.instrument = u8(rng.below(Wave.all.size)) }
  if rng.below(5) == 0 { cell.volume = any_byte(edit rng) }
  amount = any_byte(edit rng)
  effects: List<Effect> = [
    :arpeggio(amount / 16, amount % 16),
    :slide_up(amount),
    :slide_down(amount),
    :glide(amount),
    :vibrato(amount / 16, amount % 16),
    :volume_up(amount),
    :volume_down(amount),
  ]

  cell.effect = effects.get(rng.below(9))
  cell
}

// It's often 0, small or 255.
fn any_byte(edit rng: random.Rng) -> u8 {
  match rng.below(8) {
    0 | 1 => 0
    2 | 3 => u8(rng.below(16))
    4 => 255
    else => u8(rng.below(256))
  }
}
