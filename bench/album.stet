// Makes up a game's soundtrack: 40 songs of 2 to 10 minutes, and one of an hour.
import random { Rng }
import tracker { Cell, Effect, Instrument, Pattern, Row, Score, Tempo, Wave }

const pattern_rows = 64

// How the last channel holds its note from lap to lap, in the few songs where it does.
type Drone = vibrato | slide

pub fn packed_songs() -> List<List<u8>> {
  List.filled_by(41, number => {
    var rng = random.new(number)
    seconds = if number == 40 { 3600 } else { 120 + rng.below(440) }
    drone: Drone? = match number % 16 {
      0 => :vibrato
      8 => :slide
      else => none
    }

    compose(edit rng, seconds, drone, has_loop: number % 7 != 6).pack()
  })
}

fn compose(edit rng: Rng, seconds: Int, drone: Drone?, has_loop: Bool) -> Score {
  channel_count = 8 + rng.below(25)
  instruments = List.filled_by(12, i => Instrument {
    wave: Wave.all[i % Wave.all.size],
    volume: u8(128 + rng.below(128)),
    fade: u8(if i == 0 { 0 } else { rng.below(4) }),
    pan: u8(rng.below(256)),
  })

  var patterns = List.filled_by(6 + seconds / 60, _ => {
    any_pattern(edit rng, channel_count, instruments.size, drone)
  })

  // Only the intro strikes the note that's held.
  if drone is not none {
    edit cells = patterns[0].rows[0].cells
    cells.retain(cell => cell.channel < channel_count - 1)
    cells.push(Cell { channel: u8(channel_count - 1), note: 45, instrument: 0 })
  }

  // An hour only fits in 256 orders if its rows are longer.
  speed: u8 = if seconds > 600 { 9 } else { 6 }
  var orders: List<u8> = [0], tempo: Tempo = 125, played = duration(patterns[0], edit tempo) * speed
  while played < Duration.from_seconds(seconds) {
    pattern = 1 + rng.below(patterns.size - 1)
    orders.push(u8(pattern))
    played += duration(patterns[pattern], edit tempo) * speed
  }

  restart: u8? = if has_loop { u8(1 + rng.below(min(orders.size - 1, 3))) } else { none }
  gain = u8(400 / channel_count)
  Score { channel_count, instruments, patterns, orders, restart, speed, gain }
}

fn any_pattern(edit rng: Rng, channel_count: Int, instrument_count: Int, drone: Drone?) -> Pattern {
  var rows = List.filled(pattern_rows, Row {})
  for channel in 0..channel_count {
    lowest_note = 30 + rng.below(40)
    for number, edit row in rows {
      if channel == channel_count - 1 and drone is some(kind) {
        if drone_effect(kind, number) is some(effect) {
          row.cells.push(Cell { channel: u8(channel), effect })
        }
      } else if rng.below(2) == 0 {
        row.cells.push(any_cell(edit rng, u8(channel), lowest_note, instrument_count))
      }
    }
  }

  if rng.below(2) == 0 { rows[0].tempo = u8(100 + rng.below(70)) }
  if rng.below(2) == 0 {
    var first = rng.below(32), size = 32
    for _ in 0..2 + rng.below(2) {
      rows[first].repeats_begun += 1
      rows[first + size - 1].repeats_ended.insert(0, 2)
      size /= 3
      first += rng.below(size)
    }
  }

  Pattern { rows }
}

fn drone_effect(drone: Drone, row: Int) -> Effect? {
  match drone {
    :vibrato => if row > 0 { :vibrato(5, 3) } else { none }
    :slide => if row == 63 { :slide_up(1) } else { none }
  }
}

fn any_cell(edit rng: Rng, channel: u8, lowest_note: Int, instrument_count: Int) -> Cell {
  var cell = Cell { channel }
  if rng.below(5) < 3 {
    cell.note = u8(lowest_note + rng.below(24))
    if rng.below(2) == 0 { cell.instrument = u8(rng.below(instrument_count)) }
    if rng.below(4) == 0 { cell.volume = u8(rng.below(256)) }
  }

  if cell.note is none or rng.below(3) == 0 {
    amount = u8(rng.below(12))
    effects: [Effect; 7] = [
      :arpeggio(amount / 2, amount),
      :slide_up(amount),
      :slide_down(amount),
      :glide(2 * amount),
      :vibrato(amount, amount / 2),
      :volume_up(amount),
      :volume_down(amount),
    ]

    cell.effect = rng.choice(effects)
  }

  cell
}

// At one tick a row. Only the first row changes the tempo, and each repeat is played twice.
fn duration(pattern: Pattern, edit tempo: Tempo) -> Duration {
  tempo = pattern.rows[0].tempo else tempo
  var rows = 0, depth = 0
  for row in pattern.rows {
    depth += row.repeats_begun
    rows += 1 << depth
    depth -= row.repeats_ended.size
  }

  2500ms * rows / tempo
}
