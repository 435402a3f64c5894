// A slow and plain player for the tests to compare with. It works on the score as it was written,
// and calls none of the package's code.
import ./channel { Channel }
import ./cue { Wait }
import ./score { Cell, Effect, Place, Row, Score }

pub data Control {
  order: Int,
  row: Int,
  speed: Int,
  tempo: Int,
  plays_done: Map<(Int, Int), Int>,  // By a repeat's last row, and which of that row's it is.
}

pub fn Control.place(self) -> Place { Place { order: u8(@order), row: u8(@row) } }

// Returns the control state of each row that's played, up to a limit.
pub fn controls(score: Score, limit: Int, first_order: Int = 0) -> List<Control> {
  var found = List<Control>()
  var now = Control {
    order: first_order,
    row: 0,
    speed: score.speed,
    tempo: score.tempo,
    plays_done: Map(),
  }

  while found.size < limit {
    row = rows_of(score, now.order)[now.row]
    if row.speed is some(speed) { now.speed = speed }
    if row.tempo is some(tempo) { now.tempo = tempo }
    found.push(now)
    if not move_on(score, edit now) { break }
  }

  found
}

fn rows_of(score: Score, order: Int) -> [Row] { score.patterns[score.orders[order]].rows }

// Returns false at the end of the song.
fn move_on(score: Score, edit now: Control) -> Bool {
  rows = rows_of(score, now.order)
  row = rows[now.row]
  for which, plays in row.repeats_ended {
    done = (now.plays_done.swap_remove((now.row, which)) else 0) + 1
    if done < plays {
      now.plays_done[(now.row, which)] = done
      now.row = opening_bracket(rows, now.row, which)
      return true
    }
  }

  if row.exit is :stop { return false }
  if row.exit is :next_row and now.row + 1 < rows.size {
    now.row += 1
    return true
  }

  // A repeat's count lasts for as long as the song stays between its brackets.
  now.plays_done.retain(((last_row, which), _) => {
    row.exit is :jump(place)
      and place.order == now.order
      and opening_bracket(rows, last_row, which) <= place.row <= last_row
  })

  if row.exit is :jump(place) {
    (now.order, now.row) = (Int(place.order), Int(place.row))
  } else if now.order + 1 < score.orders.size {
    (now.order, now.row) = (now.order + 1, 0)
  } else {
    restart = score.restart else return false
    (now.order, now.row) = (Int(restart), 0)
  }

  true
}

fn opening_bracket(rows: [Row], last_row: Int, which: Int) -> Int {
  var row = last_row, unmatched = which + 1 - rows[last_row].repeats_begun
  while unmatched > 0 {
    row -= 1
    unmatched += rows[row].repeats_ended.size - rows[row].repeats_begun
  }

  row
}

// Returns the number of rows before the song ends or a control state comes again, and the row that
// first had that state.
pub fn shape(score: Score, first_order: Int = 0) -> (Int, Int?) {
  var limit = 16
  loop {
    all = controls(score, limit, first_order)
    var seen = Map<(Int, Int, Int, Int, List<((Int, Int), Int)>), Int>()
    for row, now in all {
      counts = now.plays_done.map((repeat, done) => (repeat, done)).sorted()
      first_seen = seen.get_or_insert((now.order, now.row, now.speed, now.tempo, counts), row)
      if first_seen < row { return (row, first_seen) }
    }

    if all.size < limit { return (all.size, none) }
    limit *= 4
  }
}

pub data Voice {
  instrument: Int = 0,
  pitch: Int = 60 * 64,
  target: Int = 60 * 64,
  volume: Int = 0,
  vibrato_phase: Int = 0,

  // The last amounts of the arpeggio (two), slide, glide, vibrato (two) and volume slide.
  memory: [Int; 7] = [0; 7],
}

// Plays the song one tick at a time, and returns every channel as it is on each tick of each row.
pub fn ticks(score: Score, row_limit: Int, first_order: Int = 0) -> List<List<List<Voice>>> {
  var voices = List.filled(score.channel_count, Voice {}), rows = List<List<List<Voice>>>()
  for now in controls(score, row_limit, first_order) {
    cells = rows_of(score, now.order)[now.row].cells
    for cell in cells { read_cell(score, cell, edit voices[cell.channel]) }

    var row = List<List<Voice>>()
    for _ in 0..now.speed {
      row.push(voices)
      for channel in 0..voices.size {
        effect = cells.first_where(cell => cell.channel == channel)?.effect
        end_tick(score, effect, edit voices[channel])
      }
    }

    rows.push(row)
  }

  rows
}

fn read_cell(score: Score, cell: Cell, edit voice: Voice) {
  if cell.instrument is some(instrument) { voice.instrument = instrument }
  if cell.note is some(note) {
    voice.target = Int(note) * 64
    is_gliding = cell.effect is some(:glide(_)) and voice.volume > 0
    if not is_gliding {
      voice.pitch = voice.target
      voice.volume = score.instruments[voice.instrument].volume
      voice.vibrato_phase = 0
    }
  }

  if cell.volume is some(volume) { voice.volume = volume }
  effect = cell.effect else return
  match effect {
    :arpeggio(0, 0) | :slide_up(0) | :slide_down(0) | :glide(0) => {}
    :volume_up(0) | :volume_down(0) => {}
    :arpeggio(first, second) => (voice.memory[0], voice.memory[1]) = (Int(first), Int(second))
    :slide_up(amount) | :slide_down(amount) => voice.memory[2] = amount
    :glide(amount) => voice.memory[3] = amount
    :vibrato(rate, depth) => {
      if rate > 0 { voice.memory[4] = rate }
      if depth > 0 { voice.memory[5] = depth }
    }
    :volume_up(amount) | :volume_down(amount) => voice.memory[6] = amount
  }
}

fn end_tick(score: Score, effect: Effect?, edit voice: Voice) {
  voice.volume -= score.instruments[voice.instrument].fade
  match effect {
    some(:slide_up(_)) => voice.pitch += 4 * voice.memory[2]
    some(:slide_down(_)) => voice.pitch -= 4 * voice.memory[2]
    some(:glide(_)) => {
      voice.pitch += (voice.target - voice.pitch).clamp(-4 * voice.memory[3], 4 * voice.memory[3])
    }
    some(:vibrato(_, _)) => voice.vibrato_phase = (voice.vibrato_phase + 4 * voice.memory[4]) % 256
    some(:volume_up(_)) => voice.volume += voice.memory[6]
    some(:volume_down(_)) => voice.volume -= voice.memory[6]
    else => {}
  }

  voice.pitch = voice.pitch.clamp(0, 127 * 64)
  voice.volume = voice.volume.clamp(0, 255)
}

// Whether the package's channels are the same as the model's.
pub fn agree(score: Score, channels: [Channel], voices: [Voice]) -> Bool {
  channels.size == voices.size and every i, channel in channels {
    voice = voices[i]
    memory = channel.memory
    amounts: [Int; 7] = [
      memory.arpeggio.0,
      memory.arpeggio.1,
      memory.slide,
      memory.glide,
      memory.vibrato_rate,
      memory.vibrato_depth,
      memory.volume_slide,
    ]

    channel.instrument == score.instruments[voice.instrument]
      and channel.pitch == voice.pitch
      and channel.glide_target == voice.target
      and channel.volume == voice.volume
      and channel.vibrato_phase == voice.vibrato_phase
      and amounts == voice.memory
  }
}

// Returns the frame at which each row starts, and then the one after the last.
pub fn row_starts(
  score: Score,
  row_limit: Int,
  sample_rate: Int,
  first_order: Int = 0,
) -> List<Int> {
  var starts: List<Int> = [0]
  for row, now in controls(score, row_limit, first_order) {
    tick = (F64(sample_rate) * 2.5 / F64(now.tempo)).round().to_int() else panic("it's finite")
    starts.push(starts[row] + now.speed * tick)
  }

  starts
}

// The song as it would be if none of its rows set a speed or a tempo.
pub fn steady(take score: Score) -> Score {
  for edit pattern in score.patterns {
    for edit row in pattern.rows { (row.speed, row.tempo) = (none, none) }
  }

  score
}

// Returns the row and the frame at which a cue is taken, if it can't be before the earliest frame.
pub fn cue_time(
  score: Score,
  first_order: Int,
  rate: Int,
  wait: Wait,
  earliest: Int,
) -> (Int, Int) {
  (length, loop_row) = shape(steady(score), first_order)
  var limit = 2 * length + 256
  loop {
    played = controls(score, limit, first_order)
    starts = row_starts(score, limit, rate, first_order)
    next_rows = List.filled_by(played.size, row => row).filter(row => starts[row] >= earliest)
    found = match wait {
      :grid(grid) => next_rows.first_items(256).first_where(row => played[row].row % grid == 0)
        else next_rows.get(255)
      :end => {
        unchanged = controls(steady(score), limit, first_order)
        next_rows.first_where(row => {
          loop_row is some(first) and row > first and unchanged[row] == unchanged[first]
        })
      }
    }

    if found is some(row) { return (row, starts[row]) }
    if played.size < limit { return (length, starts[length]) }
    limit *= 2
  }
}
