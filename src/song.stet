// A loaded song. A silent first pass measures it and leaves checkpoints, from which any row is only
// a few steps away.

import system
import ./flow { Flow }
import ./score { Tempo }
import ./shape { TooLong }
import ./sheet { Damaged, Sheet }
import ./state { State }

// In frames a second. A frame is a sample for the left and one for the right.
pub type SampleRate = Int where 8000 <= it <= 384_000

// A distance from the start of a song. Rows are counted as they're heard, with every repeat.
pub data Time { rows: Int, frames: Int }

// Closer checkpoints would take more memory, and a seek already takes only microseconds.
const checkpoint_rows = 64

data Checkpoint { state: State, frame: Int }

pub type Song {
  pub readonly sample_rate: SampleRate,

  // How long the song plays before it ends, or goes round its loop for the second time.
  pub readonly length: Time,

  // Where it carries on from after that, or none if it ends.
  pub readonly loop_start: Time?,

  internal readonly sheet: Sheet,
  checkpoints: List<Checkpoint>,
}

// Time and memory grow with the number of rows that are heard, and nested repeats can ask for
// trillions in a few bytes. So pass max_rows for a song that you didn't write.
pub fn Song.load(
  bytes: [u8],
  sample_rate: SampleRate,
  max_rows: Size = system.default_decode_limit,
) -> Song fails Damaged | TooLong {
  unpacked = sheet.unpack(bytes)
  found = shape.find(unpacked, max_rows)

  var checkpoints = List<Checkpoint>(), loop_start: Time? = none
  var current = state.first(unpacked), frame = 0
  for row in 0..found.row_count {
    if row > 0 { step_by(edit current, unpacked, 1) }
    if row % checkpoint_rows == 0 { checkpoints.push(Checkpoint { state: current, frame }) }
    if found.loop_start == row { loop_start = Time { rows: row, frames: frame } }
    frame += row_frames(current.flow, sample_rate)
  }

  length = Time { rows: found.row_count, frames: frame }
  Song { sample_rate, length, loop_start, sheet: unpacked, checkpoints }
}

// A tick is a whole number of frames, so that every lap of the loop is exactly as long as the last.
pub fn tick_frames(tempo: Tempo, sample_rate: SampleRate) -> Int {
  (5 * sample_rate + tempo) / (2 * Int(tempo))
}

fn row_frames(flow: Flow, sample_rate: SampleRate) -> Int {
  flow.speed * tick_frames(flow.tempo, sample_rate)
}

// A song that loops has rows without end, but any later row's frame might not fit in an Int. The
// quickest song takes 340 years to get this far.
const last_countable_row = 1 << 40

// Whether the song ever gets to this row, on any lap of its loop.
pub fn Song.has_row(self, row: Int) -> Bool {
  row >= 0 and if @loop_start is none { row < @length.rows } else { row <= last_countable_row }
}

internal fn Song.state_at(self, row: Int) -> State {
  require @has_row(row)

  index = min(row / checkpoint_rows, @checkpoints.size - 1)
  var current = copy @checkpoints[index].state, rows_left = row - index * checkpoint_rows
  if @loop_start is some(start) {
    rows_left = skip_laps(edit current, @sheet, @length.rows - start.rows, rows_left)
  }

  step_by(edit current, @sheet, rows_left)
  current
}

// Moves on by whole laps, and returns how many of the rows are left. The channels needn't be the
// same on each lap, since notes and effect memory carry over, so laps are stepped through until the
// whole state recurs (by Brent's method again). Only then can the rest be skipped. That takes one
// lap in most songs.
fn skip_laps(edit current: State, sheet: Sheet, lap: Int, rows: Int) -> Int {
  if rows < lap { return rows }

  var marker = copy current, marker_row = 0, row = 0
  while rows - row >= lap {
    step_by(edit current, sheet, lap)
    row += lap
    distance = row - marker_row
    if current == marker { return (rows - row) % distance }
    if distance > marker_row { (marker, marker_row) = (current, row) }
  }

  rows - row
}

fn step_by(edit current: State, sheet: Sheet, rows: Int) {
  for _ in 0..rows {
    if not current.step(sheet) { panic("the song's shape says that it has this row") }
  }
}
