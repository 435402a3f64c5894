// A loaded song. A silent first pass measures it and leaves checkpoints, from which any row is only
// a few steps away.

import system
import ./flow { Flow }
import ./score { Place, Tempo }
import ./shape { TooLong }
import ./sheet { Damaged, Sheet }
import ./state { State }

// In frames a second. A frame is a sample for the left and one for the right.
pub type SampleRate = Int where 8000 <= it <= 384_000

// A distance from the start of a song. Rows are counted as they're heard, with every repeat.
pub data Time { rows: Int, frames: Int }

// Closer checkpoints would take more memory, and a seek already takes only microseconds.
const checkpoint_rows = 64

data Checkpoint { state: State, frame: Int }

pub type Song {
  pub readonly sample_rate: SampleRate,

  // How long the song plays before it ends, or goes round its loop for the second time.
  pub readonly length: Time,

  // Where it carries on from after that, or none if it ends.
  pub readonly loop_start: Time?,

  internal readonly sheet: Sheet,
  checkpoints: List<Checkpoint>,
  first_rows: List<List<Int?>>,  // When each row of each order is first heard.
}

// Time and memory grow with the number of rows that are heard, and nested repeats can ask for
// trillions in a few bytes. So pass max_rows for a song that you didn't write.
pub fn Song.load(
  bytes: [u8],
  sample_rate: SampleRate,
  max_rows: Size = system.default_decode_limit,
) -> Song fails Damaged | TooLong {
  unpacked = sheet.unpack(bytes)
  found = shape.find(unpacked, max_rows)

  var checkpoints = List<Checkpoint>(), loop_start: Time? = none
  var first_rows = unpacked.orders.map(order => List<Int?>.filled(order.size, none))
  var current = state.first(unpacked), frame = 0
  for row in 0..found.row_count {
    if row > 0 { step_by(edit current, unpacked, 1) }
    if row % checkpoint_rows == 0 { checkpoints.push(Checkpoint { state: current, frame }) }
    if found.loop_start == row { loop_start = Time { rows: row, frames: frame } }
    edit first_row = first_rows[current.flow.place.order][current.flow.place.row]
    if first_row is none { first_row = row }
    frame += row_frames(current.flow, sample_rate)
  }

  length = Time { rows: found.row_count, frames: frame }
  Song { sample_rate, length, loop_start, sheet: unpacked, checkpoints, first_rows }
}

// A tick is a whole number of frames, so that every lap of the loop is exactly as long as the last.
pub fn tick_frames(tempo: Tempo, sample_rate: SampleRate) -> Int {
  (5 * sample_rate + tempo) / (2 * Int(tempo))
}

fn row_frames(flow: Flow, sample_rate: SampleRate) -> Int {
  flow.speed * tick_frames(flow.tempo, sample_rate)
}

// A song that loops has rows without end, but any later row's frame might not fit in an Int. The
// quickest song takes 340 years to get this far.
const last_countable_row = 1 << 40

// Whether the song ever gets to this row, on any lap of its loop.
pub fn Song.has_row(self, row: Int) -> Bool {
  row >= 0 and if @loop_start is none { row < @length.rows } else { row <= last_countable_row }
}

// Returns the row at which a place in the grid is first heard, or none if it never is.
pub fn Song.first_row_at(self, place: Place) -> Int? {
  order = try @first_rows.get(place.order)
  try order.get(place.row)
}

// Returns the frame on which a row starts, or none if the song never gets to it.
pub fn Song.frame_of(self, row: Int) -> Int? {
  if not @has_row(row) { return none }
  @start_of(row)
}

internal fn Song.start_of(self, row: Int) -> Int {
  require row >= 0

  laps = @laps_before(row, time => time.rows)
  first_time = row - laps.rows
  laps.frames + @walk(first_time / checkpoint_rows, time => time.rows <= first_time).frames
}

// Returns the start of the row that a frame is in, or none if the song never gets to it.
pub fn Song.row_around(self, frame: Int) -> Time? {
  if frame < 0 or (@loop_start is none and frame >= @length.frames) { return none }
  laps = @laps_before(frame, time => time.frames)
  first_time = frame - laps.frames
  checkpoint = @checkpoints.partition_point(each => each.frame <= first_time) - 1
  found = @walk(checkpoint, time => time.frames <= first_time)
  if not @has_row(laps.rows + found.rows) { return none }
  Time { rows: laps.rows + found.rows, frames: laps.frames + found.frames }
}

// Returns the length of the whole laps that lie between a point and the first time that it was
// heard. The point is in the unit that `measure` picks.
fn Song.laps_before(self, point: Int, measure: fn(Time) -> Int) -> Time {
  start = @loop_start else return Time { rows: 0, frames: 0 }
  lap = Time { rows: @length.rows - start.rows, frames: @length.frames - start.frames }
  count = max(point - measure(start), 0) / measure(lap)
  Time { rows: count * lap.rows, frames: count * lap.frames }
}

// Returns the start of the last row that has begun, going on from a checkpoint whose row has.
fn Song.walk(self, checkpoint: Int, has_begun: fn(Time) -> Bool) -> Time {
  var current = @checkpoints[checkpoint].state.flow
  var time = Time { rows: checkpoint * checkpoint_rows, frames: @checkpoints[checkpoint].frame }
  loop {
    next = Time { rows: time.rows + 1, frames: time.frames + row_frames(current, @sample_rate) }
    if not has_begun(next) { return time }
    current = current.next(@sheet) else panic("the point is inside the song")
    time = next
  }
}

internal fn Song.state_at(self, row: Int) -> State {
  require @has_row(row)

  index = min(row / checkpoint_rows, @checkpoints.size - 1)
  var current = copy @checkpoints[index].state, rows_left = row - index * checkpoint_rows
  if @loop_start is some(start) {
    rows_left = skip_laps(edit current, @sheet, @length.rows - start.rows, rows_left)
  }

  step_by(edit current, @sheet, rows_left)
  current
}

// Moves on by whole laps, and returns how many of the rows are left. The channels needn't be the
// same on each lap, since notes and effect memory carry over, so laps are stepped through until the
// whole state recurs (by Brent's method again). Only then can the rest be skipped. That takes one
// lap in most songs.
fn skip_laps(edit current: State, sheet: Sheet, lap: Int, rows: Int) -> Int {
  if rows < lap { return rows }

  var marker = copy current, marker_row = 0, row = 0
  while rows - row >= lap {
    step_by(edit current, sheet, lap)
    row += lap
    distance = row - marker_row
    if current == marker { return (rows - row) % distance }
    if distance > marker_row { (marker, marker_row) = (current, row) }
  }

  rows - row
}

fn step_by(edit current: State, sheet: Sheet, rows: Int) {
  for _ in 0..rows {
    if not current.step(sheet) { panic("the song's shape says that it has this row") }
  }
}
