// A loaded song: how long it is, where it loops, and when each of its rows is heard.

import system
import ./checkpoints { Checkpoints }
import ./first_rows { FirstRows, Recorder }
import ./flow { Flow, last_countable_row, spacing }
import ./score { Place, Tempo }
import ./shape { Shape, TooLong }
import ./sheet { Damaged }

// In frames a second. A frame is a sample for the left and one for the right.
pub type SampleRate = Int where 8000 <= it <= 384_000

// A distance from the start of a song. Rows are counted as they're heard, with every repeat.
pub data Time { rows: Int, frames: Int }

// The control state of a row that has a checkpoint, and the frame on which it starts.
data Milestone { flow: Flow, frame: Int }

pub type Song {
  pub readonly sample_rate: SampleRate,

  // How long the song plays before it ends, or goes round its loop for the second time.
  pub readonly length: Time,

  // Where it carries on from after that, or none if it ends.
  pub readonly loop_start: Time?,

  internal readonly checkpoints: Checkpoints,
  milestones: List<Milestone>,
  first_rows: FirstRows,
}
  // A counted repeat is never mistaken for the loop: a song has one only if it really never ends.
  claim shape_of(@length, @loop_start).describes(@checkpoints.sheet)
  claim 1 <= @length.rows <= last_countable_row

// Time and memory grow with the number of rows that are heard, and nested repeats can ask for
// trillions in a few bytes. So pass max_rows for a song that you didn't write.
pub fn Song.load(
  bytes: [u8],
  sample_rate: SampleRate,
  max_rows: Size = system.default_decode_limit,
) -> Song fails Damaged | TooLong {
  claim if succeeds {
    result.checkpoints.sheet == sheet.unpack(bytes) and result.sample_rate == sample_rate
  }

  unpacked = sheet.unpack(bytes)
  found = shape.find(unpacked, min(max_rows, last_countable_row))

  var milestones = List<Milestone>(), loop_start: Time? = none
  milestones.reserve_exact(found.row_count.ceil_div(spacing))
  var places = Recorder(unpacked.orders.size)
  var current = flow.first(unpacked), frame = 0
  for row in 0..found.row_count {
    invariant if found.loop_start is some(start) and start < row {
      loop_start is some(time) and time.rows == start
    } else {
      loop_start is none
    }

    if row > 0 {
      current = current.next(unpacked) else panic("the shape has this row")
    }

    if row % spacing == 0 { milestones.push(Milestone { flow: current, frame }) }
    if found.loop_start == row { loop_start = Time { rows: row, frames: frame } }
    places.add(row, current.place)
    frame += row_frames(current, sample_rate)
  }

  length = Time { rows: found.row_count, frames: frame }
  recorded = Checkpoints.record(unpacked, found)
  Song {
    sample_rate,
    length,
    loop_start,
    checkpoints: recorded,
    milestones,
    first_rows: places.finish(),
  }
}

spec fn shape_of(length: Time, loop_start: Time?) -> Shape {
  Shape {
    row_count: length.rows,
    loop_start: if loop_start is some(start) { start.rows } else { none },
  }
}

// A tick is a whole number of frames, so that every lap of the loop is exactly as long as the last.
pub fn tick_frames(tempo: Tempo, sample_rate: SampleRate) -> Int {
  (5 * sample_rate + tempo) / (2 * Int(tempo))
}

fn row_frames(during: Flow, sample_rate: SampleRate) -> Int {
  during.speed * tick_frames(during.tempo, sample_rate)
}

// Whether the song ever gets to this row, on any lap of its loop.
pub fn Song.has_row(self, row: Int) -> Bool {
  row >= 0 and if @loop_start is none { row < @length.rows } else { row <= last_countable_row }
}

// Returns the row at which a place in the grid is first heard, or none if it never is.
pub fn Song.first_row_at(self, place: Place) -> Int? { @first_rows.get(place) }

// Returns the frame on which a row starts, or none if the song never gets to it.
pub fn Song.frame_of(self, row: Int) -> Int? {
  if not @has_row(row) { return none }
  @start_of(row)
}

internal fn Song.start_of(self, row: Int) -> Int {
  require row >= 0

  laps = @laps_before(row, time => time.rows)
  first_time = row - laps.rows
  laps.frames + @walk(first_time / spacing, time => time.rows <= first_time).frames
}

// Returns the start of the row that a frame is in, or none if the song never gets to it.
pub fn Song.row_around(self, frame: Int) -> Time? {
  if frame < 0 or (@loop_start is none and frame >= @length.frames) { return none }
  laps = @laps_before(frame, time => time.frames)
  first_time = frame - laps.frames
  milestone = @milestones.partition_point(each => each.frame <= first_time) - 1
  found = @walk(milestone, time => time.frames <= first_time)
  if not @has_row(laps.rows + found.rows) { return none }
  Time { rows: laps.rows + found.rows, frames: laps.frames + found.frames }
}

// Returns the length of the whole laps that lie between a point and the first time that it was
// heard. The point is in the unit that `measure` picks.
fn Song.laps_before(self, point: Int, measure: fn(Time) -> Int) -> Time {
  start = @loop_start else return Time { rows: 0, frames: 0 }
  lap = Time { rows: @length.rows - start.rows, frames: @length.frames - start.frames }
  count = max(point - measure(start), 0) / measure(lap)
  Time { rows: count * lap.rows, frames: count * lap.frames }
}

// Returns the start of the last row that has begun, going on from a milestone whose row has.
fn Song.walk(self, milestone: Int, has_begun: fn(Time) -> Bool) -> Time {
  var current = @milestones[milestone].flow
  var time = Time { rows: milestone * spacing, frames: @milestones[milestone].frame }
  loop {
    next = Time { rows: time.rows + 1, frames: time.frames + row_frames(current, @sample_rate) }
    if not has_begun(next) { return time }
    current = current.next(@checkpoints.sheet) else panic("the point is inside the song")
    time = next
  }
}
