// When each of a song's rows is heard, from its start up to its length. song.stet adds later laps.

must not panic

import ./checkpoints { Checkpoints }
import ./first_rows { FirstRows, Recorder }
import ./flow { Flow, last_countable_row, spacing }
import ./timing { SampleRate, Time, frames_before, row_frames }

pub type Timeline {
  pub readonly sample_rate: SampleRate,
  pub readonly length: Time,
  pub readonly first_rows: FirstRows,

  // The frame on which each checkpoint's row starts. The checkpoint has its control state.
  checkpoint_frames: List<Int>,
}

// When a row starts, and its control state.
pub data RowStart { time: Time, flow: Flow }

pub spec fn Timeline.is_of(self, checkpoints: Checkpoints) -> Bool {
  1 <= @length.rows <= last_countable_row
    and flow.of_row(checkpoints.sheet, @length.rows - 1) is not none
    and checkpoints.cover(@length.rows)
    and @length.frames == @frames_to(checkpoints, @length.rows)
    and @checkpoint_frames.size == (@length.rows + spacing - 1) / spacing
    and every i, frame in @checkpoint_frames { frame == @frames_to(checkpoints, i * spacing) }
}

pub spec fn Timeline.frames_to(self, checkpoints: Checkpoints, row: Int) -> Int {
  frames_before(checkpoints.sheet, @sample_rate, row)
}

pub fn Timeline.record(checkpoints: Checkpoints, sample_rate: SampleRate, rows: Int) -> Timeline {
  proved require 1 <= rows <= last_countable_row and checkpoints.cover(rows)
  proved require flow.of_row(checkpoints.sheet, rows - 1) is not none
  claim Flow.next.calls.size <= rows
  claim result.is_of(checkpoints)
    and result.sample_rate == sample_rate
    and result.length.rows == rows

  sheet = checkpoints.sheet
  var checkpoint_frames = List<Int>(), places = Recorder(sheet.orders.size)
  checkpoint_frames.reserve_exact(rows.ceil_div(spacing))
  var current = flow.first(sheet), frames = 0
  for row in 0..rows {
    invariant flow.of_row(sheet, max(row - 1, 0)) == some(current)
    invariant frames == frames_before(sheet, sample_rate, row)
    invariant checkpoint_frames.size == (row + spacing - 1) / spacing

    proof flow.stays_ended(sheet, row, rows - 1)
    if row > 0 { current = current.following(sheet) }
    if row % spacing == 0 { checkpoint_frames.push(frames) }
    places.add(row, current.place)
    frames += row_frames(current, sample_rate)
  }

  length = Time { rows, frames }
  Timeline { sample_rate, length, first_rows: places.finish(), checkpoint_frames }
}

// Returns the start of a row, or the timeline's length for the row after its last.
pub fn Timeline.time_of(self, checkpoints: Checkpoints, row: Int) -> Time {
  proved require @is_of(checkpoints) and 0 <= row <= @length.rows
  claim Flow.next.calls.size < spacing
  claim result.rows == row and result.frames == @frames_to(checkpoints, row)

  if row == @length.rows { @length } else { @walk(checkpoints, row, Int.max_value()).time }
}

// Returns the start of the row that a frame is in.
pub fn Timeline.row_around(self, checkpoints: Checkpoints, frame: Int) -> RowStart {
  proved require @is_of(checkpoints) and 0 <= frame < @length.frames
  claim Flow.next.calls.size < spacing
  claim @has(checkpoints, result)
  claim result.time.frames <= frame < @frames_to(checkpoints, result.time.rows + 1)

  next_checkpoint = @checkpoint_frames.partition_point(start => start <= frame)
  @walk(checkpoints, min(next_checkpoint * spacing, @length.rows) - 1, frame)
}

// Whether this is just how playing from the start begins one of the timeline's rows.
pub spec fn Timeline.has(self, checkpoints: Checkpoints, start: RowStart) -> Bool {
  0 <= start.time.rows < @length.rows
    and start.time.frames == @frames_to(checkpoints, start.time.rows)
    and flow.of_row(checkpoints.sheet, start.time.rows) == some(start.flow)
}

// Goes from the checkpoint before a row toward that row, but not into one that starts after
// last_frame. It returns the start of the row that it got to.
fn Timeline.walk(self, checkpoints: Checkpoints, last_row: Int, last_frame: Int) -> RowStart {
  proved require @is_of(checkpoints) and 0 <= last_row < @length.rows
  proved require @frames_to(checkpoints, last_row / spacing * spacing) <= last_frame
  claim Flow.next.calls.size < spacing
  claim @has(checkpoints, result) and result.time.frames <= last_frame
  claim result.time.rows == last_row or last_frame < @frames_to(checkpoints, result.time.rows + 1)

  index = last_row / spacing
  var current = checkpoints.flow_of(index), frames = @checkpoint_frames[index]
  for row in index * spacing..last_row {
    invariant flow.of_row(checkpoints.sheet, row) == some(current)

    next = frames + row_frames(current, @sample_rate)
    if next > last_frame {
      return RowStart { time: Time { rows: row, frames }, flow: current }
    }

    proof flow.stays_ended(checkpoints.sheet, row + 1, @length.rows - 1)
    (current, frames) = (current.following(checkpoints.sheet), next)
  }

  RowStart { time: Time { rows: last_row, frames }, flow: current }
}
