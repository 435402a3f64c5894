// The silent first pass. It keeps the state of every 32nd row, from which any other is only a few
// steps away.

import ./flow { Flow }
import ./drift { Drift, Gauge }
import ./shape { Shape }
import ./sheet { Sheet }
import ./state { State }
import ./track { Track }

// Closer checkpoints would take more memory, and a seek already takes only microseconds.
pub const spacing = 32

// Notes and effect memory carry over from one lap of the loop into the next, so the channels may
// take longer than the control state to start repeating. The pass goes on for up to this many more
// laps to see them do it. A note that's never struck again may take hundreds, but drift.stet can
// usually work those out, and loading doesn't wait for the rest.
const extra_laps = 2

// The states of the rows that have checkpoints.
type Trail {
  flows: List<Flow> = [],
  channels: List<Track> = [],  // All of the first state's, then the second's, and so on.
}

fn Trail.add(edit self, sheet: Sheet, current: State) {
  @flows.push(current.flow)
  current.save_channels(sheet, edit @channels)
}

fn Trail.state(self, sheet: Sheet, index: Int) -> State {
  state.restored(sheet, @flows[index], @channels.chunk(index, sheet.channel_count))
}

// From this row on, the state is the same on every lap, but for the drifts.
type Settled { row: Size, drifts: List<Drift> }

pub type Checkpoints {
  pub readonly sheet: Sheet,
  trail: Trail,
  lap: Int?,  // The rows in the loop.
  settled: Settled?,
}
  claim if @lap is some(lap) { lap >= 1 }
  tested claim @trail.flows.size >= 1 and every i in 0..@trail.flows.size {
    state.of_row(@sheet, i * spacing) == some(@trail.state(@sheet, i))
  }
  tested claim if @settled is some(settled) and @lap is some(lap) and settled.drifts.is_empty() {
    state.of_row(@sheet, settled.row) == state.of_row(@sheet, settled.row + lap)
  }

pub fn Checkpoints.record(take sheet: Sheet, shape: Shape) -> Checkpoints {
  require shape.row_count >= 1, if shape.loop_start is some(start) { start < shape.row_count }
  require sheet.spare_lanes_are_unused()  // A checkpoint doesn't keep those.
  claim result.sheet == old sheet

  // Most songs that loop have settled a few rows into their second lap.
  var trail = Trail {}
  trail.channels.reserve_exact((shape.row_count / spacing + 3) * sheet.channel_count)

  lap = shape.loop_start.map(start => shape.row_count - start)
  end = shape.row_count + if lap is some(rows) { extra_laps * rows + spacing } else { 0 }
  var current = state.first(sheet), free: List<Gauge>? = none, settled: Settled? = none
  for row in 0..end {
    if row > 0 { step_between(edit current, sheet, row - 1, row) }
    if row % spacing == 0 { trail.add(sheet, current) }
    if lap is some(rows) and row >= shape.row_count and (row - rows) % spacing == 0 {
      earlier = trail.state(sheet, (row - rows) / spacing)
      if free is none { free = drift.free_gauges(sheet, current.flow, rows) }
      if free is some(gauges) and drift.agree(earlier, current, gauges) {
        drifts = drift.follow(sheet, earlier, current, gauges, rows, spacing)
        settled = Settled { row: row - rows, drifts }
        break
      }
    }
  }

  trail.flows.shrink_to_fit()
  trail.channels.shrink_to_fit()
  Checkpoints { sheet, trail, lap, settled }
}

// The row has to be one that the song gets to.
pub fn Checkpoints.state_at(self, row: Int) -> State {
  require row >= 0
  tested claim state.of_row(@sheet, row) == some(result)

  same_row = @earliest_like(row)
  index = min(same_row / spacing, @trail.flows.size - 1)
  var current = @trail.state(@sheet, index), from = row - same_row + index * spacing
  if @lap is some(lap) {
    if @settled is some(settled) {
      (checkpoint, laps) = (index - settled.row / spacing, (row - same_row) / lap)
      if laps > 0 {
        for each in settled.drifts { each.carry(edit current, checkpoint, laps) }
      }
    } else {
      from = skip_laps(edit current, @sheet, lap, from, row)
    }
  }

  step_between(edit current, @sheet, from, row)
  current
}

// Returns the earliest row that's known to have the same state as this one, but for the drifts.
fn Checkpoints.earliest_like(self, row: Int) -> Int {
  require row >= 0
  claim 0 <= result <= row
  tested claim if (@settled?.drifts.size else 0) == 0 {
    state.of_row(@sheet, result) == state.of_row(@sheet, row)
  }

  if @settled is some(settled) and @lap is some(lap) and row > settled.row {
    settled.row + (row - settled.row) % lap
  } else {
    row
  }
}

// This is for a row far beyond the checkpoints of a song that hadn't settled. It steps through
// whole laps until the state recurs (by Brent's method), and then skips all the recurrences that it
// can. It returns the row that it got to.
fn skip_laps(edit current: State, sheet: Sheet, lap: Int, from: Int, to: Int) -> Int {
  require 0 <= from <= to and lap >= 1
  spec is_right = state.of_row(sheet, from) == some(old current)

  claim 0 <= result <= to and if is_right { state.of_row(sheet, result) == some(current) }

  if to - from < max(lap, spacing) { return from }

  var marker = copy current, marker_row = from, row = from
  while to - row >= lap {
    invariant if is_right { state.of_row(sheet, marker_row) == some(marker) }
    invariant if is_right { state.of_row(sheet, row) == some(current) }

    step_between(edit current, sheet, row, row + lap)
    row += lap
    period = row - marker_row
    if current == marker {
      skipped = (to - marker_row) / period * period
      proof if is_right { state.periods_drop_out(sheet, marker_row, period, skipped) }
      return marker_row + skipped
    }

    if period > marker_row - from { (marker, marker_row) = (current, row) }
  }

  row
}

fn step_between(edit current: State, sheet: Sheet, from: Int, to: Int) {
  require 0 <= from <= to
  spec is_right = state.of_row(sheet, from) == some(old current)

  claim if is_right { state.of_row(sheet, to) == some(current) }

  for row in from..to {
    invariant if is_right { state.of_row(sheet, row) == some(current) }

    if not current.step(sheet) { panic("the song's shape says that it has row {row + 1}") }
  }
}
