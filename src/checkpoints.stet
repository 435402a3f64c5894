// The silent first pass. It keeps the state of every 64th row, from which any other is only a few
// steps away.

import ./drift { Drift, Gauge }
import ./shape { Shape }
import ./sheet { Sheet }
import ./state { State }

// Closer checkpoints would take more memory, and a seek already takes only microseconds.
pub const spacing = 64

// Notes and effect memory carry over from one lap of the loop into the next, so the channels may
// take longer than the control state to start repeating. The pass goes on for up to this many more
// laps to see them do it. A note that's never struck again may take hundreds, but drift.stet can
// usually work those out, and loading doesn't wait for the rest.
const extra_laps = 2

pub type Checkpoints {
  pub readonly sheet: Sheet,
  states: List<State>,
  lap: Int?,          // The rows in the loop.
  settled_row: Int?,  // From this row on, the state is the same on every lap, but for the drifts.
  drifts: List<Drift> = [],
}
  claim @states.size >= 1 and if @lap is some(lap) { lap >= 1 }
  claim every i, kept in @states { state.of_row(@sheet, i * spacing) == some(kept) }
  claim if @settled_row is some(row) and @lap is some(lap) and @drifts.is_empty() {
    row >= 0 and state.of_row(@sheet, row) == state.of_row(@sheet, row + lap)
  }

pub fn Checkpoints.record(take sheet: Sheet, shape: Shape) -> Checkpoints {
  require if shape.loop_start is some(start) { start < shape.row_count }
  claim result.sheet == old sheet

  lap = shape.loop_start.map(start => shape.row_count - start)
  end = shape.row_count + if lap is some(rows) { extra_laps * rows + spacing } else { 0 }
  var current = state.first(sheet), states: List<State> = [current], free = List<Gauge>()
  var is_in_loop = false
  for row in 1..end {
    invariant states.size == (row - 1) / spacing + 1

    step_between(edit current, sheet, row - 1, row)
    if row % spacing == 0 { states.push(current) }
    if lap is some(rows) and row >= rows and (row - rows) % spacing == 0 {
      earlier = states[(row - rows) / spacing]
      if earlier.flow != current.flow { continue }
      if not is_in_loop {
        (free, is_in_loop) = (drift.free_gauges(sheet, current.flow, rows), true)
      }

      if drift.agree(earlier, current, free) {
        drifts = drift.follow(sheet, earlier, current, free, rows, spacing)
        return Checkpoints { sheet, states, lap, settled_row: row - rows, drifts }
      }
    }
  }

  Checkpoints { sheet, states, lap, settled_row: none }
}

// The row has to be one that the song gets to.
pub fn Checkpoints.state_at(self, row: Int) -> State {
  require row >= 0
  tested claim state.of_row(@sheet, row) == some(result)

  same_row = @earliest_like(row)
  index = min(same_row / spacing, @states.size - 1)
  var current = copy @states[index], from = index * spacing
  if @lap is some(lap) {
    if @settled_row is some(start) {
      laps = (row - same_row) / lap
      if laps > 0 {
        for each in @drifts { each.carry(edit current, index - start / spacing, laps) }
      }
    } else {
      from = skip_laps(edit current, @sheet, lap, from, same_row)
    }
  }

  step_between(edit current, @sheet, from, same_row)
  current
}

// Returns the earliest row that's known to have the same state as this one, but for the drifts.
fn Checkpoints.earliest_like(self, row: Int) -> Int {
  require row >= 0
  claim result >= 0
  claim if @drifts.is_empty() { state.of_row(@sheet, result) == state.of_row(@sheet, row) }

  if @settled_row is some(start) and @lap is some(lap) and row > start {
    proof if @drifts.is_empty() { state.periods_drop_out(@sheet, start, lap, row - start) }
    start + (row - start) % lap
  } else {
    row
  }
}

// This is for a row far beyond the checkpoints of a song that hadn't settled. It steps through
// whole laps until the state recurs (by Brent's method), and then skips all the recurrences that it
// can. It returns the row that it got to.
fn skip_laps(edit current: State, sheet: Sheet, lap: Int, from: Int, to: Int) -> Int {
  proved require 0 <= from <= to and lap >= 1 and state.of_row(sheet, from) == some(current)
  claim 0 <= result <= to and state.of_row(sheet, result) == some(current)

  if to - from < max(lap, spacing) { return from }

  var marker = copy current, marker_row = from, row = from
  while to - row >= lap {
    invariant state.of_row(sheet, marker_row) == some(marker)

    step_between(edit current, sheet, row, row + lap)
    row += lap
    period = row - marker_row
    if current == marker {
      skipped = (to - marker_row) / period * period
      proof state.periods_drop_out(sheet, marker_row, period, skipped)
      return marker_row + skipped
    }

    if period > marker_row - from { (marker, marker_row) = (current, row) }
  }

  row
}

fn step_between(edit current: State, sheet: Sheet, from: Int, to: Int) {
  proved require 0 <= from <= to and state.of_row(sheet, from) == some(current)
  claim state.of_row(sheet, to) == some(current)

  for row in from..to {
    invariant state.of_row(sheet, row) == some(current)

    if not current.step(sheet) { panic("the song's shape says that it has row {row + 1}") }
  }
}
