// The silent first pass. It keeps the state of every 64th row, from which any other is only a few
// steps away.

import ./shape { Shape }
import ./sheet { Sheet }
import ./state { State }

// Closer checkpoints would take more memory, and a seek already takes only microseconds.
pub const spacing = 64

// Notes and effect memory carry over from one lap of the loop into the next, so the channels may
// take longer than the control state to start repeating. The pass goes on for up to this many more
// laps to see them do it. A few songs take hundreds, and loading doesn't wait for those.
const extra_laps = 2

pub type Checkpoints {
  pub readonly sheet: Sheet,
  states: List<State>,
  lap: Int?,          // The rows in the loop.
  settled_row: Int?,  // From this row on, the whole state is the same on every lap.
}

pub fn Checkpoints.record(take sheet: Sheet, shape: Shape) -> Checkpoints {
  lap = shape.loop_start.map(start => shape.row_count - start)
  end = shape.row_count + if lap is some(rows) { extra_laps * rows + spacing } else { 0 }
  var current = state.first(sheet), states: List<State> = [current]
  for row in 1..end {
    step_by(edit current, sheet, 1)
    if row % spacing == 0 { states.push(current) }
    if lap is some(rows) and row >= rows and (row - rows) % spacing == 0 {
      if current == states[(row - rows) / spacing] {
        return Checkpoints { sheet, states, lap, settled_row: row - rows }
      }
    }
  }

  Checkpoints { sheet, states, lap, settled_row: none }
}

// The row has to be one that the song gets to.
pub fn Checkpoints.state_at(self, row: Int) -> State {
  require row >= 0

  same_row = @earliest_like(row)
  index = min(same_row / spacing, @states.size - 1)
  var current = copy @states[index], rows_left = same_row - index * spacing
  if @lap is some(lap) { rows_left = skip_laps(edit current, @sheet, lap, rows_left) }
  step_by(edit current, @sheet, rows_left)
  current
}

// Returns the earliest row that's known to have the same state as this one.
fn Checkpoints.earliest_like(self, row: Int) -> Int {
  if @settled_row is some(start) and @lap is some(lap) and row > start {
    start + (row - start) % lap
  } else {
    row
  }
}

// This is for a row far beyond the checkpoints of a song that hadn't settled. It steps through
// whole laps until the state recurs (by Brent's method), and returns how many rows are left once
// all the recurrences are skipped.
fn skip_laps(edit current: State, sheet: Sheet, lap: Int, rows: Int) -> Int {
  if rows < max(lap, spacing) { return rows }

  var marker = copy current, marker_row = 0, row = 0
  while rows - row >= lap {
    step_by(edit current, sheet, lap)
    row += lap
    distance = row - marker_row
    if current == marker { return (rows - row) % distance }
    if distance > marker_row { (marker, marker_row) = (current, row) }
  }

  rows - row
}

fn step_by(edit current: State, sheet: Sheet, rows: Int) {
  for _ in 0..rows {
    if not current.step(sheet) { panic("the song's shape says that it has this row") }
  }
}
