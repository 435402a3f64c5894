// Finds how many rows a song has, and where it loops, from when its control state recurs.

import ./flow { Flow }
import ./sheet { Sheet }

// Rows are numbered from 0 in the order that they're heard, so a repeat's rows get new numbers each
// time. After the last, the song either ends or goes on exactly as it did from loop_start.
pub data Shape { row_count: Int, loop_start: Int? }

pub data TooLong { max_rows: Size }

TooLong is Shown {
  fn text(self) -> Text {
    "the song plays for more than max_rows, which is {@max_rows}"
  }
}

// Whether playing from the start really does this: ends after row_count rows, or never ends and
// repeats from loop_start, and from no earlier row.
pub spec fn Shape.describes(self, sheet: Sheet) -> Bool {
  if @loop_start is some(start) {
    lap = @row_count - start
    0 <= start and lap > 0 and every row: Int {
      if row >= 0 {
        flow.of_row(sheet, row) is not none
          and (flow.of_row(sheet, row) == flow.of_row(sheet, row + lap)) == (row >= start)
      }
    }
  } else {
    every row: Int {
      if row >= 0 { (flow.of_row(sheet, row) is not none) == (row < @row_count) }
    }
  }
}

pub fn find(sheet: Sheet, max_rows: Size) -> Shape fails TooLong {
  claim if succeeds {
    result.describes(sheet) and 1 <= result.row_count <= max_rows
  }

  shape = match search(sheet, max_rows) {
    :ends(row_count) => {
      proof ends_once(sheet, row_count)
      Shape { row_count, loop_start: none }
    }
    :recurs(lap) => {
      start = first_to_recur(sheet, lap)
      proof goes_round_forever(sheet, start, lap)
      Shape { row_count: start + lap, loop_start: start }
    }
  }

  if shape.row_count > max_rows { fail TooLong { max_rows } }
  shape
}

// Each case holds a number of rows: those of the whole song, or those of one lap of its loop.
type Outcome = ends(Int) | recurs(Int)

// This is Brent's method, which needs no list of the states that it has seen. It keeps one state as
// a marker, looks for it in the rows that follow, and moves it up after twice as many each time.
fn search(sheet: Sheet, max_rows: Size) -> Outcome fails TooLong {
  claim if succeeds {
    match result {
      :ends(rows) =>
        rows >= 1 and flow.of_row(sheet, rows - 1) is not none and flow.of_row(sheet, rows) is none
      :recurs(lap) => lap >= 1
    }
  }

  var current = flow.first(sheet), row = 0
  var marker = current, marker_row = 0
  loop {
    invariant 0 <= marker_row <= row and flow.of_row(sheet, row) == some(current)

    row += 1
    current = current.next(sheet) else return :ends(row)
    distance = row - marker_row
    if current == marker { return :recurs(distance) }
    if distance > marker_row {
      // If the intro and the loop together were this short, the marker would have been met again.
      if distance >= max_rows { fail TooLong { max_rows } }
      (marker, marker_row) = (current, row)
    }
  }
}

// Returns the first row whose state comes again a lap later.
fn first_to_recur(sheet: Sheet, lap: Int) -> Int {
  require lap >= 1
  claim result >= 0 and flow.of_row(sheet, result) is not none
  claim flow.of_row(sheet, result) == flow.of_row(sheet, result + lap)
  claim every row in 0..result { flow.of_row(sheet, row) != flow.of_row(sheet, row + lap) }

  var behind = flow.first(sheet), ahead = behind
  for row in 0..lap {
    invariant flow.of_row(sheet, row) == some(ahead)

    ahead = next_in_loop(sheet, ahead)
  }

  var row = 0
  while behind != ahead {
    invariant row >= 0 and flow.of_row(sheet, row) == some(behind)
    invariant flow.of_row(sheet, row + lap) == some(ahead)

    behind = next_in_loop(sheet, behind)
    ahead = next_in_loop(sheet, ahead)
    row += 1
  }

  row
}

fn next_in_loop(sheet: Sheet, current: Flow) -> Flow {
  current.next(sheet) else panic("a song whose state recurs never ends")
}

proof fn stays_ended(sheet: Sheet, row: Int, later: Int) {
  require 0 <= row <= later
  claim if flow.of_row(sheet, row) is none { flow.of_row(sheet, later) is none }
}

proof fn ends_once(sheet: Sheet, rows: Int) {
  require rows >= 1, flow.of_row(sheet, rows - 1) is not none, flow.of_row(sheet, rows) is none
  claim every row: Int {
    if row >= 0 { (flow.of_row(sheet, row) is not none) == (row < rows) }
  } by {
    if 0 <= row < rows { stays_ended(sheet, row, rows - 1) }
  }
}

proof fn keeps_recurring(sheet: Sheet, start: Int, lap: Int, row: Int) {
  require 0 <= start <= row, lap >= 1, flow.of_row(sheet, start) is not none
  require flow.of_row(sheet, start) == flow.of_row(sheet, start + lap)
  claim flow.of_row(sheet, row) == flow.of_row(sheet, row + lap)
  claim flow.of_row(sheet, row) is not none
  decreases row

  if row > start {
    keeps_recurring(sheet, start, lap, row - 1)
    stays_ended(sheet, row, row - 1 + lap)
  }
}

proof fn goes_round_forever(sheet: Sheet, start: Int, lap: Int) {
  require start >= 0, lap >= 1, flow.of_row(sheet, start) is not none
  require flow.of_row(sheet, start) == flow.of_row(sheet, start + lap)
  claim every row: Int {
    if row >= 0 {
      flow.of_row(sheet, row) is not none
        and if row >= start { flow.of_row(sheet, row) == flow.of_row(sheet, row + lap) }
    }
  } by {
    if row >= start { keeps_recurring(sheet, start, lap, row) }
  }
}
