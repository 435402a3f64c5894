// Finds how many rows a song has, and where it loops, from when its control state recurs.

import ./flow { Flow }
import ./sheet { Sheet }

// Rows are numbered from 0 in the order that they're heard, so a repeat's rows get new numbers each
// time. After the last, the song either ends or goes on exactly as it did from loop_start.
pub data Shape { row_count: Int, loop_start: Int? }

pub data TooLong { max_rows: Size }

TooLong is Shown {
  fn text(self) -> Text {
    "the song plays for more than max_rows, which is {@max_rows}"
  }
}

pub fn find(sheet: Sheet, max_rows: Size) -> Shape fails TooLong {
  shape = match search(sheet, max_rows) {
    :ends(row_count) => Shape { row_count, loop_start: none }
    :recurs(lap) => {
      start = first_to_recur(sheet, lap)
      Shape { row_count: start + lap, loop_start: start }
    }
  }

  if shape.row_count > max_rows { fail TooLong { max_rows } }
  shape
}

// Each case holds a number of rows: those of the whole song, or those of one lap of its loop.
type Outcome = ends(Int) | recurs(Int)

// This is Brent's method, which needs no list of the states that it has seen. It keeps one state as
// a marker, looks for it in the rows that follow, and moves it up after twice as many each time.
fn search(sheet: Sheet, max_rows: Size) -> Outcome fails TooLong {
  var current = flow.first(sheet), row = 0
  var marker = current, marker_row = 0
  loop {
    row += 1
    current = current.next(sheet) else return :ends(row)
    distance = row - marker_row
    if current == marker { return :recurs(distance) }
    if distance > marker_row {
      // If the intro and the loop together were this short, the marker would have been met again.
      if distance >= max_rows { fail TooLong { max_rows } }
      (marker, marker_row) = (current, row)
    }
  }
}

// Returns the first row whose state comes again a lap later.
fn first_to_recur(sheet: Sheet, lap: Int) -> Int {
  var behind = flow.first(sheet), ahead = behind
  for _ in 0..lap { ahead = next_in_loop(sheet, ahead) }

  var row = 0
  while behind != ahead {
    behind = next_in_loop(sheet, behind)
    ahead = next_in_loop(sheet, ahead)
    row += 1
  }

  row
}

fn next_in_loop(sheet: Sheet, current: Flow) -> Flow {
  current.next(sheet) else panic("a song whose state recurs never ends")
}
