// A slow and plain player for the tests to compare with. It works on the score as it was written,
// and calls none of the package's code.
import ./score { Place, Row, Score }

pub data Control {
  order: Int,
  row: Int,
  speed: Int,
  tempo: Int,
  plays_done: Map<(Int, Int), Int>,  // By a repeat's last row, and which of that row's it is.
}

pub fn Control.place(self) -> Place { Place { order: u8(@order), row: u8(@row) } }

// Returns the control state of each row that's played, up to a limit.
pub fn controls(score: Score, limit: Int) -> List<Control> {
  var found = List<Control>()
  var now = Control { order: 0, row: 0, speed: score.speed, tempo: score.tempo, plays_done: Map() }
  while found.size < limit {
    row = rows_of(score, now.order)[now.row]
    if row.speed is some(speed) { now.speed = speed }
    if row.tempo is some(tempo) { now.tempo = tempo }
    found.push(now)
    if not move_on(score, edit now) { break }
  }

  found
}

fn rows_of(score: Score, order: Int) -> [Row] { score.patterns[score.orders[order]].rows }

// Returns false at the end of the song.
fn move_on(score: Score, edit now: Control) -> Bool {
  rows = rows_of(score, now.order)
  row = rows[now.row]
  for which, plays in row.repeats_ended {
    done = (now.plays_done.swap_remove((now.row, which)) else 0) + 1
    if done < plays {
      now.plays_done[(now.row, which)] = done
      now.row = opening_bracket(rows, now.row, which)
      return true
    }
  }

  if row.exit is :stop { return false }
  if row.exit is :next_row and now.row + 1 < rows.size {
    now.row += 1
    return true
  }

  now.plays_done = Map()
  if row.exit is :jump(place) {
    (now.order, now.row) = (Int(place.order), Int(place.row))
  } else if now.order + 1 < score.orders.size {
    (now.order, now.row) = (now.order + 1, 0)
  } else {
    restart = score.restart else return false
    (now.order, now.row) = (Int(restart), 0)
  }

  true
}

fn opening_bracket(rows: [Row], last_row: Int, which: Int) -> Int {
  var row = last_row, unmatched = which + 1 - rows[last_row].repeats_begun
  while unmatched > 0 {
    row -= 1
    unmatched += rows[row].repeats_ended.size - rows[row].repeats_begun
  }

  row
}

// Returns the number of rows before the song ends or a control state comes again, and the row that
// first had that state.
pub fn shape(score: Score) -> (Int, Int?) {
  var limit = 16
  loop {
    all = controls(score, limit)
    var seen = Map<(Int, Int, Int, Int, List<((Int, Int), Int)>), Int>()
    for row, now in all {
      counts = now.plays_done.map((repeat, done) => (repeat, done)).sorted()
      first_seen = seen.get_or_insert((now.order, now.row, now.speed, now.tempo, counts), row)
      if first_seen < row { return (row, first_seen) }
    }

    if all.size < limit { return (all.size, none) }
    limit *= 4
  }
}
