// Finds how many rows a song has, and where it loops, from when its control state recurs.

must not panic

import ./flow { Flow }
import ./route
import ./sheet { Sheet }

// Rows are numbered from 0 in the order that they're heard, so a repeat's rows get new numbers each
// time. After the last, the song either ends or goes on exactly as it did from its loop's start.
pub data Shape { row_count: Int, looping: Loop? }

pub data Loop {
  start: Int,

  // The row at which the song first comes round, which is a lap after the top of its route's loop.
  // That's sooner than row_count if the loop only starts once the speed and the tempo have settled.
  first_round: Int,
}

// What a song has too much of: rows, or work on channels that keep changing from lap to lap.
pub type Excess = rows | unsettled_channels

pub data TooLong { max_rows: Size, excess: Excess }

TooLong is Shown {
  fn text(self) -> Text {
    match @excess {
      :rows => "the song plays for more than max_rows, which is {@max_rows}"
      :unsettled_channels =>
        "the song's channels take more laps to settle than a max_rows of {@max_rows} allows"
    }
  }
}

// Whether after this many rows the song has neither ended nor come back to an earlier state.
pub spec fn outlasts(sheet: Sheet, rows: Int) -> Bool {
  flow.of_row(sheet, rows) is not none
    and every earlier in 0..rows { flow.of_row(sheet, earlier) != flow.of_row(sheet, rows) }
}

// Whether playing from the start really does this: ends after row_count rows, or never ends and
// repeats from loop_start, and from no earlier row and in no shorter laps.
pub spec fn Shape.describes(self, sheet: Sheet) -> Bool {
  if @looping is some(Loop { start, .. }) {
    lap = @row_count - start
    0 <= start and lap > 0 and has_no_loop_below(sheet, lap) and every row: Int {
      if row >= 0 {
        flow.of_row(sheet, row) is not none
          and (flow.of_row(sheet, row) == flow.of_row(sheet, row + lap)) == (row >= start)
      }
    }
  } else {
    every row: Int {
      if row >= 0 { (flow.of_row(sheet, row) is not none) == (row < @row_count) }
    }
  }
}

// Whether a song that loops really does first come round where this says.
pub spec fn Shape.has_first_round_of(self, sheet: Sheet) -> Bool {
  if @looping is some(Loop { start, first_round }) {
    lap = @row_count - start
    first_round <= @row_count and route.loops_from(sheet, first_round - lap, lap)
  }
}

// Whether the song loops, and a row is its first_round or whole laps after that.
pub spec fn Shape.comes_round(self, row: Int) -> Bool {
  @looping is some(Loop { start, first_round })
    and row >= first_round
    and (row - first_round) % (@row_count - start) == 0
}

spec fn has_no_loop_below(sheet: Sheet, lap: Int) -> Bool {
  every row: Int {
    every period in 1..lap { not flow.recurs(sheet, row, period) }
  }
}

// Whether a row's state takes at least this many rows to come again.
spec fn is_new_for(sheet: Sheet, row: Int, rows: Int) -> Bool {
  every later in row + 1..row + rows { flow.of_row(sheet, later) != flow.of_row(sheet, row) }
}

pub fn find(sheet: Sheet, max_rows: Size) -> Shape fails TooLong {
  // However long the song is, it's measured or refused in a few passes over max_rows.
  claim Flow.next.calls.size <= 12 * max_rows + 3

  claim terminates
  claim if succeeds {
    result.describes(sheet)
      and result.has_first_round_of(sheet)
      and 1 <= result.row_count <= max_rows
  }

  claim if fails TooLong(refusal) {
    refusal == TooLong { max_rows, excess: :rows } and outlasts(sheet, max_rows)
  }

  shape = match search(sheet, max_rows) {
    :ends(row_count) => {
      proof ends_once(sheet, row_count)
      Shape { row_count, looping: none }
    }
    :recurs(row, lap) => {
      looping = find_loop(sheet, row, lap)
      proof first_return_is_shortest(sheet, row, lap)
      Shape { row_count: looping.start + lap, looping }
    }
  }

  if shape.row_count > max_rows {
    proof outlasts_fewer_rows(sheet, shape, max_rows)
    fail TooLong { max_rows, excess: :rows }
  }

  shape
}

type Outcome =
  | ends(Int)         // The number of rows in the song.
  | recurs(Int, Int)  // A row of the loop, and the number in a lap.

// This is Brent's method, which needs no list of the states that it has seen. It keeps one state as
// a marker, looks for it in the rows that follow, and moves it up after twice as many each time.
fn search(sheet: Sheet, max_rows: Size) -> Outcome fails TooLong {
  claim Flow.next.calls.size <= 4 * max_rows + 1
  claim if succeeds {
    match result {
      :ends(rows) =>
        rows >= 1 and flow.of_row(sheet, rows - 1) is not none and flow.of_row(sheet, rows) is none
      :recurs(row, lap) => flow.recurs(sheet, row, lap)
        and is_new_for(sheet, row, lap)
        and row + lap <= 4 * max_rows + 1
    }
  }

  claim if fails TooLong(refusal) {
    refusal == TooLong { max_rows, excess: :rows } and outlasts(sheet, max_rows)
  }

  var current = flow.first(sheet), row = 0
  var marker = current, marker_row = 0
  loop {
    invariant 0 <= marker_row <= row and flow.of_row(sheet, row) == some(current)
    invariant row <= 2 * marker_row <= 4 * max_rows
    invariant flow.of_row(sheet, marker_row) == some(marker)
    decreases 4 * max_rows - row

    row += 1
    current = current.next(sheet) else return :ends(row)
    distance = row - marker_row
    if current == marker { return :recurs(marker_row, distance) }
    if distance > marker_row {
      // If the intro and the loop together were this short, the marker would have been met again.
      if distance >= max_rows {
        proof outlasts_if_new(sheet, marker_row, max_rows)
        fail TooLong { max_rows, excess: :rows }
      }

      (marker, marker_row) = (current, row)
    }
  }
}

// Goes through the song with two states that are a lap apart. Their routes agree from the top of
// the route's loop. Their paces agree too from the loop's start, which is the known row or before.
fn find_loop(sheet: Sheet, known: Int, lap: Int) -> Loop {
  proved require flow.recurs(sheet, known, lap) and known + lap <= Int.max_value()
  claim Flow.next.calls.size <= lap + 2 * known
  claim result.start <= known and flow.recurs(sheet, result.start, lap)
  claim every row in 0..result.start { flow.of_row(sheet, row) != flow.of_row(sheet, row + lap) }
  claim result.first_round <= result.start + lap
    and route.loops_from(sheet, result.first_round - lap, lap)

  var pair = LapApart.new(sheet, known, lap)
  for row in 0..known {
    invariant pair.row == row and pair.is_before_loop(sheet, lap)
    invariant Flow.next.calls.size <= lap + 2 * row

    // The routes differed on the row before, so the row where they agree is the top.
    invariant not route.recurs(sheet, row - 1, lap)

    if pair.behind.route() == pair.ahead.route() { break }
    pair.step(sheet, known, lap)
  }

  top = pair.row
  for row in top..known {
    invariant pair.row == row and pair.is_before_loop(sheet, lap)
    invariant Flow.next.calls.size <= lap + 2 * row

    if pair.behind == pair.ahead { break }
    pair.step(sheet, known, lap)
  }

  Loop { start: pair.row, first_round: top + lap }
}

// The control states of a row, and of the one that's a lap after it.
type LapApart { row: Int, behind: Flow, ahead: Flow }

// Whether they're really those, and no earlier row's came again a lap later.
spec fn LapApart.is_before_loop(self, sheet: Sheet, lap: Int) -> Bool {
  @row >= 0
    and flow.of_row(sheet, @row) == some(@behind)
    and flow.of_row(sheet, @row + lap) == some(@ahead)
    and every row in 0..@row { flow.of_row(sheet, row) != flow.of_row(sheet, row + lap) }
}

fn LapApart.new(sheet: Sheet, known: Int, lap: Int) -> LapApart {
  proved require flow.recurs(sheet, known, lap)
  claim Flow.next.calls.size <= lap
  claim result.row == 0 and result.is_before_loop(sheet, lap)

  behind = flow.first(sheet)
  var ahead = behind
  for row in 0..lap {
    invariant flow.of_row(sheet, row) == some(ahead)

    proof flow.keeps_recurring(sheet, known, lap, row + 1)
    ahead = ahead.following(sheet)
  }

  LapApart { row: 0, behind, ahead }
}

fn LapApart.step(edit self, sheet: Sheet, known: Int, lap: Int) {
  proved require flow.recurs(sheet, known, lap) and @row < known
  proved require @is_before_loop(sheet, lap) and @behind != @ahead
  claim Flow.next.calls.size <= 2
  claim @row == old @row + 1 and @is_before_loop(sheet, lap)

  proof flow.keeps_recurring(sheet, known, lap, @row + 1)
  proof flow.keeps_recurring(sheet, known, lap, @row + 1 + lap)
  (@row, @behind, @ahead) = (@row + 1, @behind.following(sheet), @ahead.following(sheet))
}

proof fn ends_once(sheet: Sheet, rows: Int) {
  require rows >= 1, flow.of_row(sheet, rows - 1) is not none, flow.of_row(sheet, rows) is none
  claim every row: Int {
    if row >= 0 { (flow.of_row(sheet, row) is not none) == (row < rows) }
  } by {
    if 0 <= row < rows { flow.stays_ended(sheet, row, rows - 1) }
  }
}

// If any row's state comes again after some period, so does that of each row in the loop.
proof fn shares_period(sheet: Sheet, in_loop: Int, lap: Int, row: Int, period: Int) {
  require flow.recurs(sheet, in_loop, lap), flow.recurs(sheet, row, period)
  claim flow.recurs(sheet, in_loop, period)
  decreases max(row - in_loop, 0)

  // Go on by whole laps until the loop is past that row.
  if in_loop < row {
    flow.keeps_recurring(sheet, in_loop, lap, in_loop + period)
    shares_period(sheet, in_loop + lap, lap, row, period)
  }
}

proof fn first_return_is_shortest(sheet: Sheet, in_loop: Int, lap: Int) {
  require flow.recurs(sheet, in_loop, lap), is_new_for(sheet, in_loop, lap)
  claim has_no_loop_below(sheet, lap)

  prove every row: Int {
    every period in 1..lap { not flow.recurs(sheet, row, period) }
  } by {
    if flow.recurs(sheet, row, period) { shares_period(sheet, in_loop, lap, row, period) }
  }
}

proof fn outlasts_if_new(sheet: Sheet, row: Int, rows: Int) {
  require 0 <= rows <= row + 1, row >= 0, is_new_for(sheet, row, rows + 1)
  require flow.of_row(sheet, row + 1) is not none
  claim outlasts(sheet, rows)

  flow.stays_ended(sheet, rows, row + 1)
  prove every earlier in 0..rows { not flow.recurs(sheet, earlier, rows - earlier) } by {
    if flow.recurs(sheet, earlier, rows - earlier) {
      flow.keeps_recurring(sheet, earlier, rows - earlier, row)
    }
  }
}

proof fn outlasts_fewer_rows(sheet: Sheet, shape: Shape, rows: Int) {
  require shape.describes(sheet), 0 <= rows < shape.row_count
  claim outlasts(sheet, rows)

  prove every earlier in 0..rows { not flow.recurs(sheet, earlier, rows - earlier) } by {
    if flow.recurs(sheet, earlier, rows - earlier) {
      if shape.looping is some(Loop { start, .. }) {
        shares_period(sheet, earlier, rows - earlier, start, shape.row_count - start)
      } else {
        flow.keeps_recurring(sheet, earlier, rows - earlier, shape.row_count)
      }
    }
  }
}

// A song comes round at its first_round and once in each lap after that, and nowhere else.
pub proof fn finds_each_round(sheet: Sheet, shape: Shape, row: Int) {
  require shape.describes(sheet), shape.has_first_round_of(sheet)
  claim route.comes_round(sheet, row) == shape.comes_round(row)

  prove every top in 0..row {
    if route.loops_from(sheet, top, row - top) { shape.comes_round(row) }
  } by {
    if route.loops_from(sheet, top, row - top) {
      route_loops_in_whole_laps(sheet, shape, top, row - top)
    }
  }

  if shape.looping is some(Loop { start, first_round }) and shape.comes_round(row) {
    lap = shape.row_count - start
    loops_over_laps(sheet, first_round - lap, lap, (row - first_round) / lap + 1)
  }
}

proof fn loops_over_laps(sheet: Sheet, top: Int, lap: Int, count: Int) {
  require route.loops_from(sheet, top, lap), count >= 1
  claim route.loops_from(sheet, top, count * lap)

  route.laps_are_alike(sheet, top, lap, count)
  route.keeps_recurring(sheet, top, lap, top - 1 + lap)
  route.laps_are_alike(sheet, top - 1 + lap, lap, count - 1)
}

// Any loop of the route is some laps of the song's, and has the same top.
proof fn route_loops_in_whole_laps(sheet: Sheet, shape: Shape, top: Int, period: Int) {
  require shape.describes(sheet),
    shape.has_first_round_of(sheet),
    route.loops_from(sheet, top, period)
  claim shape.comes_round(top + period)

  route.pace_settles(sheet, top, period)
  flow.keeps_recurring(sheet, top + period, period, shape.row_count)
  if shape.looping is some(Loop { start, first_round }) {
    lap = shape.row_count - start
    first_top = first_round - lap
    shares_period(sheet, start, lap, top + period, period)
    is_whole_laps(sheet, start, lap, period)
    loops_over_laps(sheet, first_top, lap, period / lap)
    route.keeps_recurring(sheet, top, period, first_top - 1)
    route.keeps_recurring(sheet, first_top, period, top - 1)

    // If either came first, the route would recur from the row before the other.
    prove top == first_top
  }
}

proof fn is_whole_laps(sheet: Sheet, start: Int, lap: Int, period: Int) {
  require flow.recurs(sheet, start, lap), has_no_loop_below(sheet, lap)
  require flow.recurs(sheet, start, period)
  claim period % lap == 0 and period >= lap
  decreases period

  if period > lap {
    flow.keeps_recurring(sheet, start, lap, start + period - lap)
    is_whole_laps(sheet, start, lap, period - lap)
  }
}
