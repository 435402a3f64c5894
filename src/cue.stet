// Works out when a cue will be taken.
//
// Here as elsewhere, a song "ends" when it stops, one that loops "comes round" once in each lap,
// and a wait "is over". Only the public name `:end` covers both of the first two.

import ./deck { count_overflowed }
import ./flow { Flow }
import ./route
import ./song { Song, comes_round_once_a_lap, skips_laps }
import ./timing { Time, row_frames }

pub type Grid = Int where 1 <= it <= 256

// What a cue waits for.
pub type Wait =
  | grid(Grid)  // The next row whose number in its pattern is a multiple of this.
  | end         // The next time that the song comes round, or its end if it has no loop.

// A loop may never land on the grid, so a cue settles for the last of this many rows.
const max_rows_waited = 256

// A cue steps through those, after finding the first one from a checkpoint.
const max_steps = max_rows_waited + 1 + flow.spacing

// Whether a cue could be taken at the start of a row, if it can't be before the earliest frame.
pub spec fn Wait.accepts(self, song: Song, earliest: Int, row: Int) -> Bool {
  played = flow.of_row(song.checkpoints.sheet, row) else return false
  row >= 0 and song.frames_to(row) >= earliest and match self {
    :grid(grid) =>
      played.place.row % grid == 0 or (row >= 255 and song.frames_to(row - 255) >= earliest)
    :end => route.comes_round(song.checkpoints.sheet, row)
  }
}

// Whether this is the start of the first such row, or else the end of a song that has none.
pub spec fn Wait.is_over_at(self, song: Song, earliest: Int, time: Time) -> Bool {
  time.frames == song.frames_to(time.rows)
    and (@accepts(song, earliest, time.rows) or (song.loop_start is none and time == song.length))
    and every row in 0..time.rows { not @accepts(song, earliest, row) }
}

// Returns the point in the song at which a cue is taken, if it can't be before this frame.
pub fn time_for(wait: Wait, song: Song, earliest: Int) -> Time {
  proved require earliest >= 0
  claim Flow.next.calls.size < max_steps
  claim wait.is_over_at(song, earliest, result)

  // It's only early if the song ends first, and it's never a frame that the song won't get to.
  claim result.frames >= earliest or song.ends_at(result.frames)
  claim if song.loop_start is none { result.frames <= song.length.frames }

  match wait {
    :grid(grid) => next_on_grid(song, grid, earliest)
    :end => next_round(song, earliest)
  }
}

fn next_on_grid(song: Song, grid: Grid, earliest: Int) -> Time {
  spec sheet = song.checkpoints.sheet
  proved require earliest >= 0
  claim Flow.next.calls.size < max_steps
  claim Wait.grid(grid).is_over_at(song, earliest, result)

  found = song.unlimited_row_around(earliest) else {
    proof timing.earlier_rows_start_sooner(sheet, song.sample_rate, song.length.rows)
    return song.length
  }

  first = found.time
  proof flow.stays_ended(sheet, max(first.rows - 1, 0), first.rows)
  proof timing.earlier_rows_start_sooner(sheet, song.sample_rate, first.rows)
  var start = first, current = found.flow, rows_waited = 0
  loop {
    invariant start.frames == song.frames_to(start.rows)
      and flow.of_row(sheet, start.rows) == some(current)
    invariant 0 <= rows_waited < max_rows_waited
    invariant first.rows <= start.rows - rows_waited <= first.rows + 1
    invariant start == first or start.frames >= earliest
    invariant every row in 0..start.rows { not Wait.grid(grid).accepts(song, earliest, row) }
    invariant every row in 0..start.rows {
      (song.frames_to(row) >= earliest) == (row >= start.rows - rows_waited)
    }

    invariant Flow.next.calls.size < flow.spacing + start.rows - first.rows
    decreases first.rows + max_rows_waited + 1 - start.rows

    // The first row doesn't count if it has begun by the earliest frame.
    if start.frames >= earliest {
      rows_waited += 1
      if current.place.row % grid == 0 or rows_waited == max_rows_waited { return start }
    }

    start = later_by(start, Time { rows: 1, frames: row_frames(current, song.sample_rate) })
    current = current.next(song.checkpoints.sheet) else return start
  }
}

fn next_round(song: Song, earliest: Int) -> Time {
  claim Wait.end.is_over_at(song, earliest, result)

  prove every row in 0..(song.first_round else song.length).rows {
    not route.comes_round(song.checkpoints.sheet, row)
  } by {
    comes_round_once_a_lap(song, row)
  }

  (some(start), some(first)) = (song.loop_start, song.first_round) else return song.length
  if earliest <= first.frames { return first }
  lap = song.lap_from(start)
  count = (earliest - first.frames).ceil_div(lap.frames)
  frames = count.checked_mul(lap.frames) else count_overflowed()
  round = later_by(first, Time { rows: count * lap.rows, frames })
  prove round.rows == first.rows + count * lap.rows
  proof no_round_comes_sooner(song, start, first, earliest, count)
  round
}

fn later_by(time: Time, distance: Time) -> Time {
  Time {
    rows: time.rows.checked_add(distance.rows) else count_overflowed(),
    frames: time.frames.checked_add(distance.frames) else count_overflowed(),
  }
}

// The song comes round once in each lap, so a round that's fewer laps on is too early.
proof fn no_round_comes_sooner(song: Song, start: Time, first: Time, earliest: Int, count: Int) {
  spec lap_rows = song.length.rows - start.rows
  spec lap_frames = song.length.frames - start.frames
  spec round = first.rows + count * lap_rows

  require song.loop_start == some(start), song.first_round == some(first)
  require count >= 1, lap_frames >= 1, round <= Int.max_value()
  require (count - 1) * lap_frames < earliest - first.frames <= count * lap_frames

  claim song.frames_to(round) == first.frames + count * lap_frames
  claim Wait.end.accepts(song, earliest, round) by {
    prove (round - first.rows) % lap_rows == 0
    prove count * lap_rows >= 1
  }

  claim every row in 0..round { not Wait.end.accepts(song, earliest, row) } by {
    comes_round_once_a_lap(song, row)
    if Wait.end.accepts(song, earliest, row) {
      laps = (row - first.rows) / lap_rows
      skips_laps(song, start, first.rows, laps)
      prove laps < count
    }
  }

  comes_round_once_a_lap(song, round)
  skips_laps(song, start, first.rows, count)
}
