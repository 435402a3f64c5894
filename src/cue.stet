// Works out when a cue will be taken.

import ./deck { count_overflowed }
import ./flow { Flow }
import ./route
import ./song { Song, Time, has_ends, skips_laps }
import ./timing { row_frames }

pub type Grid = Int where 1 <= it <= 256

// What a cue waits for.
pub type Wait =
  | grid(Grid)  // The next row whose number in its pattern is a multiple of this.
  | end         // The next time that the song comes round, whatever its speeds and tempos.

// A loop may never land on the grid, so a cue settles for the last of this many rows.
const max_rows_waited = 256

// A cue steps through those, after finding the first one and its control state from a milestone.
const max_steps = max_rows_waited + 1 + 2 * flow.spacing

// Whether a cue could be taken at the start of a row, if it can't be before the earliest frame.
pub spec fn Wait.accepts(self, song: Song, earliest: Int, row: Int) -> Bool {
  played = flow.of_row(song.checkpoints.sheet, row) else return false
  row >= 0 and song.frames_to(row) >= earliest and match self {
    :grid(grid) =>
      played.place.row % grid == 0 or (row >= 255 and song.frames_to(row - 255) >= earliest)
    :end => route.comes_round(song.checkpoints.sheet, row)
  }
}

// Whether this is the start of the first such row, or else the end of a song that has none.
pub spec fn Wait.ends_at(self, song: Song, earliest: Int, time: Time) -> Bool {
  time.frames == song.frames_to(time.rows)
    and (@accepts(song, earliest, time.rows) or (song.loop_start is none and time == song.length))
    and every row in 0..time.rows { not @accepts(song, earliest, row) }
}

// Returns the point in the song at which a cue is taken, if it can't be before this frame.
pub fn time_for(wait: Wait, song: Song, earliest: Int) -> Time {
  proved require earliest >= 0
  claim Flow.next.calls.size < max_steps
  claim wait.ends_at(song, earliest, result)

  // It's only early if the song ends first, and it's never a frame that the song won't get to.
  claim result.frames >= earliest or song.ends_at(result.frames)
  claim if song.loop_start is none { result.frames <= song.length.frames }

  match wait {
    :grid(grid) => next_on_grid(song, grid, earliest)
    :end => next_end(song, earliest)
  }
}

fn next_on_grid(song: Song, grid: Grid, earliest: Int) -> Time {
  spec sheet = song.checkpoints.sheet
  proved require earliest >= 0
  claim Flow.next.calls.size < max_steps
  claim Wait.grid(grid).ends_at(song, earliest, result)

  first = song.start_around(earliest) else {
    proof timing.earlier_rows_start_sooner(sheet, song.sample_rate, song.length.rows)
    return song.length
  }

  proof flow.stays_ended(sheet, max(first.rows - 1, 0), first.rows)
  proof timing.earlier_rows_start_sooner(sheet, song.sample_rate, first.rows)
  var start = first, current = song.flow_at(first.rows), rows_waited = 0
  loop {
    invariant start.frames == song.frames_to(start.rows)
      and flow.of_row(sheet, start.rows) == some(current)
    invariant 0 <= rows_waited < max_rows_waited
    invariant first.rows <= start.rows - rows_waited <= first.rows + 1
    invariant start == first or start.frames >= earliest
    invariant every row in 0..start.rows { not Wait.grid(grid).accepts(song, earliest, row) }
    invariant every row in 0..start.rows {
      (song.frames_to(row) >= earliest) == (row >= start.rows - rows_waited)
    }

    invariant Flow.next.calls.size < 2 * flow.spacing + start.rows - first.rows
    decreases first.rows + max_rows_waited + 1 - start.rows

    // The first row doesn't count if it has begun by the earliest frame.
    if start.frames >= earliest {
      rows_waited += 1
      if current.place.row % grid == 0 or rows_waited == max_rows_waited { return start }
    }

    start = later_by(start, Time { rows: 1, frames: row_frames(current, song.sample_rate) })
    current = current.next(song.checkpoints.sheet) else return start
  }
}

fn next_end(song: Song, earliest: Int) -> Time {
  claim Wait.end.ends_at(song, earliest, result)

  prove every row in 0..(song.first_round else song.length).rows {
    not route.comes_round(song.checkpoints.sheet, row)
  } by {
    has_ends(song, row)
  }

  (some(start), some(first)) = (song.loop_start, song.first_round) else return song.length
  if earliest <= first.frames { return first }
  lap = song.lap_from(start)
  count = (earliest - first.frames).ceil_div(lap.frames)
  frames = count.checked_mul(lap.frames) else count_overflowed()
  end = later_by(first, Time { rows: count * lap.rows, frames })
  prove end.rows == first.rows + count * lap.rows
  proof is_first_end(song, start, first, earliest, count)
  end
}

fn later_by(time: Time, distance: Time) -> Time {
  Time {
    rows: time.rows.checked_add(distance.rows) else count_overflowed(),
    frames: time.frames.checked_add(distance.frames) else count_overflowed(),
  }
}

// The song comes round once in each lap, so an end that's fewer laps on is too early.
proof fn is_first_end(song: Song, start: Time, first: Time, earliest: Int, count: Int) {
  spec lap_rows = song.length.rows - start.rows
  spec lap_frames = song.length.frames - start.frames
  spec end = first.rows + count * lap_rows

  require song.loop_start == some(start), song.first_round == some(first)
  require count >= 1, lap_frames >= 1, end <= Int.max_value()
  require (count - 1) * lap_frames < earliest - first.frames <= count * lap_frames

  claim song.frames_to(end) == first.frames + count * lap_frames
  claim Wait.end.accepts(song, earliest, end) by {
    prove (end - first.rows) % lap_rows == 0
    prove count * lap_rows >= 1
  }

  claim every row in 0..end { not Wait.end.accepts(song, earliest, row) } by {
    has_ends(song, row)
    if Wait.end.accepts(song, earliest, row) {
      laps = (row - first.rows) / lap_rows
      skips_laps(song, start, first.rows, laps)
      prove laps < count
    }
  }

  has_ends(song, end)
  skips_laps(song, start, first.rows, count)
}
