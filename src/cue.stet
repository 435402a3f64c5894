// Works out when a cue will be taken.

import ./deck { Deck, count_overflowed }
import ./flow { Flow }
import ./song { Song, Time, skips_laps }
import ./timing { row_frames }

pub type Grid = Int where 1 <= it <= 256

// What a cue waits for.
pub type Wait =
  | grid(Grid)  // The next row whose number in its pattern is a multiple of this.
  | end         // The next time that the song comes round to its loop point.

// A loop may never land on the grid, so a cue settles for the last of this many rows.
const max_rows_waited = 256

// The longest fade lasts for up to 1,030 rows. A cue steps through those and the ones that it waits
// for, after finding the frame of the row that's playing.
const max_steps = 1030 + max_rows_waited + flow.spacing

// Whether a cue could be taken at the start of a row, if it can't be before the earliest frame.
pub spec fn Wait.accepts(self, song: Song, earliest: Int, row: Int) -> Bool {
  played = flow.of_row(song.checkpoints.sheet, row) else return false
  row >= 0 and song.frames_to(row) >= earliest and match self {
    :grid(grid) =>
      played.place.row % grid == 0 or (row >= 255 and song.frames_to(row - 255) >= earliest)
    :end => song.loop_start is some(start)
      and row >= song.length.rows
      and (row - song.length.rows) % (song.length.rows - start.rows) == 0
  }
}

// Whether this is the start of the first such row, or else the end of a song that has none.
pub spec fn Wait.ends_at(self, song: Song, earliest: Int, time: Time) -> Bool {
  time.frames == song.frames_to(time.rows)
    and (@accepts(song, earliest, time.rows) or (song.loop_start is none and time == song.length))
    and every row in 0..time.rows { not @accepts(song, earliest, row) }
}

// Returns the point in the deck's song at which a cue is taken, if it can't be before this frame.
pub fn time_for(wait: Wait, playing: Deck, earliest: Int) -> Time {
  proved require 0 <= earliest - playing.position() <= 10 * playing.song.sample_rate
  claim Flow.next.calls.size <= max_steps
  claim wait.ends_at(playing.song, earliest, result)

  // It's never a frame that has passed, or that the song won't get to.
  claim result.frames >= playing.position()
  claim if playing.song.loop_start is none { result.frames <= playing.song.length.frames }

  time = match wait {
    :grid(grid) => next_on_grid(playing, grid, earliest)
    :end => next_end(playing.song, earliest)
  }

  proof if playing.song.loop_start is none {
    sheet = playing.song.checkpoints.sheet
    prove flow.of_row(sheet, playing.song.length.rows - 1) is not none
    deck.is_within_reach(playing)
    timing.rows_take_time(sheet, playing.song.sample_rate, time.rows, playing.song.length.rows)
  }

  time
}

fn next_on_grid(playing: Deck, grid: Grid, earliest: Int) -> Time {
  proved require 0 <= earliest - playing.position() <= 10 * playing.song.sample_rate
  claim Flow.next.calls.size <= max_steps
  claim Wait.grid(grid).ends_at(playing.song, earliest, result)

  song = playing.song
  var current = playing.state.flow, rows_waited = 0
  var start = Time { rows: playing.row, frames: song.start_of(playing.row) else count_overflowed() }
  proof flow.stays_ended(song.checkpoints.sheet, max(playing.row - 1, 0), playing.row)
  proof timing.earlier_rows_start_sooner(song.checkpoints.sheet, song.sample_rate, playing.row)
  loop {
    spec steps = start.rows - playing.row

    invariant start.rows >= playing.row and start.frames == song.frames_to(start.rows)
    invariant flow.of_row(song.checkpoints.sheet, start.rows) == some(current)
    invariant 0 <= rows_waited < max_rows_waited
    invariant every row in 0..start.rows { not Wait.grid(grid).accepts(song, earliest, row) }
    invariant every row in 0..start.rows {
      (song.frames_to(row) >= earliest) == (row >= start.rows - rows_waited)
    }

    invariant rows_waited <= start.rows and if rows_waited > 0 { start.frames >= earliest }
    invariant if steps > 0 {
      (steps - 1) * song.sample_rate <= 103 * (start.frames - playing.position())
    }

    invariant steps <= 1031 + rows_waited and Flow.next.calls.size < flow.spacing + steps
    decreases max(earliest - start.frames, 0) + max_rows_waited - rows_waited

    if start.frames >= earliest {
      rows_waited += 1
      if current.place.row % grid == 0 or rows_waited == max_rows_waited { return start }
    }

    start = later_by(start, Time { rows: 1, frames: row_frames(current, song.sample_rate) })
    current = current.next(song.checkpoints.sheet) else return start
  }
}

fn next_end(song: Song, earliest: Int) -> Time {
  claim Wait.end.ends_at(song, earliest, result)

  start = song.loop_start else return song.length
  if earliest <= song.length.frames { return song.length }
  lap = song.lap_from(start)
  count = (earliest - song.length.frames).ceil_div(lap.frames)
  proof is_first_end(song, start, earliest, count)
  frames = count.checked_mul(lap.frames) else count_overflowed()
  later_by(song.length, Time { rows: count * lap.rows, frames })
}

fn later_by(time: Time, distance: Time) -> Time {
  Time {
    rows: time.rows.checked_add(distance.rows) else count_overflowed(),
    frames: time.frames.checked_add(distance.frames) else count_overflowed(),
  }
}

// The song comes round to its loop point once in each lap, so one that's fewer laps on is too
// early.
proof fn is_first_end(song: Song, start: Time, earliest: Int, count: Int) {
  spec lap_rows = song.length.rows - start.rows
  spec lap_frames = song.length.frames - start.frames
  spec end = song.length.rows + count * lap_rows

  require song.loop_start == some(start), count >= 1, lap_frames >= 1
  require (count - 1) * lap_frames < earliest - song.length.frames <= count * lap_frames

  claim song.frames_to(end) == song.length.frames + count * lap_frames
  claim Wait.end.accepts(song, earliest, end)
  claim every row in 0..end { not Wait.end.accepts(song, earliest, row) } by {
    if Wait.end.accepts(song, earliest, row) {
      laps = (row - song.length.rows) / lap_rows
      skips_laps(song, start, song.length.rows, laps)
      prove laps < count
    }
  }

  skips_laps(song, start, song.length.rows, count)
}
