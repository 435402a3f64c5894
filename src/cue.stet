// Works out when a cue will be taken.

import ./deck { Deck, count_overflowed }
import ./flow { Flow }
import ./song { Song, Time }
import ./timing { row_frames }

pub type Grid = Int where 1 <= it <= 256

// What a cue waits for.
pub type Wait =
  | grid(Grid)  // The next row whose number in its pattern is a multiple of this.
  | end         // The next time that the song comes round to its loop point.

// A loop may never land on the grid, so a cue settles for the last of this many rows.
const max_rows_waited = 256

// Whether a cue could be taken at the start of a row, if it can't be before the earliest frame.
pub spec fn Wait.accepts(self, song: Song, earliest: Int, row: Int) -> Bool {
  played = flow.of_row(song.checkpoints.sheet, row) else return false
  row >= 0 and song.frames_to(row) >= earliest and match self {
    :grid(grid) =>
      played.place.row % grid == 0 or (row >= 255 and song.frames_to(row - 255) >= earliest)
    :end => song.loop_start is some(start)
      and row >= song.length.rows
      and (row - song.length.rows) % (song.length.rows - start.rows) == 0
  }
}

// Whether this is the start of the first such row, or else the end of a song that has none.
pub spec fn Wait.ends_at(self, song: Song, earliest: Int, time: Time) -> Bool {
  time.frames == song.frames_to(time.rows)
    and (@accepts(song, earliest, time.rows) or (song.loop_start is none and time == song.length))
    and every row in 0..time.rows { not @accepts(song, earliest, row) }
}

// Returns the point in the deck's song at which a cue is taken, if it can't be before this frame.
pub fn time_for(wait: Wait, playing: Deck, earliest: Int) -> Time {
  proved require earliest >= playing.position()
  claim wait.ends_at(playing.song, earliest, result)

  match wait {
    :grid(grid) => next_on_grid(playing, grid, earliest)
    :end => next_end(playing.song, earliest)
  }
}

fn next_on_grid(playing: Deck, grid: Grid, earliest: Int) -> Time {
  song = playing.song
  var current = playing.state.flow, rows_waited = 0
  var start = Time { rows: playing.row, frames: song.start_of(playing.row) else count_overflowed() }
  loop {
    if start.frames >= earliest {
      rows_waited += 1
      if current.place.row % grid == 0 or rows_waited == max_rows_waited { return start }
    }

    start = later_by(start, Time { rows: 1, frames: row_frames(current, song.sample_rate) })
    current = current.next(song.checkpoints.sheet) else return start
  }
}

fn next_end(song: Song, earliest: Int) -> Time {
  start = song.loop_start else return song.length
  if earliest <= song.length.frames { return song.length }
  lap = song.lap_from(start)
  count = (earliest - song.length.frames).ceil_div(lap.frames)
  frames = count.checked_mul(lap.frames) else count_overflowed()
  later_by(song.length, Time { rows: count * lap.rows, frames })
}

fn later_by(time: Time, distance: Time) -> Time {
  Time {
    rows: time.rows.checked_add(distance.rows) else count_overflowed(),
    frames: time.frames.checked_add(distance.frames) else count_overflowed(),
  }
}
