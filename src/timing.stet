// How long ticks and rows last, and so on which frame each row starts.

must not panic

import ./flow { Flow }
import ./score { Tempo }
import ./sheet { Sheet }

// In frames a second. A frame is a sample for the left and one for the right.
pub type SampleRate = Int where 8000 <= it <= 384_000

// A distance from the start of a song. Rows are counted as they're heard, with every repeat.
pub data Time { rows: Int, frames: Int }

pub type TickLength = Int where 78 <= it <= 30_000
const max_row_frames = 255 * 30_000

// A sudden change of level would click, so it takes 2 ms. The shortest tick is nearly 10.
pub type RampLength = Int where 16 <= it <= 768
pub fn ramp_frames(sample_rate: SampleRate) -> RampLength { sample_rate / 500 }

// A tick is a whole number of frames, so that every lap of the loop is exactly as long as the last.
pub fn tick_frames(tempo: Tempo, sample_rate: SampleRate) -> TickLength {
  // It's within half a frame of 2.5 / tempo seconds.
  claim -Int(tempo) <= 2 * result * tempo - 5 * sample_rate <= tempo

  (5 * sample_rate + tempo) / (2 * Int(tempo))
}

pub fn row_frames(during: Flow, sample_rate: SampleRate) -> Int {
  claim 1 <= result <= max_row_frames

  during.speed * tick_frames(during.tempo, sample_rate)
}

// The frames of all the rows that playing from the start goes through before this one.
pub spec fn frames_before(sheet: Sheet, rate: SampleRate, row: Int) -> Int {
  claim 0 <= result <= max(row, 0) * max_row_frames

  if row <= 0 { return 0 }
  last = if flow.of_row(sheet, row - 1) is some(during) { row_frames(during, rate) } else { 0 }
  frames_before(sheet, rate, row - 1) + last
}

pub proof fn rows_take_time(sheet: Sheet, rate: SampleRate, row: Int, later: Int) {
  require 0 <= row <= later, flow.of_row(sheet, later - 1) is not none
  claim frames_before(sheet, rate, later) - frames_before(sheet, rate, row) >= later - row
  decreases later

  if row < later { rows_take_time(sheet, rate, row, later - 1) }
}

pub proof fn earlier_rows_start_sooner(sheet: Sheet, rate: SampleRate, later: Int) {
  require flow.of_row(sheet, later - 1) is not none
  claim every row in 0..later {
    frames_before(sheet, rate, row) < frames_before(sheet, rate, later)
  }
}

pub spec fn frames_in(sheet: Sheet, rate: SampleRate, start: Int, rows: Int) -> Int {
  frames_before(sheet, rate, start + rows) - frames_before(sheet, rate, start)
}

// A lap is as long from any row of the loop.
proof fn lap_is_as_long(sheet: Sheet, rate: SampleRate, start: Int, lap: Int, row: Int) {
  require flow.recurs(sheet, start, lap), row >= start
  claim frames_in(sheet, rate, row, lap) == frames_in(sheet, rate, start, lap)
  decreases row

  if row > start {
    lap_is_as_long(sheet, rate, start, lap, row - 1)
    flow.keeps_recurring(sheet, start, lap, row - 1)
  }
}

pub proof fn laps_are_as_long(
  sheet: Sheet,
  rate: SampleRate,
  start: Int,
  lap: Int,
  row: Int,
  count: Int,
) {
  require flow.recurs(sheet, start, lap), row >= start, count >= 0
  claim frames_in(sheet, rate, row, count * lap) == count * frames_in(sheet, rate, start, lap)
  decreases count

  if count > 0 {
    laps_are_as_long(sheet, rate, start, lap, row, count - 1)
    lap_is_as_long(sheet, rate, start, lap, row + (count - 1) * lap)
  }
}
