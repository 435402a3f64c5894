// A loaded song: how long it is, where it loops, and when each of its rows is heard.

must not panic

import ./checkpoints { Checkpoints }
import ./drift { Laps }
import ./flow { Flow, last_countable_row, spacing }
import ./route
import ./score { Place }
import ./shape { Loop, Shape, TooLong }
import ./sheet { Damaged, NoSuchOrder }
import ./timeline { RowStart, Timeline }
import ./timing { SampleRate, Time, frames_before }

pub type Song {
  pub readonly sample_rate: SampleRate,

  // How long the song plays before it ends, or goes round its loop for the second time.
  pub readonly length: Time,

  // Where it carries on from after that, or none if it ends.
  pub readonly loop_start: Time?,

  // Where it first comes round, as it then does once in each lap, or none if it ends.
  internal readonly first_round: Time?,

  internal readonly checkpoints: Checkpoints,
  timeline: Timeline,
}
  claim (@first_round is none) == (@loop_start is none)

  // A counted repeat is never mistaken for the loop: a song has one only if it really never ends.
  claim shape_of(@length, @loop_start, @first_round).describes(@checkpoints.sheet)
  claim shape_of(@length, @loop_start, @first_round).has_first_round_of(@checkpoints.sheet)
  claim 1 <= @length.rows <= last_countable_row

  // Each count of frames is that of the rows that are played up to that point.
  claim @length.frames == frames_before(@checkpoints.sheet, @sample_rate, @length.rows)
  claim if @loop_start is some(start) {
    start.frames == frames_before(@checkpoints.sheet, @sample_rate, start.rows)
  }
  claim if @first_round is some(first) {
    first.frames == frames_before(@checkpoints.sheet, @sample_rate, first.rows)
  }
  claim @timeline.is_of(@checkpoints)
  claim @timeline.sample_rate == @sample_rate and @timeline.length == @length

// The frame on which a row starts when the song is played from the top.
pub spec fn Song.frames_to(self, row: Int) -> Int {
  frames_before(@checkpoints.sheet, @sample_rate, row)
}

// Whether a frame is in a row that can be sought.
pub spec fn Song.has_frame(self, frame: Int) -> Bool {
  0 <= frame < @frames_to(if @loop_start is none { @length.rows } else { last_countable_row + 1 })
}

// Whether the song has no loop, and this frame is the one after its last.
internal fn Song.ends_at(self, frame: Int) -> Bool {
  @loop_start is none and frame == @length.frames
}

// How many frames the song has from this one on, or none if it loops.
internal fn Song.frames_to_end(self, frame: Int) -> Int? {
  proved require frame >= 0

  if @loop_start is none { @length.frames - frame } else { none }
}

// That's over three hours at the usual speed and tempo.
const default_max_rows = 100_000

// Time and memory grow with the number of rows that are heard, and nested repeats can ask for
// trillions in a few bytes. So only raise max_rows for a song that you trust.
//
// The song begins at the top of first_order, and its rows and frames count from 0 there.
pub fn Song.load(
  bytes: [u8],
  sample_rate: SampleRate,
  max_rows: Size = default_max_rows,
  first_order: Int = 0,
) -> Song fails Damaged | NoSuchOrder | TooLong uses nothing {
  // Whatever the bytes, it steps through no more rows than this, counting all of its passes.
  claim Flow.next.calls.size <= 130 * max(max_rows, 100_000)

  claim terminates
  claim if succeeds {
    result.checkpoints.sheet == sheet.unpack(bytes, first_order)
      and result.sample_rate == sample_rate
  }

  claim if succeeds {
    flow.of_row(result.checkpoints.sheet, 0) is some(top)
      and top.place.order == first_order
      and top.place.row == 0
  }

  // No song gets past max_rows, and one is only told that it has too many rows if it does.
  claim if succeeds { result.length.rows <= max_rows }
  claim if fails TooLong { excess: :rows, max_rows: limit } {
    limit == min(max_rows, last_countable_row)
      and shape.outlasts(sheet.unpack(bytes, first_order), limit)
  }

  // So one that ends within max_rows is only refused if its bytes can't be read, or lack that
  // order.
  claim if fails Damaged(_) { sheet.unpack(bytes, first_order) fails Damaged(_) }
  claim if fails NoSuchOrder(_) { sheet.unpack(bytes, first_order) fails NoSuchOrder(_) }
  claim if fails TooLong { excess: :unsettled_channels, .. } {
    flow.of_row(sheet.unpack(bytes, first_order), max_rows) is not none
  }

  unpacked = sheet.unpack(bytes, first_order)
  found = shape.find(unpacked, min(max_rows, last_countable_row))
  recorded = Checkpoints.record(unpacked, found, max_rows)
  timeline = Timeline.record(recorded, sample_rate, found.row_count)
  Song {
    sample_rate,
    length: timeline.length,
    loop_start: found.looping.map(looping => timeline.time_of(recorded, looping.start)),
    first_round: found.looping.map(looping => timeline.time_of(recorded, looping.first_round)),
    checkpoints: recorded,
    timeline,
  }
}

// A caller who names no limit still has one.
pub proof fn plain_load_is_limited(bytes: [u8], sample_rate: SampleRate, first_order: Int) {
  claim if Song.load(bytes, sample_rate, first_order: first_order) succeeds {
    Song.load(bytes, sample_rate, first_order: first_order).length.rows <= 100_000
  }
}

spec fn shape_of(length: Time, loop_start: Time?, first_round: Time?) -> Shape {
  Shape {
    row_count: length.rows,
    looping: if loop_start is some(start) and first_round is some(first) {
      Loop { start: start.rows, first_round: first.rows }
    } else {
      none
    },
  }
}

// Whether the song ever gets to this row, on any lap of its loop.
pub fn Song.has_row(self, row: Int) -> Bool {
  claim result
    == (0 <= row <= last_countable_row and flow.of_row(@checkpoints.sheet, row) is not none)

  row >= 0 and if @loop_start is none { row < @length.rows } else { row <= last_countable_row }
}

// Returns the row at which a place in the grid is first heard, or none if it never is.
pub fn Song.first_row_at(self, place: Place) -> Int? { @timeline.first_rows.get(place) }

// Returns the frame on which a row starts, or none if the song never gets to it.
pub fn Song.frame_of(self, row: Int) -> Int? {
  claim terminates
  claim (result is not none) == @has_row(row)
  claim if result is some(frame) { frame == @frames_to(row) }

  if not @has_row(row) { return none }
  @unlimited_frame_of(row)
}

// Like `frame_of`, but it goes on past the last row that can be sought, as a player can. It's none
// if the frame is too large for an Int.
internal fn Song.unlimited_frame_of(self, row: Int) -> Int? {
  proved require row >= 0 and flow.of_row(@checkpoints.sheet, row) is not none
  claim if result is some(frame) {
    frame == @frames_to(row)
  } else {
    @frames_to(row) > Int.max_value()
  }

  if row < @length.rows { return @timeline.time_of(@checkpoints, row).frames }
  start = try @loop_start
  lap = @lap_from(start)
  Folded { first_time, laps } = fold_back(row, start.rows, lap.rows)
  proof skips_laps(self, start, first_time, laps)
  skipped = try laps.checked_mul(lap.frames)
  skipped.checked_add(@timeline.time_of(@checkpoints, first_time).frames)
}

// Returns the start of the row that a frame is in, or none if the song never gets to it.
pub fn Song.row_around(self, frame: Int) -> Time? {
  claim Flow.next.calls.size < spacing
  claim terminates
  claim (result is not none) == @has_frame(frame)
  claim if result is some(start) { @has_row(start.rows) and @is_start_around(start, frame) }

  if frame < 0 { return none }
  found = (try @unlimited_row_around(frame)).time
  if @has_row(found.rows) { found } else { none }
}

// Like `row_around`, but it goes on past the last row that can be sought, as a player can.
internal fn Song.unlimited_row_around(self, frame: Int) -> RowStart? {
  proved require frame >= 0
  claim Flow.next.calls.size < spacing
  claim (result is none) == (@loop_start is none and frame >= @length.frames)
  claim if result is some(found) {
    @is_start_around(found.time, frame)
      and flow.of_row(@checkpoints.sheet, found.time.rows) == some(found.flow)
  }

  if frame < @length.frames { return @timeline.row_around(@checkpoints, frame) }
  start = try @loop_start
  lap = @lap_from(start)
  Folded { first_time, laps } = fold_back(frame, start.frames, lap.frames)
  found = @timeline.row_around(@checkpoints, first_time)
  first = found.time
  proof rows_are_in_order(self, first.rows + 1, start.rows)

  // Whole laps move the row's start and the next row's alike, so the frame stays between them.
  proof skips_laps(self, start, first.rows, laps)
  proof skips_laps(self, start, first.rows + 1, laps)
  proof rows_are_in_order(self, 0, first.rows + laps * lap.rows)
  proof drift.laps_flow_alike(
    @checkpoints.sheet,
    Laps { first_row: start.rows, rows: lap.rows },
    laps,
    first.rows - start.rows,
  )

  time = Time { rows: first.rows + laps * lap.rows, frames: first.frames + laps * lap.frames }
  RowStart { time, flow: found.flow }
}

pub spec fn Song.is_start_around(self, start: Time, frame: Int) -> Bool {
  start.rows >= 0
    and start.frames == @frames_to(start.rows)
    and start.frames <= frame < @frames_to(start.rows + 1)
}

// A row or a frame of the loop's first lap, and how many laps later it's meant.
data Folded { first_time: Int, laps: Int }

// The point, the loop's start and its lap are all in rows, or all in frames.
fn fold_back(point: Int, start: Int, lap: Int) -> Folded {
  proved require 0 <= start <= point and lap >= 1
  claim start <= result.first_time < start + lap and result.laps >= 0
  claim point == result.first_time + result.laps * lap

  Folded { first_time: start + (point - start) % lap, laps: (point - start) / lap }
}

// Returns the length of the loop.
internal fn Song.lap_from(self, start: Time) -> Time {
  proved require @loop_start == some(start)
  claim result.rows == @length.rows - start.rows and result.frames == @length.frames - start.frames
  claim 1 <= result.rows <= result.frames

  proof rows_are_in_order(self, start.rows, @length.rows)
  Time { rows: @length.rows - start.rows, frames: @length.frames - start.frames }
}

proof fn rows_are_in_order(song: Song, row: Int, later: Int) {
  claim if 0 <= row <= later and song.loop_start is not none {
    song.frames_to(later) - song.frames_to(row) >= later - row
  }

  if 0 <= row < later and song.loop_start is some(start) {
    flow.keeps_recurring(
      song.checkpoints.sheet,
      start.rows,
      song.length.rows - start.rows,
      later - 1,
    )
  }
}

// Every lap has the frames that lie between the song's loop point and its length.
pub proof fn skips_laps(song: Song, start: Time, row: Int, count: Int) {
  spec lap = song.length.rows - start.rows

  require song.loop_start == some(start), row >= start.rows, count >= 0

  claim song.frames_to(row + count * lap)
    == song.frames_to(row) + count * (song.length.frames - start.frames)

  timing.laps_are_as_long(song.checkpoints.sheet, song.sample_rate, start.rows, lap, row, count)
}

// The rows at which a song comes round are whole laps apart, and none is before its loop point.
pub proof fn comes_round_once_a_lap(song: Song, row: Int) {
  spec sheet = song.checkpoints.sheet

  claim route.comes_round(sheet, row)
    == (song.loop_start is some(start)
      and song.first_round is some(first)
      and row >= first.rows
      and (row - first.rows) % (song.length.rows - start.rows) == 0)
  claim if song.loop_start is some(start) and song.first_round is some(first) {
    first.rows >= start.rows
  }

  shape.finds_each_round(sheet, shape_of(song.length, song.loop_start, song.first_round), row)
  if song.loop_start is some(start) and song.first_round is some(first) {
    lap = song.length.rows - start.rows
    route.pace_settles(sheet, first.rows - lap, lap)
  }
}
