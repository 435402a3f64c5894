// Follows a channel that differs from one lap of the loop to the next, so that a seek to any lap
// needn't step through those before it.
//
// While a channel stays within its slack, each lap is a copy of the last one, shifted by the same
// amount. So one lap is enough to describe a whole stretch of them. Most channels need only a few
// stretches, after which the last goes on forever, or they come round to an earlier one.

must not panic

import ./change { lanes }
import ./flow { Flow, last_countable_row, spacing }
import ./shape { TooLong }
import ./sheet { Sheet }
import ./slack { Shift, Slack, Times }
import ./track { Track }

// The laps of a song's loop, counted from one of its rows.
pub data Laps { first_row: Size, rows: Size } where rows >= 1

pub spec fn Laps.are_of(self, sheet: Sheet) -> Bool { flow.recurs(sheet, @first_row, @rows) }
pub spec fn Laps.start_of(self, lap: Int) -> Int { @first_row + lap * @rows }

// `tracks` has the channel at each checkpoint of the first lap, and `copies` more laps follow that.
type Stretch { first_lap: Times, copies: Times, shift: Shift, tracks: List<Track> }

fn Stretch.end(self) -> Int { @first_lap + @copies + 1 }

spec fn Stretch.describes(self, sheet: Sheet, number: u8, laps: Laps) -> Bool {
  number < sheet.channel_count
    and @tracks.size * spacing >= laps.rows
    and every times in 0..=@copies {
      every i in 0..@tracks.size {
        @shift.applied(@tracks[i], times)
          == track.of_row(sheet, number, laps.start_of(@first_lap + times) + i * spacing)
      }
    }
}

// After its last stretch, the channel goes on as it did from `return_lap`. That's none if no seek
// can get so far.
pub type Drift { pub readonly number: u8, stretches: List<Stretch>, return_lap: Times? }

spec fn laps_in(stretches: [Stretch], count: Int) -> Int {
  if 0 < count <= stretches.size { stretches[count - 1].end() } else { 0 }
}

spec fn describe(stretches: [Stretch], sheet: Sheet, number: u8, laps: Laps) -> Bool {
  every i in 0..stretches.size {
    stretches[i].first_lap == laps_in(stretches, i) and stretches[i].describes(sheet, number, laps)
  }
}

pub spec fn Drift.describes(self, sheet: Sheet, laps: Laps) -> Bool {
  end = laps_in(@stretches, @stretches.size)
  @number < sheet.channel_count
    and describe(@stretches, sheet, @number, laps)
    and if @return_lap is some(lap) {
      lap < end and begin_alike(sheet, @number, laps, lap, end)
    } else {
      end > last_countable_row
    }
}

// Whether a channel is the same at the start of two laps.
pub spec fn begin_alike(sheet: Sheet, number: u8, laps: Laps, a: Int, b: Int) -> Bool {
  number < sheet.channel_count
    and track.of_row(sheet, number, laps.start_of(a))
      == track.of_row(sheet, number, laps.start_of(b))
}

// A note that keeps fading and being struck can take hundreds of stretches, so a small song could
// ask for minutes and gigabytes. This holds the caller's max_rows against that work too.
pub type Allowance { max_rows: Size, pub readonly rows_left: Int } where rows_left >= 0

// For each of max_rows, in the units of `row_cost`. At 100,000, they take up to about a second.
const allowed_cost = 1024

// A smaller max_rows counts as this much, since so little work does no harm.
const harmless_rows = 100_000

// About how long it can take to follow one channel through a row, in tens of nanoseconds. Its cell
// has to be found among the others of its bank, and a large song's rows don't stay in the cache.
fn row_cost(sheet: Sheet) -> Int {
  8 + min(sheet.channel_count, lanes) + min(sheet.row_count() / 512, 64)
}

// The most rows that any song's channels may be followed through, in all. A row of one channel
// takes at least 35 ns, so there's no time for many more.
pub spec fn most_rows(max_rows: Int) -> Int { 114 * max(max_rows, 100_000) }

pub fn Allowance.new(sheet: Sheet, max_rows: Size) -> Allowance {
  claim result.rows_left <= most_rows(max_rows)

  // Whatever the song, raising max_rows allows more.
  claim result.rows_left >= 11 * max_rows

  Allowance { max_rows, rows_left: allowed_cost / row_cost(sheet) * max(max_rows, harmless_rows) }
}

fn Allowance.spend(edit self, rows: Size) fails TooLong {
  if rows > @rows_left {
    fail TooLong { max_rows: @max_rows, excess: :unsettled_channels }
  }

  @rows_left -= rows
}

// `top` and `first` are the control state and the channel on the first row of the laps.
pub fn follow(
  sheet: Sheet,
  number: u8,
  laps: Laps,
  top: Flow,
  first: Track,
  edit allowance: Allowance,
) -> Drift fails TooLong {
  proved require laps.are_of(sheet) and flow.of_row(sheet, laps.first_row) == some(top)
  proved require number < sheet.channel_count
    and first == track.of_row(sheet, number, laps.first_row)
  claim Flow.next.calls.size <= old allowance.rows_left - allowance.rows_left
  claim never fails TooLong { excess: :rows, .. }
  claim if succeeds { result.number == number and result.describes(sheet, laps) }

  var stretches = List<Stretch>(), lap = 0, current = first
  while lap <= last_countable_row {
    invariant lap >= 0 and lap == laps_in(stretches, stretches.size)
    invariant describe(stretches, sheet, number, laps)
    invariant current == track.of_row(sheet, number, laps.start_of(lap))
    invariant Flow.next.calls.size <= old allowance.rows_left - allowance.rows_left
    decreases last_countable_row - lap

    if stretches.find_where(each => each.tracks.first() == current) is some(i) {
      prove stretches[i].shift.applied(stretches[i].tracks[0], 0) == current
      return_lap = stretches[i].first_lap
      return Drift { number, stretches, return_lap }
    }

    allowance.spend(laps.rows)
    stretch = cross_stretch(edit current, sheet, number, laps, top, lap)
    lap = stretch.end()
    stretches.push(stretch)
  }

  Drift { number, stretches, return_lap: none }
}

// Takes a channel from the start of a lap to the end of the stretch that begins there.
fn cross_stretch(
  edit current: Track,
  sheet: Sheet,
  number: u8,
  laps: Laps,
  top: Flow,
  first_lap: Times,
) -> Stretch {
  proved require laps.are_of(sheet) and flow.of_row(sheet, laps.first_row) == some(top)
  proved require number < sheet.channel_count
    and current == track.of_row(sheet, number, laps.start_of(first_lap))
  claim Flow.next.calls.size <= laps.rows
  claim result.first_lap == first_lap and result.describes(sheet, number, laps)
  claim current == track.of_row(sheet, number, laps.start_of(result.end()))

  first = current
  (tracks, room) = cross_lap(edit current, sheet, number, laps, top, first_lap)
  shift = Shift.between(first, current)
  copies = if shift.applied(first, 1) == current { room.times_allowed(shift) } else { 0 }

  prove every times in 0..=copies {
    every i in 0..tracks.size {
      shift.applied(tracks[i], times)
        == track.of_row(sheet, number, laps.start_of(first_lap + times) + i * spacing)
    }
  } by {
    copies_first_lap(sheet, number, laps, first_lap, times, shift, i * spacing)
  }

  proof copies_first_lap(sheet, number, laps, first_lap, copies, shift, laps.rows)

  current = shift.applied(current, copies)
  Stretch { first_lap, copies, shift, tracks }
}

// Steps a channel through a lap, and returns it at each checkpoint, along with the lap's slack.
fn cross_lap(
  edit current: Track,
  sheet: Sheet,
  number: u8,
  laps: Laps,
  top: Flow,
  lap: Times,
) -> (List<Track>, Slack) {
  spec start = laps.start_of(lap)
  proved require laps.are_of(sheet) and flow.of_row(sheet, laps.first_row) == some(top)
  proved require number < sheet.channel_count and current == track.of_row(sheet, number, start)
  claim Flow.next.calls.size <= laps.rows
  claim current == track.of_row(sheet, number, start + laps.rows)
  claim result.0.size == laps.rows.ceil_div(spacing)
  claim every i, each in result.0 { each == track.of_row(sheet, number, start + i * spacing) }
  claim result.1 == slack_of(sheet, number, start, laps.rows)

  var tracks = List<Track>(), room = Slack(), now = top
  tracks.reserve_exact(laps.rows.ceil_div(spacing))
  proof laps_flow_alike(sheet, laps, lap, 0)
  for row in 0..laps.rows {
    invariant flow.of_row(sheet, start + row) == some(now)
    invariant current == track.of_row(sheet, number, start + row)
    invariant room == slack_of(sheet, number, start, row)

    if row % spacing == 0 { tracks.push(current) }
    proof laps_flow_alike(sheet, laps, lap, row + 1)
    ticks = now.speed
    now = now.following(sheet)
    cell = track.cell_at(sheet, now, number)
    room = room.then(current, ticks, cell, sheet.instruments)
    current = current.after(ticks, sheet.instruments).playing(cell, sheet.instruments)
  }

  (tracks, room)
}

// Returns the channel at one of the checkpoints of any lap.
pub fn Drift.track_at(
  self,
  sheet: ProofOnly<Sheet>,
  laps: ProofOnly<Laps>,
  lap: Int,
  checkpoint: Int,
) -> Track {
  proved require laps.are_of(sheet) and @describes(sheet, laps)
  proved require 0 <= lap <= last_countable_row and 0 <= checkpoint * spacing < laps.rows
  claim result == track.of_row(sheet, @number, laps.start_of(lap) + checkpoint * spacing)

  var same_lap = lap
  if @return_lap is some(from) and lap > from {
    period = @stretches[@stretches.size - 1].end() - from
    same_lap = from + (lap - from) % period
    proof periods_drop_out(sheet, @number, laps, from, period, lap - from, checkpoint * spacing)
  }

  stretch = @stretches[@stretches.partition_point(each => each.first_lap <= same_lap) - 1]
  prove stretch.first_lap <= same_lap < stretch.end() and stretch.describes(sheet, @number, laps)
  stretch.shift.applied(stretch.tracks[checkpoint], same_lap - stretch.first_lap)
}

// The slack of some rows that follow one another.
spec fn slack_of(sheet: Sheet, number: u8, start: Int, rows: Int) -> Slack {
  require number < sheet.channel_count

  if rows <= 0 { return Slack() }
  last = flow.of_row(sheet, start + rows - 1) else return Slack()
  next = flow.of_row(sheet, start + rows) else return Slack()
  before = track.of_row(sheet, number, start + rows - 1)
  slack_of(sheet, number, start, rows - 1)
    .then(before, last.speed, track.cell_at(sheet, next, number), sheet.instruments)
}

// Every lap goes through the same control states.
pub proof fn laps_flow_alike(sheet: Sheet, laps: Laps, lap: Int, rows: Int) {
  require laps.are_of(sheet), lap >= 0, rows >= 0
  claim laps.start_of(lap) >= laps.first_row
    and flow.of_row(sheet, laps.first_row + rows) is not none
  claim flow.of_row(sheet, laps.start_of(lap) + rows) == flow.of_row(sheet, laps.first_row + rows)
  decreases lap

  flow.keeps_recurring(sheet, laps.first_row, laps.rows, laps.first_row + rows)
  if lap > 0 { laps_flow_alike(sheet, laps, lap - 1, rows) }
}

// If one lap begins as a shifted copy of another, it stays one for as long as the slack allows.
proof fn stays_shifted(
  sheet: Sheet,
  number: u8,
  a: Int,
  b: Int,
  shift: Shift,
  times: Times,
  rows: Int,
  until: Int,
) {
  require number < sheet.channel_count, a >= 0, b >= 0, 0 <= rows <= until
  require flow.of_row(sheet, a) == flow.of_row(sheet, b), flow.of_row(sheet, a + until) is not none
  require slack_of(sheet, number, a, until).allows(shift, times)
  require track.of_row(sheet, number, b) == shift.applied(track.of_row(sheet, number, a), times)
  claim flow.of_row(sheet, a + rows) == flow.of_row(sheet, b + rows)
  claim track.of_row(sheet, number, b + rows)
    == shift.applied(track.of_row(sheet, number, a + rows), times)
  decreases until

  if until > 0
      and flow.of_row(sheet, a + until - 1) is some(last)
      and flow.of_row(sheet, a + until) is some(next) {
    (room, before) =
      (slack_of(sheet, number, a, until - 1), track.of_row(sheet, number, a + until - 1))
    cell = track.cell_at(sheet, next, number)
    slack.keeps_shift(room, before, last.speed, cell, sheet.instruments, shift, times)
    stays_shifted(sheet, number, a, b, shift, times, min(rows, until - 1), until - 1)
  }
}

// Whether a lap ends as a shifted copy of its start, and has the slack for this many more shifts.
spec fn is_stretch(
  sheet: Sheet,
  number: u8,
  laps: Laps,
  lap: Int,
  copies: Int,
  shift: Shift,
) -> Bool {
  require number < sheet.channel_count

  first = track.of_row(sheet, number, laps.start_of(lap))
  second = track.of_row(sheet, number, laps.start_of(lap) + laps.rows)
  room = slack_of(sheet, number, laps.start_of(lap), laps.rows)
  copies == 0
    or (shift == Shift.between(first, second)
      and shift.applied(first, 1) == second
      and every times in 0..=copies { room.allows(shift, times) })
}

proof fn copies_first_lap(
  sheet: Sheet,
  number: u8,
  laps: Laps,
  lap: Int,
  times: Times,
  shift: Shift,
  rows: Int,
) {
  spec start = laps.start_of(lap)

  require laps.are_of(sheet), number < sheet.channel_count, lap >= 0, 0 <= rows <= laps.rows
  require is_stretch(sheet, number, laps, lap, times, shift)

  claim track.of_row(sheet, number, laps.start_of(lap + times) + rows)
    == shift.applied(track.of_row(sheet, number, start + rows), times)

  decreases times

  if times > 0 {
    copies_first_lap(sheet, number, laps, lap, times - 1, shift, laps.rows)
    slack.shifts_add_up(
      track.of_row(sheet, number, start),
      track.of_row(sheet, number, start + laps.rows),
      times,
    )
    laps_flow_alike(sheet, laps, lap, 0)
    laps_flow_alike(sheet, laps, lap + times, 0)
    stays_shifted(sheet, number, start, laps.start_of(lap + times), shift, times, rows, laps.rows)
  }
}

// Once a channel has begun two laps alike, whole periods of that many laps can be left out.
pub proof fn periods_drop_out(
  sheet: Sheet,
  number: u8,
  laps: Laps,
  from: Int,
  period: Int,
  more: Int,
  rows: Int,
) {
  require laps.are_of(sheet), from >= 0, period >= 1, more >= 0, rows >= 0
  require begin_alike(sheet, number, laps, from, from + period)
  claim track.of_row(sheet, number, laps.start_of(from + more) + rows)
    == track.of_row(sheet, number, laps.start_of(from + more % period) + rows)
  decreases more

  if more >= period {
    laps_flow_alike(sheet, laps, from, 0)
    laps_flow_alike(sheet, laps, from + period, 0)
    track.go_on_alike(
      sheet,
      number,
      laps.start_of(from),
      laps.start_of(from + period),
      (more - period) * laps.rows + rows,
    )
    periods_drop_out(sheet, number, laps, from, period, more - period, rows)
  }
}
