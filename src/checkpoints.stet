// The silent first pass. It keeps the state of every 32nd row, from which any other is only a few
// steps away.

must not panic

import ./drift { Allowance, Drift, Laps, begin_alike }
import ./flow { Flow, last_countable_row, spacing }
import ./shape { Loop, Shape, TooLong }
import ./sheet { Sheet }
import ./state { State }
import ./track { Track }

// The states of the rows that have checkpoints.
type Trail {
  flows: List<Flow> = [],
  channels: List<Track> = [],  // All of the first state's, then the second's, and so on.
}

spec fn Trail.is_of(self, sheet: Sheet) -> Bool {
  @channels.size == @flows.size * sheet.channel_count
    and (every i, each in @flows { flow.of_row(sheet, i * spacing) == some(each) })
    and every i, each in @channels { each == saved_at(sheet, i) }
}

// What belongs at an index of a trail's channels.
spec fn saved_at(sheet: Sheet, index: Int) -> Track {
  opaque

  require index >= 0

  track.of_row(sheet, u8(index % sheet.channel_count), index / sheet.channel_count * spacing)
}

fn Trail.add(edit self, sheet: Sheet, current: State) {
  proved require @is_of(sheet) and current.is_at(sheet, @flows.size * spacing)
  claim @is_of(sheet) and @flows.size == old @flows.size + 1

  @flows.push(current.flow)
  current.save_channels(sheet, edit @channels)
}

fn Trail.state(self, sheet: Sheet, index: Int) -> State {
  proved require @is_of(sheet) and 0 <= index < @flows.size
  claim result.is_at(sheet, index * spacing)

  tracks = @channels.chunk(index, sheet.channel_count)
  prove every i in 0..tracks.size { tracks[i] == track.of_row(sheet, u8(i), index * spacing) }

  state.restored(sheet, @flows[index], tracks)
}

// On each of these laps, every channel is the same as on the first, but for those that drift.
type Settled { laps: Laps, drifts: List<Drift> }

spec fn Settled.describes(self, sheet: Sheet) -> Bool {
  @laps.are_of(sheet) and account_for(@drifts, sheet, @laps, sheet.channel_count)
}

// Whether each of the first channels either comes again after a lap, or has a drift that's right.
spec fn account_for(drifts: [Drift], sheet: Sheet, laps: Laps, count: Int) -> Bool {
  drifts.size <= count <= sheet.channel_count
    and (every each in drifts { each.describes(sheet, laps) })
    and every i in 0..count {
      begin_alike(sheet, u8(i), laps, 0, 1) or any each in drifts { each.number == i }
    }
}

// The states are those at the start of the first two laps.
fn Settled.new(sheet: Sheet, laps: Laps, first: State, second: State, max_rows: Size) -> Settled
    fails TooLong {
  proved require laps.are_of(sheet)
  proved require first.is_at(sheet, laps.first_row)
    and second.is_at(sheet, laps.first_row + laps.rows)
  claim Flow.next.calls.size <= drift.most_rows(max_rows)
  claim never fails TooLong { excess: :rows, .. }
  claim if succeeds { result.laps == laps and result.describes(sheet) }

  var drifts = List<Drift>(), allowance = Allowance(sheet, max_rows)
  for number in 0..sheet.channel_count {
    invariant account_for(drifts, sheet, laps, number)
    invariant Flow.next.calls.size + allowance.rows_left <= drift.most_rows(max_rows)

    if first.track(number) != second.track(number) {
      drifts.push(
        drift.follow(sheet, u8(number), laps, first.flow, first.track(number), edit allowance)
      )
    }
  }

  Settled { laps, drifts }
}

pub type Checkpoints {
  pub readonly sheet: Sheet,
  trail: Trail,
  settled: Settled?,  // It's none if the song ends.
}
  claim @trail.is_of(@sheet)
  claim if @settled is some(settled) { settled.describes(@sheet) }

  // The trail covers a whole lap, or else the whole song.
  claim if @settled is some(settled) {
    settled.laps.first_row % spacing == 0
      and settled.laps.start_of(1) <= @trail.flows.size * spacing
  } else {
    flow.of_row(@sheet, @trail.flows.size * spacing) is none
  }

// Whether each of the song's first rows has a checkpoint at it, or fewer than `spacing` before it.
pub spec fn Checkpoints.cover(self, rows: Int) -> Bool { rows <= @trail.flows.size * spacing }

pub fn Checkpoints.record(take sheet: Sheet, shape: Shape, max_rows: Size) -> Checkpoints
    fails TooLong {
  proved require shape.describes(sheet) and 1 <= shape.row_count <= last_countable_row
  claim Flow.next.calls.size <= 2 * shape.row_count + spacing + drift.most_rows(max_rows)
  claim never fails TooLong { excess: :rows, .. }
  claim if succeeds {
    result.sheet == old sheet and result.cover(shape.row_count)
  } else {
    shape.looping is not none
  }

  // Most songs that loop have settled a few rows into their second lap.
  var trail = Trail {}, current = state.first(sheet), settled: Settled? = none
  trail.channels.reserve_exact((shape.row_count / spacing + 3) * sheet.channel_count)
  trail.add(sheet, current)
  trail.extend(sheet, edit current, 0, shape.row_count - 1)
  if shape.looping is some(Loop { start, .. }) {
    settled = trail.settle(sheet, edit current, start, shape.row_count - start, max_rows)
  }

  trail.flows.shrink_to_fit()
  trail.channels.shrink_to_fit()
  Checkpoints { sheet, trail, settled }
}

// Whether the pass has got to this row, and has kept each checkpoint so far.
spec fn Trail.has_reached(self, sheet: Sheet, current: State, row: Int) -> Bool {
  @is_of(sheet) and current.is_at(sheet, row) and @flows.size == row / spacing + 1
}

fn Trail.extend(edit self, sheet: Sheet, edit current: State, from: Int, to: Int) {
  proved require @has_reached(sheet, current, from)
    and from <= to
    and flow.of_row(sheet, to) is not none
  claim Flow.next.calls.size <= to - from
  claim @has_reached(sheet, current, to)

  for row in from..to {
    invariant @has_reached(sheet, current, row)

    proof flow.stays_ended(sheet, row + 1, to)
    step_between(edit current, sheet, row, row + 1)
    if (row + 1) % spacing == 0 { @add(sheet, current) }
  }
}

// Notes and effect memory carry over from one lap of the loop into the next, so the channels may
// take longer than the control state to start repeating. The pass goes on for up to one more lap to
// see them do it, and leaves any that haven't to drift.stet.
fn Trail.settle(
  edit self,
  sheet: Sheet,
  edit current: State,
  start: Int,
  lap: Int,
  max_rows: Size,
) -> Settled fails TooLong {
  proved require flow.recurs(sheet, start, lap) and start + lap <= last_countable_row
  proved require @has_reached(sheet, current, start + lap - 1)
  claim Flow.next.calls.size <= lap + spacing + drift.most_rows(max_rows)
  claim never fails TooLong { excess: :rows, .. }
  claim if succeeds { @is_of(sheet) and result.describes(sheet) }
  claim if succeeds { start + lap <= @flows.size * spacing }
  claim if succeeds {
    result.laps.first_row % spacing == 0 and result.laps.start_of(1) <= @flows.size * spacing
  }

  var row = start + lap - 1, index = start.ceil_div(spacing)
  loop {
    // Each checkpoint of the first lap is compared in turn with the row a lap after it.
    invariant @has_reached(sheet, current, row) and row <= index * spacing + lap
    invariant index * spacing < start + lap + spacing
    invariant Flow.next.calls.size <= row - (start + lap - 1)
    decreases start + lap + spacing - index * spacing

    first_row = index * spacing
    proof flow.keeps_recurring(sheet, start, lap, first_row)
    @extend(sheet, edit current, row, first_row + lap)
    earlier = @state(sheet, index)
    if earlier == current or first_row >= start + lap {
      return Settled(sheet, Laps { first_row, rows: lap }, earlier, current, max_rows)
    }

    (row, index) = (first_row + lap, index + 1)
  }
}

// The control state that a checkpoint has.
pub fn Checkpoints.flow_of(self, index: Int) -> Flow {
  proved require index >= 0 and @cover(index * spacing + 1)
  claim flow.of_row(@sheet, index * spacing) == some(result)

  @trail.flows[index]
}

pub fn Checkpoints.state_at(self, row: Int) -> State {
  proved require 0 <= row <= last_countable_row and flow.of_row(@sheet, row) is not none
  claim Flow.next.calls.size <= min(row, spacing - 1)
  claim Drift.track_at.calls.size <= @sheet.channel_count
  claim result.is_at(@sheet, row)

  like = @earliest_like(row)
  var current = @trail.state(@sheet, like.row / spacing)
  if like.lap > 0 and @settled is some(settled) {
    settled.carry(edit current, @sheet, like.lap, (like.row - settled.laps.first_row) / spacing)
  }

  step_between(edit current, @sheet, row - like.row % spacing, row)
  current
}

// A row that the trail covers, and how many laps later it's meant.
data Likeness { row: Int, lap: Int }

// Returns the earliest row that's known to have the same state as this one, but for the drifts.
fn Checkpoints.earliest_like(self, row: Int) -> Likeness {
  proved require row >= 0 and flow.of_row(@sheet, row) is not none
  claim 0 <= result.row < @trail.flows.size * spacing and 0 <= result.lap <= row
  claim result.row <= row
  claim if result.lap == 0 {
    result.row == row
  } else {
    @settled is some(settled)
      and settled.laps.start_of(0) <= result.row < settled.laps.start_of(1)
      and row == result.row + result.lap * settled.laps.rows
  }

  proof if row >= @trail.flows.size * spacing {
    flow.stays_ended(@sheet, @trail.flows.size * spacing, row)
  }

  if @settled is some(settled) and row > settled.laps.first_row {
    Laps { first_row, rows } = settled.laps
    Likeness { row: first_row + (row - first_row) % rows, lap: (row - first_row) / rows }
  } else {
    Likeness { row, lap: 0 }
  }
}

// Takes the state at one of the first lap's checkpoints on to the same point of a later lap.
fn Settled.carry(self, edit current: State, sheet: Sheet, lap: Int, checkpoint: Int) {
  spec rows = checkpoint * spacing
  spec row = @laps.start_of(lap) + rows
  proved require @describes(sheet) and 0 <= lap <= last_countable_row and 0 <= rows < @laps.rows
  proved require current.is_at(sheet, @laps.first_row + rows)
  claim Drift.track_at.calls.size <= sheet.channel_count
  claim current.is_at(sheet, row)

  proof drift.laps_flow_alike(sheet, @laps, lap, rows)
  prove every i in 0..sheet.channel_count {
    if begin_alike(sheet, u8(i), @laps, 0, 1) {
      current.track(i) == track.of_row(sheet, u8(i), row)
    }
  } by {
    drift.periods_drop_out(sheet, u8(i), @laps, 0, 1, lap, rows)
  }

  for done, each in @drifts {
    invariant every i in 0..sheet.channel_count {
      current.track(i) == track.of_row(sheet, u8(i), row)
        or any j in done..@drifts.size { @drifts[j].number == i }
    }

    current.restore(
      sheet,
      each.number,
      each.track_at(proof_only(sheet), proof_only(@laps), lap, checkpoint),
    )
  }
}

fn step_between(edit current: State, sheet: Sheet, from: Int, to: Int) {
  proved require current.is_at(sheet, from) and from <= to and flow.of_row(sheet, to) is not none
  claim Flow.next.calls.size <= to - from
  claim current.is_at(sheet, to)

  for row in from..to {
    spec before = current
    proof flow.stays_ended(sheet, row + 1, to)
    if not current.step(sheet) { panic("the song's shape says that it has row {row + 1}") }
    proof state.steps_to_next_row(before, current, sheet, row)
  }
}
