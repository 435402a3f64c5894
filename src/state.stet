// Moves all of a song's channels from one row to the next, without making any sound. The first
// pass, a seek and the player all take this same step.

import ./bank { Bank, Saved }
import ./change { lanes }
import ./channel { Channel }
import ./flow { Flow }
import ./sheet { Sheet }

// A song at the start of a row, with that row's cells already played. The last bank may have lanes
// to spare, which stay silent.
pub data State { flow: Flow, banks: List<Bank> }

pub fn first(sheet: Sheet) -> State {
  var state = silent(sheet, flow.first(sheet))
  state.begin_row(sheet, 0)
  state
}

fn silent(sheet: Sheet, at: Flow) -> State {
  unused = Bank { fade: [sheet.instruments[0].fade; lanes] }
  State { flow: at, banks: List.filled(sheet.bank_count(), unused) }
}

pub fn State.save_channels(self, sheet: Sheet, edit saved: List<Saved>) {
  for i in 0..sheet.channel_count { saved.push(@banks[i / lanes].save(i % lanes)) }
}

pub fn restored(sheet: Sheet, at: Flow, channels: [Saved]) -> State {
  var state = silent(sheet, at)
  for i, saved in channels {
    state.banks[i / lanes].restore(i % lanes, saved, sheet.instruments)
  }

  state
}

// Moves to the next row. If the song ends with this one, it returns false and changes nothing.
pub fn State.step(edit self, sheet: Sheet) -> Bool {
  claim result or self == old self

  ticks = @flow.speed
  @flow = @flow.next(sheet) else return false
  @begin_row(sheet, ticks)
  true
}

// Passes the ticks of the last row, and plays the cells of the one that the flow is on.
simd fn State.begin_row(edit self, sheet: Sheet, ticks: u8) {
  for number, edit each in @banks {
    each.pass(ticks)
    each.play(sheet.changes_at(@flow.place, number), sheet.instruments)
  }
}

pub fn State.channels(self, sheet: Sheet) -> List<Channel> {
  List.filled_by(sheet.channel_count, i => @banks[i / lanes].channel(i % lanes, sheet.instruments))
}

// The state that playing from the start gives a row, or none if the song has ended by then.
pub spec fn of_row(sheet: Sheet, row: Int) -> State? {
  if row <= 0 { known_first(sheet) } else { stepped(try of_row(sheet, row - 1), sheet) }
}

// A recursive spec can only call code that edits nothing, and whose result is optional.
fn known_first(sheet: Sheet) -> State? { first(sheet) }

pub fn stepped(before: State, sheet: Sheet) -> State? {
  var after = copy before
  if after.step(sheet) { after } else { none }
}

// If two rows have the same state, so do the rows that are as far after each.
pub proof fn go_on_alike(sheet: Sheet, a: Int, b: Int, rows: Int) {
  require a >= 0, b >= 0, rows >= 0, of_row(sheet, a) == of_row(sheet, b)
  claim of_row(sheet, a + rows) == of_row(sheet, b + rows)
}

// Once a state has recurred, whole periods can be left out.
pub proof fn periods_drop_out(sheet: Sheet, start: Int, period: Int, rows: Int) {
  require start >= 0, period >= 1, rows >= 0, of_row(sheet, start) == of_row(sheet, start + period)
  claim of_row(sheet, start + rows) == of_row(sheet, start + rows % period)
  decreases rows

  if rows >= period {
    go_on_alike(sheet, start, start + period, rows - period)
    periods_drop_out(sheet, start, period, rows - period)
  }
}

// What's proved of a song's length and loop is about the very rows that the player goes through.
pub proof fn follows_the_flow(sheet: Sheet, row: Int) {
  claim if of_row(sheet, row) is some(played) { flow.of_row(sheet, row) == some(played.flow) }
}
