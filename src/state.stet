// Moves all of a song's channels from one row to the next, without making any sound. The first
// pass, a seek and the player all take this same step.

must not panic

import ./bank { Bank }
import ./change { lanes }
import ./channel { Channel }
import ./flow { Flow }
import ./sheet { Sheet }
import ./track { Track }

// A song at the start of a row, with that row's cells already played. The last bank may have lanes
// to spare, which stay silent.
pub data State { flow: Flow, banks: List<Bank> }

// Whether this is just what playing from the start gives a row, in every channel.
pub spec fn State.is_at(self, sheet: Sheet, row: Int) -> Bool {
  row >= 0
    and @fits(sheet)
    and flow.of_row(sheet, row) == some(@flow)
    and every i in 0..sheet.channel_count { @track(i) == track.of_row(sheet, u8(i), row) }
}

pub spec fn State.fits(self, sheet: Sheet) -> Bool {
  @banks.size == sheet.bank_count()
    and every each in @banks { each.has_fades_of(sheet.instruments) }
}

pub fn first(sheet: Sheet) -> State {
  claim result.is_at(sheet, 0)

  var state = silent(sheet, flow.first(sheet))
  state.begin_row(sheet, 0)
  state
}

fn silent(sheet: Sheet, at: Flow) -> State {
  claim result.flow == at and result.fits(sheet)
  claim every i in 0..sheet.channel_count { result.track(i) == Track {} }

  unused = Bank { fade: [sheet.instruments[0].fade; lanes] }
  State { flow: at, banks: List.filled(sheet.bank_count(), unused) }
}

pub fn State.track(self, number: Int) -> Track {
  proved require 0 <= number < @banks.size * lanes

  @banks[number / lanes].track(number % lanes)
}

pub fn State.restore(edit self, sheet: Sheet, number: Int, saved: Track) {
  proved require @fits(sheet) and 0 <= number < sheet.channel_count
  claim @fits(sheet) and @flow == old @flow
  claim every i in 0..sheet.channel_count {
    @track(i) == if i == number { saved } else { (old self).track(i) }
  }

  @banks[number / lanes].restore(number % lanes, saved, sheet.instruments)
}

pub fn State.save_channels(self, sheet: Sheet, edit saved: List<Track>) {
  proved require @fits(sheet)
  claim saved.size == old saved.size + sheet.channel_count
  claim every i in 0..old saved.size { saved[i] == (old saved)[i] }
  claim every i in 0..sheet.channel_count { saved[old saved.size + i] == @track(i) }

  for i in 0..sheet.channel_count { saved.push(@track(i)) }
}

pub fn restored(sheet: Sheet, at: Flow, tracks: [Track]) -> State {
  proved require tracks.size == sheet.channel_count
  claim result.flow == at and result.fits(sheet)
  claim every i in 0..tracks.size { result.track(i) == tracks[i] }

  var state = silent(sheet, at)
  for number, saved in tracks { state.restore(sheet, number, saved) }

  state
}

// Moves to the next row. If the song ends with this one, it returns false and changes nothing.
pub fn State.step(edit self, sheet: Sheet) -> Bool {
  proved require @fits(sheet) and @flow.is_in(sheet)
  claim result == ((old @flow).next(sheet) is not none)
  claim if result { @follows(old self, sheet) } else { self == old self }

  ticks = @flow.speed
  @flow = @flow.next(sheet) else return false
  @begin_row(sheet, ticks)
  true
}

pub spec fn State.follows(self, before: State, sheet: Sheet) -> Bool {
  before.flow.is_in(sheet)
    and before.flow.next(sheet) == some(@flow)
    and @has_begun_row(before, sheet, before.flow.speed)
}

spec fn State.has_begun_row(self, before: State, sheet: Sheet, ticks: u8) -> Bool {
  before.fits(sheet) and @fits(sheet) and @flow.is_in(sheet) and every i in 0..sheet.channel_count {
    cell = track.cell_at(sheet, @flow, u8(i))
    @track(i) == before.track(i).after(ticks, sheet.instruments).playing(cell, sheet.instruments)
  }
}

pub proof fn steps_to_next_row(before: State, after: State, sheet: Sheet, row: Int) {
  require before.is_at(sheet, row), after.follows(before, sheet)
  claim after.is_at(sheet, row + 1)
}

// Passes the ticks of the last row, and plays the cells of the one that the flow is on.
simd fn State.begin_row(edit self, sheet: Sheet, ticks: u8) {
  proved require @fits(sheet) and @flow.is_in(sheet)
  claim @flow == old @flow and @has_begun_row(old self, sheet, ticks)

  for number, edit each in @banks {
    invariant every i in 0..number {
      @banks[i].follows((old @banks)[i], ticks, sheet.changes_at(@flow.place, i), sheet.instruments)
    }

    each.step(ticks, sheet.changes_at(@flow.place, number), sheet.instruments)
  }
}

pub fn State.channels(self, sheet: Sheet) -> List<Channel> {
  proved require @fits(sheet)
  claim result.size == sheet.channel_count
  claim every i, channel in result { channel == @track(i).channel(sheet.instruments) }

  List.filled_by(sheet.channel_count, i => @track(i).channel(sheet.instruments))
}
