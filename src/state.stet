// Moves all of a song's channels from one row to the next, without making any sound. The first
// pass, a seek and the player all take this same step.

import ./channel { Channel }
import ./flow { Flow }
import ./sheet { Sheet }

// A song at the start of a row, with that row's cells already played.
pub data State { flow: Flow, channels: List<Channel> }

pub fn first(sheet: Sheet) -> State {
  silent = Channel { instrument: sheet.instruments[0] }
  var state = State { flow: flow.first(sheet), channels: List.filled(sheet.channel_count, silent) }
  state.play_cells(sheet)
  state
}

// Moves to the next row. If the song ends with this one, it returns false and changes nothing.
pub fn State.step(edit self, sheet: Sheet) -> Bool {
  next = @flow.next(sheet) else return false
  for edit channel in @channels {
    channel = channel.after(@flow.speed)
    channel.begin_row()
  }

  @flow = next
  @play_cells(sheet)
  true
}

fn State.play_cells(edit self, sheet: Sheet) {
  span = @flow.row(sheet).cells
  for cell in sheet.cells[span.start..span.end] {
    @channels[cell.channel].play(cell, sheet.instruments)
  }
}
