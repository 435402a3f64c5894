// Decides which row follows which: orders, jumps and counted repeats.

import ./change { Change }
import ./score { Place, Speed, Tempo }
import ./sheet { Row, Sheet, max_nesting }

// A song's control state during one row. It holds all that decides which rows follow and how long
// they last, so if it ever recurs, the song goes round forever. A counted repeat comes back to the
// same place, but with a different count.
pub data Flow {
  place: Place,

  // These include the row's own changes. If they didn't, a song whose first row sets its tempo
  // would seem to loop from its second.
  speed: Speed,
  tempo: Tempo,

  // How often the repeat at each depth has gone back. It's 0 at a depth that has no open repeat.
  returns: [u8; max_nesting],
}

const no_returns = [u8(0); max_nesting]

pub fn first(sheet: Sheet) -> Flow {
  top = Place { order: 0, row: 0 }
  Flow { place: top, speed: sheet.speed, tempo: sheet.tempo, returns: no_returns }.at(sheet, top)
}

// Returns the state during the next row, or none if the song ends with this one.
pub fn Flow.next(self, sheet: Sheet) -> Flow? {
  row = @row(sheet)
  var flow = self
  for repeat in sheet.repeats[row.repeats.start..row.repeats.end] {
    edit returns = flow.returns[repeat.depth]
    if returns < repeat.plays - 1 {
      returns += 1
      return flow.at(sheet, Place { ..@place, row: repeat.first_row })
    }

    returns = 0
  }

  is_last_row = Int(@place.row) + 1 >= sheet.orders[@place.order].size
  if row.exit is :next_row and not is_last_row {
    return flow.at(sheet, Place { ..@place, row: @place.row + 1 })
  }

  // Any other exit gives up the repeats that are still open.
  flow.returns = no_returns
  match row.exit {
    :next_row | :next_order => {
      flow.at(sheet, Place { order: try order_after(sheet, @place.order), row: 0 })
    }
    :jump(place) => flow.at(sheet, place)
    :stop => none
  }
}

// Which of the sheet's rows this is.
pub fn Flow.row_index(self, sheet: Sheet) -> Int {
  Int(sheet.orders[@place.order].start) + @place.row
}

fn Flow.row(self, sheet: Sheet) -> read Row { sheet.rows[sheet.row_numbers[@row_index(sheet)]] }

// What the row's cells say to one bank of channels.
pub inline fn Flow.changes(self, sheet: Sheet, bank_number: Int) -> [Change] {
  run = @row_index(sheet) * sheet.bank_count() + bank_number
  sheet.changes[sheet.bounds[run]..sheet.bounds[run + 1]]
}

// Moves to a row, and takes on its speed and tempo.
fn Flow.at(self, sheet: Sheet, place: Place) -> Flow {
  moved = Flow { ..self, place }
  row = moved.row(sheet)
  Flow { ..moved, speed: row.speed else @speed, tempo: row.tempo else @tempo }
}

fn order_after(sheet: Sheet, order: u8) -> u8? {
  if Int(order) + 1 < sheet.orders.size { order + 1 } else { sheet.restart }
}

// The control state that playing from the start gives a row, or none if the song has ended by then.
pub spec fn of_row(sheet: Sheet, row: Int) -> Flow? {
  if row <= 0 { known_first(sheet) } else { (try of_row(sheet, row - 1)).next(sheet) }
}

// A recursive spec can only call code whose result is optional.
fn known_first(sheet: Sheet) -> Flow? { first(sheet) }
