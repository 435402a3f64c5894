// Decides which row follows which: orders, jumps and counted repeats.

must not panic

import ./score { Place, Speed, Tempo }
import ./sheet { Repeat, Sheet, has_place, max_nesting }

// A song's control state during one row. It holds all that decides which rows follow and how long
// they last, so if it ever recurs, the song goes round forever. A counted repeat comes back to the
// same place, but with a different count.
pub data Flow {
  place: Place,

  // These include the row's own changes. If they didn't, a song whose first row sets its tempo
  // would seem to loop from its second.
  speed: Speed,
  tempo: Tempo,

  // How often the repeat at each depth has gone back. It's 0 at a depth that has no open repeat.
  returns: [u8; max_nesting],
}

// The part of that which decides which rows follow.
pub data Route { place: Place, returns: [u8; max_nesting] }

pub fn Flow.route(self) -> Route { Route { place: @place, returns: @returns } }

// A song that loops has rows without end, but any later row's frame might not fit in an Int. The
// quickest song takes 340 years to get this far.
pub const last_countable_row = 1 << 40

// The rows from one checkpoint to the next. Closer ones would take more memory, and a seek already
// takes only microseconds.
pub const spacing = 32

const no_returns = [u8(0); max_nesting]

pub spec fn Flow.is_in(self, sheet: Sheet) -> Bool { has_place(sheet.orders, @place) }

pub fn first(sheet: Sheet) -> Flow {
  claim result.is_in(sheet)

  top = Place { order: sheet.first_order, row: 0 }
  Flow { place: top, speed: sheet.speed, tempo: sheet.tempo, returns: no_returns }.at(sheet, top)
}

// Returns the state during the next row, or none if the song ends with this one.
pub fn Flow.next(self, sheet: Sheet) -> Flow? {
  proved require @is_in(sheet)
  claim never panics
  claim terminates
  claim if result is some(next) { next.is_in(sheet) }

  row = sheet.row(@place)
  var flow = self
  if go_back(edit flow.returns, sheet.repeats[row.repeats.start..row.repeats.end]) is some(top) {
    return flow.at(sheet, Place { ..@place, row: top })
  }

  is_last_row = Int(@place.row) + 1 >= sheet.orders[@place.order].size
  if row.exit is :next_row and not is_last_row {
    return flow.at(sheet, Place { ..@place, row: @place.row + 1 })
  }

  // Any other exit gives up the repeats that it leaves. One that it stays inside has to keep its
  // count, or it would never finish.
  stays_in_order = row.exit is :jump(place) and place.order == @place.order
  kept = if stays_in_order { row.repeats_kept } else { 0 }
  flow.returns[kept..].fill(0)
  match row.exit {
    :next_row | :next_order => {
      flow.at(sheet, Place { order: try order_after(sheet, @place.order), row: 0 })
    }
    :jump(place) => flow.at(sheet, place)
    :stop => none
  }
}

// Counts a play of the repeats that end with a row. If one goes back, it returns the row to go to.
fn go_back(edit returns: [u8; max_nesting], ending: [Repeat]) -> u8? {
  claim if result is some(row) {
    any repeat in ending { repeat.first_row == row }
  }

  for repeat in ending {
    edit count = returns[repeat.depth]
    if count < repeat.plays - 1 {
      count += 1
      return repeat.first_row
    }

    count = 0
  }

  none
}

// Like `next`, for a row that's known not to be the last.
pub fn Flow.following(self, sheet: Sheet) -> Flow {
  proved require @is_in(sheet) and @next(sheet) is not none
  claim @next(sheet) == some(result)

  @next(sheet) else panic("the song has another row")
}

// Moves to a row, and takes on its speed and tempo.
fn Flow.at(self, sheet: Sheet, place: Place) -> Flow {
  proved require has_place(sheet.orders, place)

  row = sheet.row(place)
  Flow { ..self, place, speed: row.speed else @speed, tempo: row.tempo else @tempo }
}

fn order_after(sheet: Sheet, order: u8) -> u8? {
  if Int(order) + 1 < sheet.orders.size { order + 1 } else { sheet.restart }
}

// The control state that playing from the start gives a row, or none if the song has ended by then.
pub spec fn of_row(sheet: Sheet, row: Int) -> Flow? {
  claim if result is some(found) { found.is_in(sheet) }

  if row <= 0 { known_first(sheet) } else { (try of_row(sheet, row - 1)).next(sheet) }
}

// A recursive spec can only call code whose result is optional.
fn known_first(sheet: Sheet) -> Flow? { first(sheet) }

// Whether the control state of a row comes again a lap later.
pub spec fn recurs(sheet: Sheet, row: Int, lap: Int) -> Bool {
  row >= 0
    and lap >= 1
    and of_row(sheet, row) is not none
    and of_row(sheet, row) == of_row(sheet, row + lap)
}

pub proof fn stays_ended(sheet: Sheet, row: Int, later: Int) {
  require 0 <= row <= later
  claim if of_row(sheet, row) is none { of_row(sheet, later) is none }
}

// Once a state has recurred, the song has every row, and each later one recurs too.
pub proof fn keeps_recurring(sheet: Sheet, start: Int, lap: Int, row: Int) {
  require recurs(sheet, start, lap), row >= 0
  claim of_row(sheet, row) is not none and if row >= start { recurs(sheet, row, lap) }
  decreases row

  if row > start {
    keeps_recurring(sheet, start, lap, row - 1)
    stays_ended(sheet, row, row - 1 + lap)
  }
}
