// Where a song goes, whatever its speeds and tempos, and so at which rows it comes round.

must not panic

import ./flow { Flow, Route }
import ./score { Place }
import ./sheet { Sheet, has_place }

// The route that playing from the start gives a row, or none if the song has ended by then.
spec fn of_row(sheet: Sheet, row: Int) -> Route? { (try flow.of_row(sheet, row)).route() }

// Whether the song goes on from a row as it does from a lap later, though perhaps at another pace.
pub spec fn recurs(sheet: Sheet, row: Int, lap: Int) -> Bool {
  row >= 0
    and lap >= 1
    and of_row(sheet, row) is not none
    and of_row(sheet, row) == of_row(sheet, row + lap)
}

// Whether that's so from this row, and not from the one before.
pub spec fn loops_from(sheet: Sheet, top: Int, lap: Int) -> Bool {
  recurs(sheet, top, lap) and not recurs(sheet, top - 1, lap)
}

// Whether the song is back at the top of its route's loop as this row begins.
pub spec fn comes_round(sheet: Sheet, row: Int) -> Bool {
  opaque

  any top in 0..row { loops_from(sheet, top, row - top) }
}

// Whether two songs have the same orders, jumps and repeats. Their speeds and tempos may differ.
spec fn are_laid_out_alike(a: Sheet, b: Sheet) -> Bool {
  (a.orders, a.restart, a.first_order) == (b.orders, b.restart, b.first_order)
    and every place: Place {
      if has_place(a.orders, place) {
        (one, other) = (a.row(place), b.row(place))
        (one.exit, one.repeats_kept) == (other.exit, other.repeats_kept)
          and a.repeats[one.repeats.start..one.repeats.end]
            == b.repeats[other.repeats.start..other.repeats.end]
      }
    }
}

proof fn steps_alike(a: Sheet, b: Sheet, one: Flow, other: Flow) {
  require are_laid_out_alike(a, b), one.is_in(a), one.route() == other.route()
  claim one.next(a).map(next => next.route()) == other.next(b).map(next => next.route())
}

proof fn routes_are_alike(a: Sheet, b: Sheet, row: Int) {
  require are_laid_out_alike(a, b)
  claim of_row(a, row) == of_row(b, row)
  decreases row

  if row > 0 {
    routes_are_alike(a, b, row - 1)
    if flow.of_row(a, row - 1) is some(one) and flow.of_row(b, row - 1) is some(other) {
      steps_alike(a, b, one, other)
    }
  }
}

// Changes of speed and tempo never change the rows at which a song comes round, on any lap.
pub proof fn pace_moves_no_round(a: Sheet, b: Sheet, row: Int) {
  require are_laid_out_alike(a, b)
  claim comes_round(a, row) == comes_round(b, row)

  prove every each: Int { of_row(a, each) == of_row(b, each) } by { routes_are_alike(a, b, each) }
}

// Once a route has recurred, each later one does too.
pub proof fn keeps_recurring(sheet: Sheet, top: Int, lap: Int, row: Int) {
  claim if recurs(sheet, top, lap) and row >= top { recurs(sheet, row, lap) }
  decreases row

  if recurs(sheet, top, lap) and row > top {
    keeps_recurring(sheet, top, lap, row - 1)
    flow.stays_ended(sheet, row, row - 1 + lap)
    if flow.of_row(sheet, row - 1) is some(one)
        and flow.of_row(sheet, row - 1 + lap) is some(other) {
      steps_alike(sheet, sheet, one, other)
    }
  }
}

pub proof fn laps_are_alike(sheet: Sheet, row: Int, lap: Int, count: Int) {
  require recurs(sheet, row, lap), count >= 0
  claim of_row(sheet, row + count * lap) == of_row(sheet, row)
  decreases count

  if count > 0 {
    laps_are_alike(sheet, row, lap, count - 1)
    keeps_recurring(sheet, row, lap, row + (count - 1) * lap)
  }
}

// After a lap of its route, a song's whole control state recurs.
pub proof fn pace_settles(sheet: Sheet, top: Int, lap: Int) {
  require recurs(sheet, top, lap)
  claim flow.recurs(sheet, top + lap, lap)

  sets_pace_alike(sheet, top, lap, top + lap)
}

// By any row, two laps have set the same speed, or else neither has set one. So it is with tempos.
proof fn sets_pace_alike(sheet: Sheet, top: Int, lap: Int, row: Int) {
  require recurs(sheet, top, lap), row >= top
  claim flow.of_row(sheet, top) is some(a_top)
    and flow.of_row(sheet, top + lap) is some(b_top)
    and flow.of_row(sheet, row) is some(a)
    and flow.of_row(sheet, row + lap) is some(b)
    and a.route() == b.route()
    and (a.speed == b.speed or (a.speed == a_top.speed and b.speed == b_top.speed))
    and (a.tempo == b.tempo or (a.tempo == a_top.tempo and b.tempo == b_top.tempo))
  decreases row

  keeps_recurring(sheet, top, lap, row)
  if row > top { sets_pace_alike(sheet, top, lap, row - 1) }
}
