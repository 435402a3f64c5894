// Where a song goes, whatever its speeds and tempos, and so at which rows it comes round.

must not panic

import ./flow { Flow, Route }
import ./score { Place }
import ./sheet { Sheet, has_place }

// The route that playing from the start gives a row, or none if the song has ended by then.
spec fn of_row(sheet: Sheet, row: Int) -> Route? { (try flow.of_row(sheet, row)).route() }

// Whether the song goes on from a row as it does from a lap later, though perhaps at another pace.
pub spec fn recurs(sheet: Sheet, row: Int, lap: Int) -> Bool {
  row >= 0
    and lap >= 1
    and of_row(sheet, row) is not none
    and of_row(sheet, row) == of_row(sheet, row + lap)
}

// Whether that's so from this row, and not from the one before.
pub spec fn loops_from(sheet: Sheet, top: Int, lap: Int) -> Bool {
  recurs(sheet, top, lap) and not recurs(sheet, top - 1, lap)
}

// Whether the song is back at the top of its route's loop as this row begins.
pub spec fn comes_round(sheet: Sheet, row: Int) -> Bool {
  any top in 0..row { loops_from(sheet, top, row - top) }
}

// Whether two songs have the same orders, jumps and repeats. Their speeds and tempos may differ.
spec fn are_laid_out_alike(a: Sheet, b: Sheet) -> Bool {
  (a.orders, a.restart, a.first_order) == (b.orders, b.restart, b.first_order)
    and every place: Place {
      if has_place(a.orders, place) {
        (one, other) = (a.row(place), b.row(place))
        (one.exit, one.repeats_kept) == (other.exit, other.repeats_kept)
          and a.repeats[one.repeats.start..one.repeats.end]
            == b.repeats[other.repeats.start..other.repeats.end]
      }
    }
}

proof fn steps_alike(a: Sheet, b: Sheet, one: Flow, other: Flow) {
  require are_laid_out_alike(a, b), one.is_in(a), one.route() == other.route()
  claim one.next(a).map(next => next.route()) == other.next(b).map(next => next.route())
}

proof fn routes_are_alike(a: Sheet, b: Sheet, row: Int) {
  require are_laid_out_alike(a, b)
  claim of_row(a, row) == of_row(b, row)
  decreases row

  if row > 0 {
    routes_are_alike(a, b, row - 1)
    if flow.of_row(a, row - 1) is some(one) and flow.of_row(b, row - 1) is some(other) {
      steps_alike(a, b, one, other)
    }
  }
}

// Changes of speed and tempo never change which rows count as a song's end, on any lap.
pub proof fn pace_moves_no_end(a: Sheet, b: Sheet, row: Int) {
  require are_laid_out_alike(a, b)
  claim comes_round(a, row) == comes_round(b, row)

  prove every each: Int { of_row(a, each) == of_row(b, each) } by { routes_are_alike(a, b, each) }
}
