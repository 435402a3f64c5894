// Follows a note that's held from lap to lap, so that a seek to any lap needn't step through those
// before it. If nothing in the loop sets a channel's pitch, say, then every row just moves it by a
// fixed amount and stops it at its limits. Any number of such moves add up to a single one.

import ./track { vibrato_steps }
import ./change { Lane, lanes }
import ./channel { max_pitch }
import ./flow { Flow }
import ./sheet { Sheet }
import ./state { State }

table Quantity | top: Int {
  pitch        | max_pitch
  volume       | 255
  vibrato      | vibrato_steps - 1  // It wraps, where the others stop.
}

// One quantity of one channel.
pub type Gauge { bank: Int, lane: Lane, quantity: Quantity }

fn Gauge.value(self, state: State) -> Int {
  match @quantity {
    :pitch => state.banks[@bank].pitch[@lane]
    :volume => state.banks[@bank].volume[@lane]
    :vibrato => state.banks[@bank].vibrato_step[@lane]
  }
}

fn Gauge.set(self, edit state: State, value: Int) {
  match @quantity {
    :pitch => state.banks[@bank].pitch[@lane] = u16(value)
    :volume => state.banks[@bank].volume[@lane] = u8(value)
    :vibrato => state.banks[@bank].vibrato_step[@lane] = u8(value)
  }
}

// How far it would move during the state's row, if it had no limits.
fn Gauge.move(self, state: State) -> Int {
  rate: Int = match @quantity {
    :pitch => state.banks[@bank].slide_rate(@lane)
    :volume => state.banks[@bank].volume_rate(@lane)
    :vibrato => state.banks[@bank].vibrato_rate(@lane)
  }

  rate * state.flow.speed
}

// Returns the gauges that nothing in the loop sets or depends on. `start` is a row of the loop.
pub fn free_gauges(sheet: Sheet, start: Flow, lap: Int) -> List<Gauge> {
  var parts = List.filled(sheet.channel_count, 0), is_seen = List.filled(sheet.row_count(), false)
  var now = start
  for _ in 0..lap {
    if not replace(edit is_seen[sheet.row_index(now.place)], true) {
      for number in 0..sheet.bank_count() {
        for each in sheet.changes_at(now.place, number) {
          parts[number * lanes + each.lane()] |= 1 << each.part()
        }
      }
    }

    now = now.next(sheet) else panic("a loop never ends")
  }

  var free = List<Gauge>()
  for number, found in parts {
    if found & (1 << change.note_part) != 0 { continue }
    gauge = Gauge { bank: number / lanes, lane: number % lanes, quantity: :vibrato }
    free.push(gauge)
    if found & (1 << change.glide) == 0 { free.push(Gauge { ..gauge, quantity: :pitch }) }
    if found & (1 << change.volume_part) == 0 { free.push(Gauge { ..gauge, quantity: :volume }) }
  }

  free
}

// Whether the states are the same, apart from these gauges.
pub fn agree(earlier: State, later: State, free: [Gauge]) -> Bool {
  var rewound = copy later
  for gauge in free { gauge.set(edit rewound, gauge.value(earlier)) }
  rewound == earlier
}

// What some rows do to a quantity: they add `shift`, and leave it between `low` and `high`.
type Course { shift: i16, low: u16, high: u16 }

fn Course.new(quantity: Quantity) -> Course { Course { shift: 0, low: 0, high: u16(quantity.top) } }

fn Course.then(self, quantity: Quantity, move: Int) -> Course {
  if quantity is :vibrato {
    return Course { ..self, shift: i16((@shift + move) % vibrato_steps) }
  }

  // Once the shift has crossed the whole range, low and high have met, and it no longer matters.
  top = quantity.top
  Course {
    shift: i16((@shift + move).clamp(-top, top)),
    low: u16((@low + move).clamp(0, top)),
    high: u16((@high + move).clamp(0, top)),
  }
}

// Returns the value after going through the course some number of times.
fn Course.apply(self, quantity: Quantity, value: Int, times: Int) -> Int {
  if quantity is :vibrato { return (value + times * @shift) % vibrato_steps }
  if times == 0 { return value }
  once = (value + @shift).clamp(@low, @high)
  (once + (times - 1) * @shift).clamp(@low, @high)
}

// A gauge that differs from one lap to the next. Laps are counted from the row that it's first
// followed from, which has a checkpoint.
pub type Drift { gauge: Gauge, start: Int, lap: Course, to_checkpoint: List<Course> }

// `first` and `second` are a lap apart, and agree but for the free gauges.
pub fn follow(
  sheet: Sheet,
  first: State,
  second: State,
  free: [Gauge],
  lap: Int,
  spacing: Int,
) -> List<Drift> {
  var drifts = free.filter(gauge => gauge.value(first) != gauge.value(second)).map(gauge => Drift {
    gauge,
    start: gauge.value(first),
    lap: Course(gauge.quantity),
    to_checkpoint: [],
  })

  if drifts.is_empty() { return drifts }
  for edit drift in drifts { drift.to_checkpoint.reserve_exact(lap.ceil_div(spacing)) }
  var now = copy first
  for row in 0..lap {
    for edit drift in drifts {
      if row % spacing == 0 { drift.to_checkpoint.push(drift.lap) }
      drift.lap = drift.lap.then(drift.gauge.quantity, drift.gauge.move(now))
    }

    if not now.step(sheet) { panic("a loop never ends") }
  }

  drifts
}

// Takes the state at one of the lap's checkpoints on to the same point, some laps later.
pub fn Drift.carry(self, edit state: State, checkpoint: Int, laps: Int) {
  quantity = @gauge.quantity
  at_lap_start = @lap.apply(quantity, @start, laps)
  @gauge.set(edit state, @to_checkpoint[checkpoint].apply(quantity, at_lap_start, 1))
}
