// Songs whose channels take the most work to follow from lap to lap.
import random { Rng }
import tracker { Cell, Count, Effect, Instrument, Pattern, Place, Plays, Row, Score }

// Each note fades out in 255 rows, and a glide then strikes it again. So no two of 255 laps match.
pub fn restless_song(channel_count: Count, plays: List<Plays> = [128, 128]) -> List<u8> {
  cells = List.filled_by(channel_count, i => Cell { channel: u8(i), note: 60, effect: :glide(1) })
  Score {
    channel_count,
    instruments: [Instrument { wave: :saw, fade: 1 }],
    patterns: [Pattern { rows: [Row { cells, repeats_begun: 2, repeats_ended: plays }] }],
    orders: [0],
    restart: 0,
    speed: 1,
  }.pack()
}

// A restless song in which each row is as slow to get through as it can be. The rows jump to one
// another in a random order, so that a cache doesn't help, and their cells can't be predicted. Two
// channels in 16 are restless. The others' cells have each of their parts with this chance in 4.
pub fn scattered_song(
  edit rng: Rng,
  channel_count: Count,
  pattern_count: Count,
  fullness: Int,
) -> List<u8> {
  row_count = 256 * pattern_count
  var places = List.filled_by(row_count, i => Place { order: u8(i / 256), row: u8(i % 256) })
  rng.shuffle(edit places[1..])

  // The notes only fade in these rows. For laps to differ, their number shares no factor with 255.
  var are_fading = List.filled_by(row_count, i => i % 2 == 0)
  rng.shuffle(edit are_fading)

  var patterns = List.filled(pattern_count, Pattern { rows: List.filled(256, Row {}) })
  for i, place in places {
    depth = 1 + rng.below(8)
    patterns[place.order].rows[place.row] = Row {
      cells: List.filled_by(channel_count, channel => {
        if channel % 16 < 2 {
          restless_cell(edit rng, u8(channel), are_fading[i])
        } else {
          settled_cell(edit rng, u8(channel), fullness)
        }
      }),
      repeats_begun: u8(depth),

      // With 256 patterns, this makes a lap of 98,304 rows.
      repeats_ended: List.filled(depth - 1, u8(1)) + [if are_fading[i] { 1 } else { 2 }],
      exit: :jump(places[(i + 1) % row_count]),
    }
  }

  Score {
    channel_count,
    instruments: [Instrument { wave: :saw, fade: 1 }, Instrument { wave: :saw }],
    patterns,
    orders: List.filled_by(pattern_count, i => u8(i)),
    speed: 1,
  }.pack()
}

fn restless_cell(edit rng: Rng, channel: u8, is_fading: Bool) -> Cell {
  amount = u8(rng.below(256))
  if is_fading {
    return Cell { channel, instrument: 0, note: u8(rng.below(128)), effect: :glide(amount) }
  }

  effects: [Effect; 5] = [
    :arpeggio(amount / 16, amount % 16),
    :slide_up(amount),
    :slide_down(amount),
    :glide(amount),
    :vibrato(amount % 2, amount / 128),
  ]

  Cell { channel, instrument: 1, effect: effects.get(rng.below(6)) }
}

fn settled_cell(edit rng: Rng, channel: u8, fullness: Int) -> Cell {
  var cell = Cell { channel }
  if rng.below(4) < fullness { cell.note = 60 }
  if rng.below(4) < fullness { cell.instrument = 0 }
  if rng.below(4) < fullness { cell.volume = 3 }
  if rng.below(4) < fullness { cell.effect = :glide(1) }
  cell
}
