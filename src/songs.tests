// Songs for the tests of every module.
import ./score { Cell, Instrument, Pattern, Place, Row, Score }

// A song of two channels that plays each of the patterns once.
pub fn song_of(patterns: [List<Row>], restart: u8? = none) -> Score {
  Score {
    channel_count: 2,
    instruments: [Instrument { wave: :square }, Instrument { wave: :sine, volume: 200, fade: 3 }],
    patterns: patterns.map(rows => Pattern { rows }),
    orders: List.filled_by(patterns.size, i => u8(i)),
    restart,
  }
}

pub fn blank(count: Size) -> List<Row> { List.filled(count, Row {}) }

pub fn jump_to(order: u8, row: u8) -> Row { Row { exit: :jump(Place { order, row }) } }

// A song that has every part of the format.
pub fn sampler() -> Score {
  song_of(
    patterns: [
      [
        Row {
          speed: 3,
          tempo: 140,
          cells: [Cell { channel: 0, note: 60, effect: :arpeggio(4, 7) }],
        },
        Row {
          cells: [Cell { channel: 1, note: 48, instrument: 1, volume: 90 }],
          exit: :next_order,
        },
        Row { exit: :stop },
      ],
      [
        Row { repeats_begun: 2, cells: [Cell { channel: 0, effect: :slide_up(3) }] },
        Row { repeats_ended: [2], cells: [Cell { channel: 1, effect: :vibrato(5, 9) }] },
        Row { repeats_ended: [3], cells: [Cell { channel: 0, effect: :slide_down(0) }] },
        jump_to(2, 1),
      ],
      [
        Row {},
        Row { cells: [Cell { channel: 0, note: 72, effect: :glide(20) }] },
        Row {
          cells: [
            Cell { channel: 0, effect: :volume_down(7) },
            Cell { channel: 1, effect: :volume_up(9) },
          ],
        },
      ],
    ],
    restart: 1,
  )
}
