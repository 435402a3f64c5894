test "the smallest song" {
  score = Score {
    channel_count: 1,
    instruments: [Instrument { wave: :square }],
    patterns: [Pattern { rows: [Row {}] }],
    orders: [0],
  }

  expect score.pack() == concat(["PMP1", [0, 6, 125, 64], [0, 0, 255, 0, 128], [0, 0, 0, 0, 0, 0]])
}

test "every part of the format, worked by hand" {
  first = Row {
    cells: [
      Cell { channel: 0, note: 60, instrument: 1, volume: 9, effect: :arpeggio(4, 7) },
      Cell { channel: 2, effect: :volume_down(5) },
    ],
    speed: 3,
    tempo: 140,
    repeats_begun: 2,
  }

  score = Score {
    channel_count: 3,
    instruments: [Instrument { wave: :saw }, Instrument { wave: :noise, fade: 8, pan: 0 }],
    patterns: [
      Pattern { rows: [first, Row { repeats_ended: [2, 4], exit: :next_order }] },
      Pattern { rows: [Row { exit: :jump(Place { order: 2, row: 1 }) }, Row { exit: :stop }] },
    ],
    orders: [1, 0, 1],
    restart: 1,
  }

  expect score.pack() == concat([
    "PMP1",
    [2, 6, 125, 64],
    [1, 2, 255, 0, 128, 5, 255, 8, 0],  // The instruments.
    [1, 1, 1],                          // The patterns' sizes.
    [2, 1, 0, 1, 1, 1],                 // The orders, and the restart.
    [1, 3, 2, 140, 3, 3, 0xf1, 0, 60, 1, 9, 0x47, 0x87, 2, 5, 0],
    [4, 2, 4, 4, 5, 0],
    [6, 2, 1, 0],
    [7, 0],
  ])
}
