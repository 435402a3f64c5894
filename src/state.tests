import ./plain
import ./score { Cell, Count, Instrument, Row, Score }
import ./songs { random_song, song_of }

fn expect_plain_channels(written: Score, row_limit: Int) {
  unpacked = sheet.unpack(written.pack())
  var state = first(unpacked)
  for channels in plain.channels(written, row_limit) {
    expect state.channels(unpacked) == channels
    _ = state.step(unpacked)
  }
}

test "channels in banks do what they do one at a time" (seed: u32, channel_count: Count) {
  for count in [3, 1 + channel_count % 50] { expect_plain_channels(random_song(seed, count), 60) }
}

test "channels in banks match plain ones with any cells, at any speed" (
  cells: List<Cell>,
  speeds: List<u8>,
  fade: u8,
) {
  rows = List.filled_by(min(cells.size, 99) + 1, i => Row {
    cells: cells[i..].first_items(1).map(cell => Cell { ..cell, channel: 15 + cell.channel % 2 }),
    speed: max(speeds.get(i) else 255, 1),
  })

  instruments = List.filled_by(256, i => Instrument {
    wave: :saw,
    volume: u8(i),
    fade: u8(Int(fade) >> (i % 9)),
  })

  expect_plain_channels(Score { ..song_of([rows]), channel_count: 17, instruments }, 100)
}

test "spare lanes stay silent" (seed: u32) {
  unpacked = sheet.unpack(random_song(seed, 19).pack())
  var state = first(unpacked)
  for _ in 0..60 {
    for number in 19..2 * lanes { expect state.track(number) == Track {} }
    _ = state.step(unpacked)
  }
}
