import ./model
import ./score { Instrument, Row, Score }
import ./songs { blank, level_music, random_song, repeated, sampler, solo, song_of, strike }
import ./timing { tick_frames }

test "at the usual speed and tempo, a row lasts 120 ms" {
  song = Song.load(song_of([blank(10), blank(40)], 1).pack(), 48_000)
  expect song.length == Time { rows: 50, frames: 6 * 48_000 }
  expect song.loop_start == Time { rows: 10, frames: 57_600 }
}

test "a change of tempo or speed changes the length" {
  song = Song.load(song_of([[Row {}, Row { tempo: 250 }, Row { speed: 1 }]]).pack(), 8000)
  expect song.length.frames == 960 + 480 + 80 and song.loop_start is none
}

test "a tick is rounded to the nearest frame" {
  expect tick_frames(130, 44_100) == 848 and tick_frames(140, 44_100) == 788
}

test "rounded ticks add up, so four minutes as written are a little longer or shorter" {
  bytes = Score { ..solo([blank(64)]), orders: List.filled(35, u8(0)), tempo: 140 }.pack()
  expect Song.load(bytes, 44_100).length.frames == 10_590_720
  expect Song.load(bytes, 48_000).length.frames == 11_518_080
}

test "a song that's too long or damaged isn't loaded" {
  bytes = sampler().pack()
  expect Song.load(bytes, 8000, max_rows: 20).length.rows == 20
  expect Song.load(bytes, 8000, max_rows: 19) fails TooLong { max_rows: 19, excess: :rows }
  expect Song.load(bytes[1..], 8000) fails Damaged { problem: :not_a_song, offset: 0 }
}

test "a song that's refused for its rows is told the limit" {
  _ = Song.load(solo([[strike(0)] + blank(3)], 0).pack(), 48_000, max_rows: 3) catch refusal {
    expect "{refusal}" == "the song plays for more than max_rows, which is 3"
    return
  }

  panic("it was loaded")
}

test "a load that names no limit takes 100,000 rows, and no more" {
  longest = song_of([[repeated([250, 200, 2])]]).pack()
  expect Song.load(longest, 48_000).length == Time { rows: 100_000, frames: 576_000_000 }

  longer = song_of([[repeated([250, 200, 2]), Row {}]]).pack()
  expect Song.load(longer, 48_000) fails TooLong { max_rows: 100_000, excess: :rows }
  expect Song.load(longer, 48_000, max_rows: 100_001).length.frames == 576_005_760

  // The first would take 15 GB, and the second many hours.
  for (size, row) in [(31, repeated([255, 255, 255, 8])), (43, repeated(List.filled(8, 255)))] {
    instruments: List<Instrument> = [Instrument { wave: :saw }]
    tiny = Score { ..song_of([[row]]), channel_count: 256, instruments }.pack()
    expect tiny.size == size
    expect Song.load(tiny, 48_000) fails TooLong { max_rows: 100_000, excess: :rows }
  }
}

test "the length and the loop point are the model's" (seed: u32, sample_rate: SampleRate) {
  written = random_song(seed)
  song = Song.load(written.pack(), sample_rate)
  (rows, loop_row) = model.shape(written)
  starts = model.row_starts(written, rows, sample_rate)
  expect song.length == Time { rows, frames: starts[rows] }
  expect song.loop_start == loop_row.map(row => Time { rows: row, frames: starts[row] })
}

test "rows and frames convert both ways, on every lap" (seed: u32) {
  written = random_song(seed)
  song = Song.load(written.pack(), 11_025)
  starts = model.row_starts(written, 3 * song.length.rows, 11_025)
  for row in 0..starts.size - 1 {
    start = Time { rows: row, frames: starts[row] }
    expect song.frame_of(row) == start.frames
    expect song.row_around(start.frames) == start and song.row_around(starts[row + 1] - 1) == start
  }

  expect song.frame_of(-1) is none and song.row_around(-1) is none
  expect (song.frame_of(song.length.rows) is none) == (song.loop_start is none)
  expect (song.row_around(song.length.frames) is none) == (song.loop_start is none)
}

test "a place is found the first time that it's heard, if it ever is" (seed: u32) {
  written = random_song(seed)
  song = Song.load(written.pack(), 8000)
  places = model.controls(written, 2 * song.length.rows).map(control => control.place())
  for order in 0..=written.orders.size {
    for row in 0..=12 {
      place = Place { order: u8(order), row: u8(row) }
      expect song.first_row_at(place) == places.find(place)
    }
  }
}

test "each section of a file has its own length, loop and rows" {
  bytes = level_music().pack()
  calm = Song.load(bytes, 48_000)
  expect calm.length == Time { rows: 10, frames: 57_600 } and calm.loop_start?.rows == 2

  battle = Song.load(bytes, 48_000, max_rows: 6, first_order: 2)
  expect battle.length == Time { rows: 6, frames: 28_800 } and battle.loop_start?.rows == 0
  expect Song.load(bytes, 48_000, 5, first_order: 2) fails TooLong { max_rows: 5, excess: :rows }

  fanfare = Song.load(bytes, 48_000, first_order: 3)
  expect fanfare.length == Time { rows: 3, frames: 17_280 } and fanfare.loop_start is none

  place = Place { order: 2, row: 3 }
  expect battle.first_row_at(place) == 5 and calm.first_row_at(place) is none
}

test "an order that isn't there is refused" {
  missing = each(4, -1, 256, 258, Int.min_value(), Int.max_value())
  _ = Song.load(level_music().pack(), 48_000, first_order: missing) catch NoSuchOrder(refusal) {
    expect "{refusal}" == "the song has no order {missing}, as its last is 3"
    return
  }

  panic("it was loaded")
}

test "damage is refused from any order, even one that isn't there" {
  bytes = level_music().pack()
  order = each(2, 4)
  expect Song.load(bytes[..bytes.size - 1], 48_000, first_order: order) fails Damaged {
    problem: :truncated,
    ..,
  }

  expect Song.load(bytes + [0], 48_000, first_order: order) fails Damaged {
    problem: :trailing_bytes,
    ..,
  }
}

test "every section's length, loop point and places are the model's" (seed: u32) {
  written = random_song(seed)
  for order in 0..written.orders.size {
    section = Song.load(written.pack(), 8000, first_order: order)
    (rows, loop_row) = model.shape(written, order)
    starts = model.row_starts(written, rows, 8000, order)
    expect section.length == Time { rows, frames: starts[rows] }
    expect section.loop_start == loop_row.map(row => Time { rows: row, frames: starts[row] })

    places = model.controls(written, rows, order).map(control => control.place())
    for place in places { expect section.first_row_at(place) == places.find(place) }
  }
}
