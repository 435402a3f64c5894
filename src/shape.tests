import ./model
import ./score { Row, Score }
import ./songs { blank, jump_to, jumpy_song, random_song, song_of, straight_song }

fn shape_of(written: Score, max_rows: Size = 1_000_000) -> (Int, Int?) {
  shape = find(sheet.unpack(written.pack()), max_rows)
  (shape.row_count, shape.looping?.start)
}

test "a song ends, or loops to its restart or a jump's target" {
  expect shape_of(song_of([blank(1)])) == (1, none)
  expect shape_of(song_of([blank(1)], 0)) == (1, 0)
  expect shape_of(song_of([blank(3), blank(5)], 1)) == (8, 3)
  expect shape_of(song_of([blank(3), [Row {}, jump_to(0, 2), Row {}]])) == (5, 2)
}

test "a jump backward isn't a loop unless it's met again" {
  written = song_of([[jump_to(1, 0), Row {}, Row { exit: :stop }], [jump_to(0, 1)]])
  expect shape_of(written) == (4, none)
}

test "counted repeats aren't the loop" {
  nested = Row { repeats_begun: 3, repeats_ended: [255, 7, 3] }
  expect shape_of(song_of([[nested]])) == (255 * 7 * 3, none)
  expect shape_of(song_of([[nested]], 0)) == (255 * 7 * 3, 0)
  expect shape_of(song_of([[nested], blank(2)], 1)) == (255 * 7 * 3 + 2, 255 * 7 * 3)
}

test "a repeat that jumps over one of its rows isn't the loop" {
  rows: List<Row> = [Row { ..jump_to(0, 2), repeats_begun: 1 }, Row {}, Row { repeats_ended: [3] }]
  expect shape_of(song_of([rows, blank(1)])) == (7, none)
  expect shape_of(song_of([rows, blank(1)], 1)) == (7, 6)
}

test "a song that only goes back for its counted repeats always ends" (seed: u32) {
  (rows, loop_start) = shape_of(jumpy_song(seed, (row, any_row) => row + 1 + any_row / 2))
  expect loop_start is none and rows <= shape_of(straight_song(seed)).0
}

test "repeats nested as deep as they go" {
  deepest = Row { repeats_begun: 8, repeats_ended: List.filled(8, 2) }
  expect shape_of(song_of([[deepest]])) == (256, none)
}

test "a jump that always leaves a repeat unfinished is a loop" {
  expect shape_of(song_of([[Row { repeats_begun: 1 }, jump_to(0, 0), Row { repeats_ended: [2] }]]))
    == (2, 0)
}

test "a repeat that's left and jumped back into on every play is a loop" {
  rows: List<Row> = [Row { ..jump_to(1, 0), repeats_begun: 1 }, Row { repeats_ended: [2] }]
  written = song_of([rows, [jump_to(0, 1)]])

  // Row 0 isn't in the loop, since the repeat has a count each later time that it's there.
  expect shape_of(written) == (4, 1) and model.shape(written) == (4, 1)
}

test "the loop starts once the tempo is what it will always be" {
  // The first two rows are heard at one tempo the first time, and at another ever after.
  expect shape_of(song_of([[Row {}, Row {}, Row { tempo: 200 }, Row {}]], 0)) == (6, 2)
  expect shape_of(song_of([[Row { tempo: 90 }, Row {}, Row { tempo: 200 }, Row {}]], 0)) == (4, 0)
}

test "the length and the loop are the model's" (seed: u32) {
  for written in [random_song(seed), jumpy_song(seed, (_, any_row) => any_row)] {
    expect shape_of(written) == model.shape(written)
  }
}

test "max_rows refuses exactly the songs that are longer" {
  restart: u8? = each(none, 0, 1)
  for intro in 1..=17 {
    for rest in 1..=17 {
      written = song_of([blank(intro), blank(rest)], restart)
      expect shape_of(written, intro + rest).0 == intro + rest
      expect shape_of(written, intro + rest - 1) fails TooLong { .. }
    }
  }
}

test "max_rows stops the search in a song that would outlast the sun" {
  endless = Row { repeats_begun: 8, repeats_ended: List.filled(8, 255) }
  expect shape_of(song_of([[endless]]), 1000) fails TooLong { max_rows: 1000, excess: :rows }
}
