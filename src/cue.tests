import random
import ./model
import ./score { Row, Score }
import ./songs { blank, jump_to, jumpy_song, level_music, random_song, repeated, song_of }

// Returns the row and the frame at which a cue is taken, if it can't be before this frame.
fn answer(written: Score, earliest: Int, wait: Wait, first_order: Int = 0) -> (Int, Int) {
  time = time_for(wait, Song.load(written.pack(), 48_000, first_order: first_order), earliest)
  (time.rows, time.frames)
}

test "a grid goes by a row's number in its pattern, and a row that's just beginning is next" {
  expect answer(level_music(), 0, :grid(4)) == (0, 0)
  expect answer(level_music(), 1, :grid(4)) == (2, 11_520)
  expect answer(level_music(), each(20_000, 34_560), :grid(4)) == (6, 34_560)
  expect answer(level_music(), 34_561, :grid(4)) == (10, 57_600)
}

test "`:end` waits until the song comes round, and not until it first gets to its loop point" {
  expect answer(level_music(), each(0, 11_520, 57_600), :end) == (10, 57_600)
  expect answer(level_music(), each(57_601, 103_680), :end) == (18, 103_680)
  expect answer(level_music(), 0, :end, first_order: 2) == (6, 28_800)
}

test "if the song ends first, the answer is its length" {
  wait: Wait = each(:grid(4), :end)
  expect answer(level_music(), each(1, 17_279, 17_280, 20_000), wait, first_order: 3) == (3, 17_280)
}

test "if none of the next 256 rows is on the grid, the last of them is taken" {
  written = song_of([[Row {}, Row {}, jump_to(0, 1)]])
  expect answer(written, 1, :grid(4)) == (256, 1_474_560)
  expect answer(written, 1, :grid(2)) == (2, 11_520)

  // Rows that begin before the earliest frame aren't among them.
  expect answer(written, 10 * 5760, :grid(4)).0 == 265
}

test "the 256th row is taken even if it's the song's last" {
  expect answer(song_of([[Row {}, repeated([255])]]), 1, :grid(4)) == (256, 256 * 5760)
  expect answer(song_of([[Row {}, repeated([255]), Row {}]]), 1, :grid(4)) == (256, 256 * 5760)
  expect answer(song_of([blank(256)]), 1, :grid(256)) == (256, 256 * 5760)
}

test "a frame past the last row that can be sought still gets an answer" {
  for (wait, rows) in [(Wait.grid(4), (1 << 40) + 4), (Wait.end, (1 << 40) + 8)] {
    expect answer(song_of([blank(8)], 0), (5760 << 40) + 6000, wait) == (rows, 5760 * rows)
  }
}

test "the answer is the model's, in any section and on any lap" (seed: u32) {
  written = random_song(seed)
  var rng = random.new(seed)
  order = rng.below(written.orders.size)
  section = Song.load(written.pack(), 48_000, first_order: order)
  rows = section.length.rows
  for _ in 0..6 {
    // Some of the frames are at the start of a row, or next to it.
    row = rng.below(if section.loop_start is none { rows } else { 3 * rows })
    offset = if rng.below(2) == 0 { rng.below(2) } else { rng.below(400) }
    frame = section.frame_of(row) else panic("the section has that row")
    earliest = frame + offset + rng.below(2) * rng.below(20_000)
    for wait in [Wait.end, Wait.grid(1 + rng.below(12)), Wait.grid(256)] {
      time = time_for(wait, section, earliest)
      expect (time.rows, time.frames) == model.cue_time(written, order, 48_000, wait, earliest)
    }
  }
}

// Returns the first few rows that `:end` waits for in a section, and one that's a million laps on.
fn awaited_rows(written: Score, first_order: Int) -> List<Int> {
  section = Song.load(written.pack(), 48_000, first_order: first_order)
  var times: List<Time> = [time_for(:end, section, 0)]
  for i in 0..3 { times.push(time_for(:end, section, times[i].frames + 1)) }
  if section.frame_of(1_000_000 * (times[1].rows - times[0].rows)) is some(far) {
    times.push(time_for(:end, section, far))
  }

  times.map(time => time.rows)
}

test "no change of speed or tempo moves a row that `:end` waits for, on any lap" (seed: u32) {
  var rng = random.new(seed)
  for written in [random_song(seed), jumpy_song(seed, (_, any_row) => any_row)] {
    order = rng.below(written.orders.size)
    var changed = model.steady(written)
    expected = awaited_rows(changed, order)
    for _ in 0..4 {
      edit pattern = changed.patterns[rng.below(changed.patterns.size)]
      edit row = pattern.rows[rng.below(pattern.rows.size)]
      pace = u8(32 + rng.below(224))
      if rng.below(2) == 0 { row.speed = pace } else { row.tempo = pace }
      expect awaited_rows(changed, order) == expected
    }
  }
}
