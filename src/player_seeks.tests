// Where a seek leaves a player, and what's heard from there.
import random
import ./deck { OutsideSong }
import ./model
import ./plain
import ./player { Player, frames_in_row, frames_into_tick, listen }
import ./score { Cell, Instrument, Place, Row, Score }
import ./songs { loaded, random_song, solo, song_of, strike }

// A note fades for two rows, and slides up in the second.
fn fading_slide(restart: u8?) -> Score {
  slide = Row { cells: [Cell { channel: 0, effect: :slide_up(8) }] }
  solo([[strike(60), slide]], restart, Instrument { wave: :saw, fade: 2 }, gain: 255)
}

test "seeking to a row gives the channels that playing there does" (seed: u32) {
  var playing = Player.new(loaded(random_song(seed), 8000))
  var seeking = Player.new(loaded(random_song(seed), 8000))
  while playing.row < 80 and not playing.has_ended() {
    row = playing.row
    seeking.seek(row)
    expect (seeking.row, seeking.tick, seeking.place()) == (row, 0, playing.place())
    expect seeking.channels() == playing.channels()

    // The seeking player is left partway through a tick.
    _ = listen(edit seeking, 7)
    _ = listen(edit playing, frames_in_row(playing))
  }
}

test "seeking to a frame gives what playing there does" (seed: u32, steps: List<u8>) {
  var playing = Player.new(loaded(random_song(seed), 8000))
  var seeking = Player.new(loaded(random_song(seed), 8000))
  var frame = 0
  for step in steps.first_items(20) {
    frame += listen(edit playing, 5 * Int(step)).size / 2
    expect playing.frame() == frame
    seeking.seek_frame(frame)
    expect (seeking.row, seeking.tick, seeking.frame()) == (playing.row, playing.tick, frame)
    expect seeking.channels() == playing.channels()
  }
}

test "seeking to a song's length gives what playing there does, with or without a loop" (
  seed: u32,
) {
  var playing = Player.new(loaded(random_song(seed), 8000))
  var seeking = Player.new(loaded(random_song(seed), 8000))
  length = playing.song.length
  playing.seek(max(length.rows - 3, 0))
  _ = listen(edit playing, length.frames - playing.frame())
  _ = listen(edit seeking, 7)
  seeking.seek_frame(playing.frame())
  expect (seeking.row, seeking.tick, seeking.frame()) == (playing.row, playing.tick, length.frames)
  expect (seeking.place(), seeking.has_ended())
    == (playing.place(), playing.song.loop_start is none)
  expect seeking.channels() == playing.channels()
  expect listen(edit seeking, 100).size == listen(edit playing, 100).size
}

test "a section has the model's channels, whether it's played or sought" (seed: u32, order: u8) {
  written = random_song(seed)
  first_order = order % written.orders.size
  section = loaded(written, 8000, first_order)
  var playing = Player.new(section), seeking = Player.new(section)
  controls = model.controls(written, 80, first_order)
  starts = model.row_starts(written, 80, 8000, first_order)
  for row, ticks in model.ticks(written, 80, first_order) {
    seeking.seek(row)
    expect (playing.row, playing.frame()) == (row, starts[row]) and seeking.frame() == starts[row]
    expect playing.place() == controls[row].place() and seeking.place() == playing.place()
    expect model.agree(written, playing.channels(), ticks[0])
    expect seeking.channels() == playing.channels()
    _ = listen(edit playing, starts[row + 1] - starts[row])
  }
}

test "every sample after a seek to any frame is the plain version's" (seed: u32, point: u16) {
  written = random_song(seed)
  var player = Player.new(loaded(written, 48_000))
  _ = listen(edit player, 700)
  player.seek_frame(8 * Int(point) % player.song.length.frames)
  (row, tick, skipped) = (player.row, player.tick, frames_into_tick(player))
  expected = plain.samples(written, 48_000, skipped + 2000, row, tick)
  expect listen(edit player, 300) + listen(edit player, 1700) == expected[2 * skipped..]
}

test "the longest ticks and rows give the plain version's samples, in any buffers" (seed: u32) {
  set_time_limit(120s)
  var written = random_song(seed), rng = random.new(seed)
  for edit pattern in written.patterns {
    for edit row in pattern.rows { (row.speed, row.tempo) = (none, none) }
  }

  for (speed, tempo, rate) in [(1, 32, 384_000), (255, 255, 8000)] {
    (written.speed, written.tempo) = (u8(speed), u8(tempo))
    var player = Player.new(loaded(written, rate)), pieces = List<i16>(), total = 0
    player.seek_frame(rng.below(player.song.length.frames))
    (row, tick, skipped) = (player.row, player.tick, frames_into_tick(player))
    while total < 31_000 {
      frames = rng.below(1 << rng.below(13))
      pieces.append(listen(edit player, frames))
      total += frames
    }

    expect pieces == plain.samples(written, rate, skipped + total, row, tick)[2 * skipped..]
  }
}

test "after a seek, a channel's samples match playing from 2 ms into its next note" {
  written = song_of([[strike(60), Row {}, strike(64), Row {}]])
  var player = Player.new(loaded(written, 8000))
  whole = listen(edit player, 4 * 960)
  player.seek(1)
  expect listen(edit player, 3 * 960)[2 * (960 + 16)..] == whole[2 * (2 * 960 + 16)..]
  player.seek(0)
  expect listen(edit player, 4 * 960) == whole
}

test "a seek outside the song is refused, and changes nothing" {
  var player = Player.new(loaded(song_of([[strike(60), Row {}]]), 8000))
  _ = listen(edit player, 100)
  before = player
  expect player.seek(each(-1, 2, Int.min_value(), Int.max_value())) fails OutsideSong {}
  expect player.seek_frame(each(-1, 2 * 960 + 1, Int.max_value())) fails OutsideSong {}
  expect player == before
}

test "a seek to the end of a song leaves the player ended, and it can go back from there" {
  var player = Player.new(loaded(fading_slide(none), 48_000))
  expect player.song.length.frames == 11_520
  player.seek_frame(11_520)
  expect (player.row, player.tick, player.frame()) == (1, 6, 11_520) and player.has_ended()
  expect player.place() == Place { order: 0, row: 1 }
  held = player.channels()[0]
  expect held.pitch == 4032 and held.volume == 231 and held.memory.slide == 8
  expect listen(edit player, 512).is_empty()

  ended = player
  expect player.seek_frame(11_521) fails OutsideSong {}
  expect player.seek(2) fails OutsideSong {}
  expect player == ended
  expect player.song.row_around(11_520) is none and player.song.frame_of(2) is none

  player.seek_frame(11_519)
  expect not player.has_ended() and listen(edit player, 512).size == 2
}

test "a seek to the length of a song that loops begins the next lap" {
  var player = Player.new(loaded(fading_slide(0), 48_000))
  player.seek_frame(11_520)
  expect (player.row, player.tick) == (2, 0) and not player.has_ended()
  expect player.channels()[0].pitch == 3840 and player.channels()[0].volume == 255
}

test "a song that loops can be sought as far as frames can be counted" {
  var player = Player.new(loaded(song_of([[strike(60), Row {}]], 0), 8000))
  player.seek(1 << 40)
  expect listen(edit player, 1000).size == 2000 and player.row == (1 << 40) + 1
  expect player.frame() == (960 << 40) + 1000
  expect player.seek(Int.max_value()) fails OutsideSong {}
  expect player.seek_frame(Int.max_value()) fails OutsideSong {}
}

test "the slowest song's last countable row still has a frame" {
  var player = Player.new(loaded(song_of([[Row { speed: 255, tempo: 32 }]], 0), 384_000))
  player.seek(1 << 40)
  expect player.frame() == (255 * 30_000) << 40 and listen(edit player, 30_001).size == 60_002
}
