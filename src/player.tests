import math { tau }
import random
import ./model
import ./plain
import ./score { Cell, Instrument, Row, Score }
import ./songs { blank, random_song, song_of, strike }
import ./timing

fn player_of(written: Score, sample_rate: timing.SampleRate = 8000) -> Player {
  Player.new(Frozen.of(Song.load(written.pack(), sample_rate)))
}

// Returns the samples of up to this many frames.
fn Player.listen(edit self, frames: Size) -> List<i16> {
  var samples = List.filled(2 * frames, i16(99))
  written = @render(edit samples)
  expect samples[2 * written..].all(sample => sample == 0)
  samples.truncate(2 * written)
  samples
}

fn samples_of(written: Score, frames: Size, sample_rate: timing.SampleRate = 8000) -> List<i16> {
  var player = player_of(written, sample_rate)
  player.listen(frames)
}

fn solo(instrument: Instrument, rows: List<Row>) -> Score {
  Score { ..song_of([rows]), instruments: [instrument], gain: 255 }
}

test "note 69 is an unbroken 440 Hz, across ticks and rows" {
  rate = each(8000, 44_100)
  samples = samples_of(solo(Instrument { wave: :sine }, [strike(69), Row {}]), 1900, rate)
  for frame in 100..1900 {
    expected = 32_767.0 * (tau * 440.0 * F64(frame) / F64(rate)).sin()
    expect F64(samples[2 * frame]).is_near(expected, 2.0)
    expect samples[2 * frame + 1] == samples[2 * frame]
  }
}

test "an arpeggio is heard, tick by tick" {
  row = Row { tempo: 50, cells: [Cell { channel: 0, note: 69, effect: :arpeggio(12, 7) }] }
  samples = samples_of(solo(Instrument { wave: :sine }, [row]), 1600)
  for tick, cycles in [22, 44, 33, 22] {
    frames = List.filled_by(399, i => 400 * tick + i)
    rises = frames.count(frame => samples[2 * frame] <= 0 and samples[2 * frame + 2] > 0)
    expect (rises - cycles).abs() <= 1
  }
}

test "volume, gain and pan set the level" {
  instrument = Instrument { wave: :square, volume: 51, pan: 64 }
  samples = samples_of(Score { ..solo(instrument, [strike(0)]), gain: 85 }, 100)
  expect samples[198..] == [32_767 / 15, 32_767 / 30]
}

test "a mix that's too loud is clipped" {
  both = Row { cells: [Cell { channel: 0, note: 30 }, Cell { channel: 1, note: 30 }] }
  samples = samples_of(solo(Instrument { wave: :square }, [both]), 900)
  expect samples.max() == 32_767 and samples.min() == -32_767
}

test "a note that's too high for the sample rate is silent" {
  expect samples_of(solo(Instrument { wave: :saw }, [strike(120)]), 900).all(sample => sample == 0)
}

test "striking or silencing a note doesn't click" {
  off = Row { cells: [Cell { channel: 0, volume: 0 }] }
  written = solo(Instrument { wave: :sine }, [strike(40), strike(43), strike(38), off])
  samples = samples_of(written, 30_000, 48_000)
  for i in 2..samples.size { expect (Int(samples[i]) - samples[i - 2]).abs() < 900 }
}

test "a song with no loop gives exactly its length, and then silence" {
  var player = player_of(song_of([[strike(60), Row { tempo: 77 }]]))
  expect player.listen(player.song.length.frames - 1).size == 2 * (960 + 6 * 260 - 1)
  expect not player.has_ended()
  expect player.listen(50).size == 2 and player.has_ended()
  expect player.listen(50).is_empty() and player.row == 1
}

test "a loop whose notes all start afresh repeats sample for sample" {
  off = Row { cells: [Cell { channel: 0, volume: 0 }] }
  written = song_of(
    [blank(1), [strike(60), Row { ..strike(67), tempo: 133 }, Row { ..off, tempo: 125 }]],
    1,
  )
  var player = player_of(written)
  start = player.song.loop_start else panic("it has a restart")
  _ = player.listen(start.frames)
  lap = player.listen(player.song.length.frames - start.frames)
  for _ in 0..3 { expect player.listen(lap.size / 2) == lap }
}

test "the sound doesn't depend on the sizes of the buffers" (seed: u32, sizes: List<u8>) {
  var player = player_of(random_song(seed)), pieces = List<i16>(), total = 0
  for size in sizes.first_items(20) {
    for frames in [1, Int(size), 300] {
      pieces.append(player.listen(frames))
      total += frames
    }
  }

  expect pieces == samples_of(random_song(seed), total)
}

test "every sample is the plain version's" (seed: u32, rate: timing.SampleRate) {
  written = random_song(seed)
  for sample_rate in [8000, rate] {
    expect samples_of(written, 4000, sample_rate) == plain.samples(written, sample_rate, 4000)
  }
}

test "so it is with many channels" (seed: u32) {
  written = Score { ..random_song(seed, 16 + seed % 20), gain: 20 }
  expect samples_of(written, 900) == plain.samples(written, 8000, 900)
}

test "so is every sample after a seek to any frame" (seed: u32, point: u16) {
  written = random_song(seed)
  var player = player_of(written, 48_000)
  _ = player.listen(700)
  player.seek_frame(8 * Int(point) % player.song.length.frames)
  (row, tick, skipped) = (player.row, player.tick, player.deck.frames_into_tick)
  expected = plain.samples(written, 48_000, skipped + 2000, row, tick)
  expect player.listen(300) + player.listen(1700) == expected[2 * skipped..]
}

test "so it is in the longest ticks and rows, in buffers of any size" (seed: u32) {
  set_time_limit(120s)
  var written = random_song(seed), rng = random.new(seed)
  for edit pattern in written.patterns {
    for edit row in pattern.rows { (row.speed, row.tempo) = (none, none) }
  }

  for (speed, tempo, rate) in [(1, 32, 384_000), (255, 255, 8000)] {
    (written.speed, written.tempo) = (u8(speed), u8(tempo))
    var player = player_of(written, rate), pieces = List<i16>(), total = 0
    player.seek_frame(rng.below(player.song.length.frames))
    (row, tick, skipped) = (player.row, player.tick, player.deck.frames_into_tick)
    while total < 31_000 {
      frames = rng.below(1 << rng.below(13))
      pieces.append(player.listen(frames))
      total += frames
    }

    expect pieces == plain.samples(written, rate, skipped + total, row, tick)[2 * skipped..]
  }
}

test "every tick is the model's, and starts on its frame" (seed: u32) {
  written = random_song(seed)
  var player = player_of(written)
  controls = model.controls(written, 30)
  starts = model.row_starts(written, 30, 8000)
  for row, ticks in model.ticks(written, 30) {
    frames = (starts[row + 1] - starts[row]) / ticks.size
    for tick, voices in ticks {
      for part in [frames - 1, 1] {
        expect (player.row, player.tick, player.place()) == (row, tick, controls[row].place())
        expect model.agree(written, player.channels(), voices)
        expect player.listen(part).size == 2 * part
      }
    }
  }

  if controls.size < 30 { expect player.has_ended() }
}

test "seeking to a row gives the channels that playing there does" (seed: u32) {
  var playing = player_of(random_song(seed)), seeking = player_of(random_song(seed))
  while playing.row < 80 and not playing.has_ended() {
    row = playing.row
    seeking.seek(row)
    expect (seeking.row, seeking.tick, seeking.place()) == (row, 0, playing.place())
    expect seeking.channels() == playing.channels()

    // The seeking player is left partway through a tick.
    _ = seeking.listen(7)
    _ = playing.listen(timing.row_frames(playing.deck.state.flow, 8000))
  }
}

test "a section has the model's channels, whether it's played or sought" (seed: u32, order: u8) {
  written = random_song(seed)
  first_order = order % written.orders.size
  section = Frozen.of(Song.load(written.pack(), 8000, first_order: first_order))
  var playing = Player.new(section), seeking = Player.new(section)
  controls = model.controls(written, 80, first_order)
  starts = model.row_starts(written, 80, 8000, first_order)
  for row, ticks in model.ticks(written, 80, first_order) {
    seeking.seek(row)
    expect (playing.row, playing.frame()) == (row, starts[row]) and seeking.frame() == starts[row]
    expect playing.place() == controls[row].place() and seeking.place() == playing.place()
    expect model.agree(written, playing.channels(), ticks[0])
    expect seeking.channels() == playing.channels()
    _ = playing.listen(starts[row + 1] - starts[row])
  }
}

test "after a seek, the samples are the same too once each note has been struck again" {
  written = song_of([[strike(60), Row {}, strike(64), Row {}]])
  var player = player_of(written)
  whole = player.listen(4 * 960)
  player.seek(1)
  expect player.listen(3 * 960)[2 * (960 + 16)..] == whole[2 * (2 * 960 + 16)..]
  player.seek(0)
  expect player.listen(4 * 960) == whole
}

test "a seek outside the song is refused, and changes nothing" {
  var player = player_of(song_of([[strike(60), Row {}]]))
  _ = player.listen(100)
  before = player
  expect player.seek(each(-1, 2, Int.min_value(), Int.max_value())) fails OutsideSong {}
  expect player.seek_frame(each(-1, 2 * 960 + 1, Int.max_value())) fails OutsideSong {}
  expect player == before
}

// A note fades for two rows, and slides up in the second.
fn fading_slide(restart: u8?) -> Score {
  slide = Row { cells: [Cell { channel: 0, effect: :slide_up(8) }] }
  written = solo(Instrument { wave: :saw, fade: 2 }, [strike(60), slide])
  Score { ..written, channel_count: 1, restart }
}

test "a seek to the end of a song leaves the player ended, and it can go back from there" {
  var player = player_of(fading_slide(none), 48_000)
  expect player.song.length.frames == 11_520
  player.seek_frame(11_520)
  expect (player.row, player.tick, player.frame()) == (1, 6, 11_520) and player.has_ended()
  expect player.place() == Place { order: 0, row: 1 }
  held = player.channels()[0]
  expect held.pitch == 4032 and held.volume == 231 and held.memory.slide == 8
  expect player.listen(512).is_empty()

  ended = player
  expect player.seek_frame(11_521) fails OutsideSong {}
  expect player.seek(2) fails OutsideSong {}
  expect player == ended
  expect player.song.row_around(11_520) is none and player.song.frame_of(2) is none

  player.seek_frame(11_519)
  expect not player.has_ended() and player.listen(512).size == 2
}

test "in a song that loops, that frame begins the next lap" {
  var player = player_of(fading_slide(0), 48_000)
  player.seek_frame(11_520)
  expect (player.row, player.tick) == (2, 0) and not player.has_ended()
  expect player.channels()[0].pitch == 3840 and player.channels()[0].volume == 255
}

test "a song that loops can be sought as far as frames can be counted" {
  var player = player_of(song_of([[strike(60), Row {}]], 0))
  player.seek(1 << 40)
  expect player.listen(1000).size == 2000 and player.row == (1 << 40) + 1
  expect player.frame() == (960 << 40) + 1000
  expect player.seek(Int.max_value()) fails OutsideSong {}
  expect player.seek_frame(Int.max_value()) fails OutsideSong {}
}

test "the slowest song's last countable row still has a frame" {
  var player = player_of(song_of([[Row { speed: 255, tempo: 32 }]], 0), 384_000)
  player.seek(1 << 40)
  expect player.frame() == (255 * 30_000) << 40 and player.listen(30_001).size == 60_002
}

test "seeking to a frame gives what playing there does" (seed: u32, steps: List<u8>) {
  var playing = player_of(random_song(seed)), seeking = player_of(random_song(seed)), frame = 0
  for step in steps.first_items(20) {
    frame += playing.listen(5 * Int(step)).size / 2
    expect playing.frame() == frame
    seeking.seek_frame(frame)
    expect (seeking.row, seeking.tick, seeking.frame()) == (playing.row, playing.tick, frame)
    expect seeking.channels() == playing.channels()
  }
}

test "so does seeking to the frame after its length, whether it ends or loops" (seed: u32) {
  var playing = player_of(random_song(seed)), seeking = player_of(random_song(seed))
  length = playing.song.length
  playing.seek(max(length.rows - 3, 0))
  _ = playing.listen(length.frames - playing.frame())
  _ = seeking.listen(7)
  seeking.seek_frame(playing.frame())
  expect (seeking.row, seeking.tick, seeking.frame()) == (playing.row, playing.tick, length.frames)
  expect (seeking.place(), seeking.has_ended())
    == (playing.place(), playing.song.loop_start is none)
  expect seeking.channels() == playing.channels()
  expect seeking.listen(100).size == playing.listen(100).size
}
