// What a player gives when it plays a song from its start.
import math { tau }
import ./model
import ./plain
import ./player { Player, is_silent, listen, played_for, samples_of, side_of }
import ./score { Cell, Instrument, Row, Score }
import ./songs { blank, loaded, random_song, solo, song_of, strike }
import ./timing { SampleRate }

test "note 69 is an unbroken 440 Hz, across ticks and rows" {
  rate = each(8000, 44_100)
  written = solo([[strike(69), Row {}]], instrument: Instrument { wave: :sine }, gain: 255)
  samples = samples_of(loaded(written, rate), 1900)
  for frame in 100..1900 {
    expected = 32_767.0 * (tau * 440.0 * F64(frame) / F64(rate)).sin()
    expect F64(samples[2 * frame]).is_near(expected, 2.0)
    expect samples[2 * frame + 1] == samples[2 * frame]
  }
}

test "an arpeggio is heard, tick by tick" {
  row = Row { tempo: 50, cells: [Cell { channel: 0, note: 69, effect: :arpeggio(12, 7) }] }
  written = solo([[row]], instrument: Instrument { wave: :sine }, gain: 255)
  samples = samples_of(loaded(written, 8000), 1600)
  for tick, cycles in [22, 44, 33, 22] {
    frames = List.filled_by(399, i => 400 * tick + i)
    rises = frames.count(frame => samples[2 * frame] <= 0 and samples[2 * frame + 2] > 0)
    expect (rises - cycles).abs() <= 1
  }
}

test "volume, gain and pan set the level" {
  instrument = Instrument { wave: :square, volume: 51, pan: 64 }
  samples = samples_of(loaded(solo([[strike(0)]], instrument: instrument, gain: 85), 8000), 100)
  expect samples[198..] == [32_767 / 15, 32_767 / 30]
}

test "a mix that's too loud is clipped" {
  both = Row { cells: [Cell { channel: 0, note: 30 }, Cell { channel: 1, note: 30 }] }
  samples = samples_of(loaded(Score { ..song_of([[both]]), gain: 255 }, 8000), 900)
  expect samples.max() == 32_767 and samples.min() == -32_767
}

test "a note that's too high for the sample rate is silent" {
  written = solo([[strike(120)]], instrument: Instrument { wave: :saw }, gain: 255)
  expect is_silent(samples_of(loaded(written, 8000), 900))
}

test "striking or silencing a note doesn't click" {
  off = Row { cells: [Cell { channel: 0, volume: 0 }] }
  rows: List<Row> = [strike(40), strike(43), strike(38), off]
  written = solo([rows], instrument: Instrument { wave: :sine }, gain: 255)
  samples = samples_of(loaded(written, 48_000), 30_000)
  for i in 2..samples.size { expect (Int(samples[i]) - samples[i - 2]).abs() < 900 }
}

test "a volume slide brings a silenced note back, with the fade and pan of a new instrument" {
  off = Row { cells: [Cell { channel: 0, volume: 0 }] }
  rise = Row { cells: [Cell { channel: 0, instrument: 1, effect: :volume_up(10) }] }
  var written = solo([[strike(0), off, rise, Row {}]])
  written.instruments.push(Instrument { wave: :square, volume: 10, fade: 5, pan: 0 })
  revived = loaded(written, 48_000)

  var played = played_for(revived, 3 * 5760), sought = Player.new(revived)
  sought.seek(3)
  expect played.channels()[0].pitch == 0 and played.channels()[0].volume == 30
  expect sought.channels() == played.channels()
  _ = listen(edit played, 5760)
  expect played.has_ended() and played.channels()[0].volume == 0

  samples = samples_of(revived, 4 * 5760)
  (left, right) = (side_of(samples, 0), side_of(samples, 1))
  expect left[5855] != 0 and is_silent(left[5856..12_480]) and not is_silent(left[12_480..13_440])
  expect right[5855] != 0 and is_silent(right[5856..])
}

test "a song with no loop gives exactly its length, and then silence" {
  var player = Player.new(loaded(song_of([[strike(60), Row { tempo: 77 }]]), 8000))
  expect listen(edit player, player.song.length.frames - 1).size == 2 * (960 + 6 * 260 - 1)
  expect not player.has_ended()
  expect listen(edit player, 50).size == 2 and player.has_ended()
  expect listen(edit player, 50).is_empty() and player.row == 1
}

test "a loop whose notes all start afresh repeats sample for sample" {
  off = Row { cells: [Cell { channel: 0, volume: 0 }] }
  written = song_of(
    [blank(1), [strike(60), Row { ..strike(67), tempo: 133 }, Row { ..off, tempo: 125 }]],
    1,
  )
  var player = Player.new(loaded(written, 8000))
  start = player.song.loop_start else panic("it has a restart")
  _ = listen(edit player, start.frames)
  lap = listen(edit player, player.song.length.frames - start.frames)
  for _ in 0..3 { expect listen(edit player, lap.size / 2) == lap }
}

test "the sound doesn't depend on the sizes of the buffers" (seed: u32, sizes: List<u8>) {
  var player = Player.new(loaded(random_song(seed), 8000)), pieces = List<i16>(), total = 0
  for size in sizes.first_items(20) {
    for frames in [1, Int(size), 300] {
      pieces.append(listen(edit player, frames))
      total += frames
    }
  }

  expect pieces == samples_of(loaded(random_song(seed), 8000), total)
}

test "every sample is the plain version's" (seed: u32, rate: SampleRate) {
  written = random_song(seed)
  for sample_rate in [8000, rate] {
    expect samples_of(loaded(written, sample_rate), 4000)
      == plain.samples(written, sample_rate, 4000)
  }
}

test "every sample of a song with many channels is the plain version's" (seed: u32) {
  written = Score { ..random_song(seed, 16 + seed % 20), gain: 20 }
  expect samples_of(loaded(written, 8000), 900) == plain.samples(written, 8000, 900)
}

test "every tick is the model's, and starts on its frame" (seed: u32) {
  written = random_song(seed)
  var player = Player.new(loaded(written, 8000))
  controls = model.controls(written, 30)
  starts = model.row_starts(written, 30, 8000)
  for row, ticks in model.ticks(written, 30) {
    frames = (starts[row + 1] - starts[row]) / ticks.size
    for tick, voices in ticks {
      for part in [frames - 1, 1] {
        expect (player.row, player.tick, player.place()) == (row, tick, controls[row].place())
        expect model.agree(written, player.channels(), voices)
        expect listen(edit player, part).size == 2 * part
      }
    }
  }

  if controls.size < 30 { expect player.has_ended() }
}
