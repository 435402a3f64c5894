import ./channel { Channel }
import ./model
import ./score { Cell, Row, Score }
import ./songs { blank, random_song, song_of }

fn checkpoints_of(written: Score) -> Checkpoints {
  unpacked = sheet.unpack(written.pack())
  found = shape.find(unpacked, 1_000_000)
  Checkpoints.record(unpacked, found)
}

fn Checkpoints.channels_at(self, row: Int) -> List<Channel> { @state_at(row).channels(@sheet) }

test "an effect's memory reaches a row many checkpoints later" {
  early = Row { cells: [Cell { channel: 1, note: 60, effect: :slide_up(2) }] }
  late = Row { cells: [Cell { channel: 1, effect: :slide_down(0) }] }
  recorded = checkpoints_of(song_of([[early], blank(256), [late, Row {}]]))
  expect recorded.channels_at(257)[1].pitch == 60 * 64 + 48
  expect recorded.channels_at(258)[1].pitch == 60 * 64
}

test "each row's state is what the model gets by playing every tick" (seed: u32) {
  written = random_song(seed)
  recorded = checkpoints_of(written)
  for row, ticks in model.ticks(written, model.shape(written).0) {
    expect model.agree(written, recorded.channels_at(row), ticks[0])
  }
}

test "so is a row's state on the later laps of the loop" (seed: u32) {
  written = random_song(seed)
  recorded = checkpoints_of(written)
  played = model.ticks(written, 64 + 5 * model.shape(written).0)
  for row in 0..played.size by 1 + played.size / 40 {
    expect model.agree(written, recorded.channels_at(row), played[row][0])
  }
}

test "a note that slides a little further on each lap is followed until it stops" {
  note = Row { speed: 1, cells: [Cell { channel: 0, note: 0 }] }
  slide = Row { cells: [Cell { channel: 0, effect: :slide_up(1) }] }
  recorded = checkpoints_of(song_of([[note], [slide, Row {}]], 1))
  for laps in [0, 1, 2, 100, 2031, 2032, 2033, 1 << 38] {
    expect recorded.channels_at(1 + 2 * laps)[0].pitch == min(4 * laps, 127 * 64)
  }
}

test "a vibrato that's out of step with the loop is followed for any number of laps" {
  drone = Row { speed: 1, cells: [Cell { channel: 0, volume: 9, effect: :vibrato(3, 5) }] }
  recorded = checkpoints_of(song_of([[drone]], 0))
  for row in [0, 1, 63, 64, 65, 1000, 999_999_999_999] {
    expect recorded.channels_at(row)[0].vibrato_phase == 12 * row % 256
  }
}

test "a song that settles has a checkpoint close to every row of every lap" {
  // The first lap slides by nothing, and later ones by what the last row leaves in the memory.
  var rows = blank(200)
  rows[0].cells = [Cell { channel: 0, note: 60, effect: :slide_up(0) }]
  rows[199].cells = [Cell { channel: 0, effect: :slide_down(1) }]
  recorded = checkpoints_of(song_of([rows], 0))
  expect [1, 201, 401].map(row => Int(recorded.channels_at(row)[0].pitch)) == [3840, 3864, 3864]
  for row in 0..100_000 by 77 {
    expect recorded.earliest_like(row) / spacing < recorded.states.size
  }
}
