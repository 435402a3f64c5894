import random
import ./channel { Channel }
import ./model
import ./plain
import ./score { Cell, Effect, Pattern, Row, Score }
import ./songs { blank, random_song, song_of }

fn checkpoints_of(written: Score) -> Checkpoints {
  unpacked = sheet.unpack(written.pack())
  found = shape.find(unpacked, 1_000_000)
  Checkpoints.record(unpacked, found, 1_000_000)
}

fn Checkpoints.channels_at(self, row: Int) -> List<Channel> { @state_at(row).channels(@sheet) }

test "an effect's memory reaches a row many checkpoints later" {
  early = Row { cells: [Cell { channel: 1, note: 60, effect: :slide_up(2) }] }
  late = Row { cells: [Cell { channel: 1, effect: :slide_down(0) }] }
  recorded = checkpoints_of(song_of([[early], blank(256), [late, Row {}]]))
  expect recorded.channels_at(257)[1].pitch == 60 * 64 + 48
  expect recorded.channels_at(258)[1].pitch == 60 * 64
}

test "each row's state is what the model gets by playing every tick" (seed: u32) {
  written = random_song(seed)
  recorded = checkpoints_of(written)
  for row, ticks in model.ticks(written, model.shape(written).0) {
    expect model.agree(written, recorded.channels_at(row), ticks[0])
  }
}

test "a row's state on the later laps of the loop is the model's" (seed: u32) {
  written = random_song(seed)
  recorded = checkpoints_of(written)
  played = model.ticks(written, 64 + 5 * model.shape(written).0)
  for row in 0..played.size by 1 + played.size / 40 {
    expect model.agree(written, recorded.channels_at(row), played[row][0])
  }
}

test "a note that slides a little further on each lap is followed until it stops" {
  note = Row { speed: 1, cells: [Cell { channel: 0, note: 0 }] }
  slide = Row { cells: [Cell { channel: 0, effect: :slide_up(1) }] }
  recorded = checkpoints_of(song_of([[note], [slide, Row {}]], 1))
  for laps in [0, 1, 2, 100, 2031, 2032, 2033, 1 << 38] {
    expect recorded.channels_at(1 + 2 * laps)[0].pitch == min(4 * laps, 127 * 64)
  }
}

test "a vibrato that's out of step with the loop is followed for any number of laps" {
  drone = Row { speed: 1, cells: [Cell { channel: 0, volume: 9, effect: :vibrato(3, 5) }] }
  recorded = checkpoints_of(song_of([[drone]], 0))
  for row in [0, 1, 63, 64, 65, 1000, 999_999_999_999] {
    expect recorded.channels_at(row)[0].vibrato_phase == 12 * row % 256
  }
}

test "a song that settles has a checkpoint close to every row of every lap" {
  // The first lap slides by nothing, and later ones by what the last row leaves in the memory.
  var rows = blank(200)
  rows[0].cells = [Cell { channel: 0, note: 60, effect: :slide_up(0) }]
  rows[199].cells = [Cell { channel: 0, effect: :slide_down(1) }]
  recorded = checkpoints_of(song_of([rows], 0))
  expect [1, 201, 401].map(row => Int(recorded.channels_at(row)[0].pitch)) == [3840, 3864, 3864]
  for row in 0..100_000 by 77 {
    expect recorded.earliest_like(row).row / spacing < recorded.trail.flows.size
  }
}

// A random song whose notes are all in an intro of one row. Some channels lose their volumes and
// their glides too, and effects are often gentle, so that they take many laps to reach a limit.
fn held_song(seed: u32) -> Score {
  var written = random_song(seed, 18), rng = random.new(seed)
  for edit pattern in written.patterns {
    for edit row in pattern.rows {
      row.exit = :next_row
      for edit cell in row.cells {
        cell.note = none
        if cell.channel % 3 != 0 { cell.volume = none }
        is_glide = cell.effect is some(:glide(_))
        if (is_glide and (seed % 4 != 0 or cell.channel != 1)) or cell.channel % 2 == 0 {
          gentle: List<Effect> = [:slide_up(1), :slide_down(1), :volume_up(2), :vibrato(1, 1)]
          cell.effect = gentle.get(rng.below(12))
        }
      }
    }
  }

  notes = List.filled_by(18, i => Cell { channel: u8(i), note: u8(7 * i), volume: u8(15 * i) })
  written.orders = [u8(written.patterns.size)] + written.orders.first_items(2)
  written.patterns.push(Pattern { rows: [Row { cells: notes }] })
  Score { ..written, restart: 1 }
}

test "notes that are held from lap to lap are where stepping there leaves them" (seed: u32) {
  set_time_limit(120s)
  written = held_song(seed)
  recorded = checkpoints_of(written)
  stepped = plain.channels(written, 1500)
  for row in 0..stepped.size by 37 { expect recorded.channels_at(row) == stepped[row] }
}

test "a held note's slide, fade and vibrato need no laps to be stepped through" {
  var rows = blank(100)
  rows[3].cells = [Cell { channel: 1, effect: :slide_down(2) }]
  rows[50].cells = [Cell { channel: 1, effect: :vibrato(1, 1) }]
  rows[70].cells = [Cell { channel: 1, effect: :volume_down(1) }]
  rows[99].cells = [Cell { channel: 1, effect: :slide_up(1) }]
  recorded = checkpoints_of(song_of([[Row { cells: [Cell { channel: 1, note: 60 }] }], rows], 1))
  expect recorded.settled?.drifts.size == 1
  for laps in [1, 20, 42, 43, 158, 159, 160, 1 << 30] {
    held = recorded.channels_at(1 + 100 * laps)[1]
    expect held.pitch == max(60 * 64 - 24 * laps, 24) and held.volume == max(255 - 6 * laps, 0)
    expect held.vibrato_phase == 24 * laps % 256
  }
}

test "a note that glides a little further on each lap is followed until it arrives" {
  notes = [0, 127].map(note => Row {
    speed: 1,
    cells: [Cell { channel: 0, note: u8(note), effect: :glide(1) }],
  })

  glide = Row { cells: [Cell { channel: 0, effect: :glide(0) }] }
  recorded = checkpoints_of(song_of([notes, [glide, Row {}]], 1))
  expect recorded.settled?.drifts.size == 1
  for laps in [0, 1, 2, 100, 2030, 2031, 2032, 1 << 38] {
    expect recorded.channels_at(2 + 2 * laps)[0].pitch == min(4 + 4 * laps, 127 * 64)
  }
}

test "a note that's held under a slide and a glide is found on any lap of a long loop" {
  var rows = blank(64)
  rows[0].cells = [Cell { channel: 15, effect: :slide_up(2) }]
  rows[1].cells = [Cell { channel: 15, effect: :glide(1) }]
  intro = Row { speed: 1, cells: [Cell { channel: 15, note: 60 }] }
  written = song_of([[intro], rows, blank(64)], 1)
  recorded =
    checkpoints_of(Score { ..written, channel_count: 16, orders: [0, 1] + List.filled(254, u8(2)) })
  for laps in [1, 20, 1000, 1070, 1071, 1072, 1 << 25] {
    for row in [0, -8000] {
      expect recorded.channels_at(1 + 16_320 * laps + row)[15].pitch
        == min(60 * 64 + 4 * laps, 127 * 64 - 4)
    }
  }
}
