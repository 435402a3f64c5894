import ./score { Cell, Effect }
import ./songs { blank, jump_to, sampler, song_of }

// Puts a row's cells back together from its changes.
fn Sheet.cells(self, row: Int) -> List<Cell> {
  var cells = List<Cell>()
  for number in 0..@bank_count() {
    run = row * @bank_count() + number
    for each in @changes[@bounds[run]..@bounds[run + 1]] {
      (channel, value) = (u8(number * lanes + each.lane()), each.value)
      if cells.last()?.channel != channel { cells.push(Cell { channel }) }
      edit cell = cells[cells.size - 1]
      effects: List<Effect> = [
        :arpeggio(value / 16, value % 16),
        :slide_up(value),
        :slide_down(value),
        :glide(value),
        :vibrato(value / 16, value % 16),
        :volume_up(value),
        :volume_down(value),
      ]

      match each.part() {
        change.note_part => cell.note = value
        change.instrument_part => cell.instrument = value
        change.volume_part => cell.volume = value
        else => cell.effect = effects[each.part() - 1]
      }
    }
  }

  cells
}

test "a song is read as it was written" {
  written = sampler()
  sheet = unpack(written.pack())
  expect (sheet.channel_count, sheet.speed, sheet.tempo, sheet.gain) == (2, 6, 125, 64)
  expect sheet.instruments[..sheet.instrument_count] == written.instruments and sheet.restart == 1
  expect sheet.orders.map(order => (Int(order.start), order.size)) == [(0, 3), (3, 4), (7, 3)]
  expect sheet.repeats
    == [Repeat { first_row: 0, plays: 2, depth: 1 }, Repeat { first_row: 0, plays: 3, depth: 0 }]

  rows = written.patterns.flat_map(pattern => pattern.rows)
  expect sheet.row_count() == rows.size
  for i in 0..rows.size {
    row = sheet.rows[sheet.row_numbers[i]]
    expect (row.speed, row.tempo, row.exit) == (rows[i].speed, rows[i].tempo, rows[i].exit)
    expect sheet.cells(i) == rows[i].cells
    expect row.repeats.end - row.repeats.start == rows[i].repeats_ended.size
  }
}

test "any cell is read as it was written" (cell: Cell) {
  var written = song_of([[score.Row { cells: [cell] }]])
  written.channel_count = 256
  written.instruments = List.filled(256, Instrument { wave: :saw })

  // A cell that says nothing isn't kept.
  is_empty = cell == Cell { channel: cell.channel }
  expect unpack(written.pack()).cells(0) == [cell].filter(_ => not is_empty)
}

test "the most patterns, with the most rows" {
  sheet = unpack(song_of(List.filled(256, blank(256))).pack())
  expect sheet.row_count() == 65_536 and sheet.orders[255].start == 65_280
}

test "a song that's cut short anywhere is refused" {
  bytes = sampler().pack()
  for size in 0..bytes.size {
    expect unpack(bytes[..size]) fails Damaged { problem: :truncated, offset: size }
  }
}

// Returns what's wrong with the bytes, and where.
fn damage_in(bytes: [u8]) -> (Problem, Int)? {
  _ = unpack(bytes) catch Damaged(e) { return (e.problem, e.offset) }
  none
}

test "a bad header is refused" {
  for (offset, byte, problem) in [
    (3, 0, Problem.not_a_song),
    (5, 0, :out_of_range),   // The speed.
    (6, 31, :out_of_range),  // The tempo.
    (9, 6, :out_of_range),   // A wave.
    (20, 1, :no_such_pattern),
    (21, 2, :out_of_range),  // Whether there's a restart.
    (22, 1, :no_such_place),
  ] {
    var bytes = song_of([blank(1)], 0).pack()
    bytes[offset] = u8(byte)
    expect damage_in(bytes) == (problem, offset)
  }
}

// Like damage_in, for a song whose one pattern has two rows. The offset counts from the first row.
fn damage_in_rows(rows: [u8]) -> (Problem, Int)? {
  whole = song_of([blank(2)]).pack()
  header = whole[..whole.size - 2]
  (problem, offset) = try damage_in(concat([header, rows]))
  (problem, offset - header.size)
}

test "a bad row is refused" {
  expect damage_in_rows([0, 0]) is none
  expect damage_in_rows([0, 0, 0]) == (:trailing_bytes, 2)
  expect damage_in_rows([8]) == (:out_of_range, 0)
  expect damage_in_rows([1, 0]) == (:out_of_range, 1)
  expect damage_in_rows([2, 31]) == (:out_of_range, 1)
  expect damage_in_rows([1, 3, 1, 3]) == (:conflict, 2)
  expect damage_in_rows([2, 99, 2, 99]) == (:conflict, 2)
  expect damage_in_rows([each(5, 7), each(5, 6, 7)]) == (:conflict, 1)
  expect damage_in_rows([6, 1, 0]) == (:no_such_place, 1)
  expect damage_in_rows([6, 0, 2]) == (:no_such_place, 2)
}

test "a bad cell is refused" {
  expect damage_in_rows([0x88]) == (:out_of_range, 0)
  expect damage_in_rows([0x80, 2]) == (:no_such_channel, 1)
  expect damage_in_rows([0x80, 1, 0x80, each(0, 1)]) == (:cells_out_of_order, 3)
  expect damage_in_rows([0xc0, 0, 128]) == (:out_of_range, 2)
  expect damage_in_rows([0xa0, 0, 2]) == (:no_such_instrument, 2)
}

test "repeats have to pair up like brackets" {
  expect damage_in_rows([3, 0, 4, 2, 0]) is none
  expect damage_in_rows([3, 0, 4, 0, 0]) == (:out_of_range, 3)
  expect damage_in_rows([4, 2]) == (:unpaired_repeat, 0)
  expect damage_in_rows([3, 0, 0]) == (:unpaired_repeat, 2)
  expect damage_in_rows([3, 4, 2, 3, 0, 4, 2, 0]) == (:unpaired_repeat, 3)
  expect damage_in_rows([u8(3); 9]) == (:nested_too_deep, 8)

  across = song_of([[score.Row { repeats_begun: 1 }], [score.Row { repeats_ended: [2] }]])
  expect unpack(across.pack()) fails Damaged { problem: :unpaired_repeat, .. }
}

test "a jump is checked against the pattern that it leads to" {
  expect damage_in(song_of([[jump_to(1, 3)], blank(4)]).pack()) is none
  expect unpack(song_of([[jump_to(1, 4)], blank(4)]).pack()) fails Damaged { .. }
}

expect "{Damaged { problem: :truncated, offset: 7 }}" == "the song is cut short, at byte 7"
