import ./score { Note }

const instruments = [Instrument { wave: :square }, Instrument { wave: :saw, volume: 100, fade: 10 }]

// Returns a channel at the start of the last of these rows, each of which has four ticks.
fn at_last_of(cells: [Cell]) -> Channel {
  var channel = Channel { instrument: instruments[0] }
  for cell in cells {
    channel = channel.after(4)
    channel.begin_row()
    channel.play(cell, instruments)
  }

  channel
}

// Returns what's heard on each tick of the last row, in 64ths of a semitone above middle C.
fn pitches(cells: [Cell]) -> List<Int> {
  channel = at_last_of(cells)
  List.filled_by(4, tick => Int(channel.after(tick).heard_pitch(tick)) - 60 * 64)
}

fn volumes(cells: [Cell]) -> List<Int> {
  channel = at_last_of(cells)
  List.filled_by(4, tick => Int(channel.after(tick).volume))
}

fn note(note: Note, effect: Effect? = none) -> Cell { Cell { channel: 0, note, effect } }
fn only(effect: Effect?) -> Cell { Cell { channel: 0, effect } }

test "an arpeggio cycles through three notes, and leaves the pitch alone" {
  expect pitches([note(60, :arpeggio(4, 7))]) == [0, 4 * 64, 7 * 64, 0]
  expect pitches([note(60, :arpeggio(4, 7)), only(none)]) == [0, 0, 0, 0]
  expect pitches([note(60, :arpeggio(4, 7)), only(:arpeggio(0, 0))]) == [0, 4 * 64, 7 * 64, 0]
  expect pitches([note(60, :arpeggio(4, 7)), only(:arpeggio(0, 2))]) == [0, 0, 2 * 64, 0]
}

test "a slide carries on evenly from row to row, and both directions share a memory" {
  expect pitches([note(60, :slide_up(2))]) == [0, 8, 16, 24]
  expect pitches([note(60, :slide_up(2)), only(:slide_up(0))]) == [32, 40, 48, 56]
  expect pitches([note(60, :slide_up(2)), only(none), only(:slide_down(0))]) == [32, 24, 16, 8]
}

test "pitch stops at the highest and lowest notes" {
  expect pitches([note(126, :slide_up(12))]) == [66 * 64, 66 * 64 + 48, 67 * 64, 67 * 64]
  expect pitches([note(1, :slide_down(255))]) == [-59 * 64, -60 * 64, -60 * 64, -60 * 64]
  expect pitches([note(127, :arpeggio(15, 15))]).all(pitch => pitch == 67 * 64)
}

test "a glide stops at its note, and doesn't strike it" {
  expect pitches([note(60), note(61, :glide(6))]) == [0, 24, 48, 64]
  expect pitches([note(60), note(58, :glide(6)), only(:glide(0))]) == [-96, -120, -128, -128]
  expect not at_last_of([note(60), note(61, :glide(6))]).is_struck
}

test "a glide on a silent channel strikes its note" {
  expect pitches([note(62, :glide(1))]) == [128, 128, 128, 128]
  expect volumes([note(62, :glide(1))]) == [255, 255, 255, 255]
}

test "vibrato keeps its phase from row to row, and remembers its two amounts separately" {
  expect pitches([note(60, :vibrato(8, 8))]) == [0, 45, 64, 45]
  expect pitches([note(60, :vibrato(8, 8)), only(:vibrato(0, 4))]) == [0, -22, -32, -22]
  expect pitches([note(60, :vibrato(8, 8)), note(60, :vibrato(4, 0))]) == [0, 24, 45, 59]
}

test "volume slides stop at silence and at full volume" {
  expect volumes([note(60, :volume_down(100))]) == [255, 155, 55, 0]
  expect volumes([note(60, :volume_down(100)), only(:volume_up(0))]) == [0, 100, 200, 255]
}

test "a note starts at its instrument's volume, and fades" {
  plucked = Cell { ..note(60), instrument: 1 }
  expect volumes([plucked]) == [100, 90, 80, 70]
  expect volumes([plucked, only(:volume_up(15))]) == [60, 65, 70, 75]
  expect volumes([plucked, note(64)]) == [100, 90, 80, 70]
  expect volumes([Cell { ..plucked, volume: 15 }]) == [15, 5, 0, 0]
}

test "a step of many ticks is the same as that many steps of one" (start: Channel, ticks: Ticks) {
  var stepped = start
  for _ in 0..ticks { stepped = stepped.after(1) }
  expect start.after(ticks) == stepped
}
