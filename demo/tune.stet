// A short piece in A minor: an intro, and then a loop of two patterns.
import tracker { Cell, Effect, Instrument, Note, Pattern, Row, Score }

const lead: u8 = 0
const chords: u8 = 1
const bass: u8 = 2
const drums: u8 = 3

const instruments: List<Instrument> = [
  // One for each channel but the drums.
  Instrument { wave: :pulse, volume: 210, fade: 2, pan: 100 },
  Instrument { wave: :square, volume: 80, fade: 3, pan: 190 },
  Instrument { wave: :triangle, volume: 255, fade: 8 },
  Instrument { wave: :sine, volume: 255, fade: 28 },           // Kick.
  Instrument { wave: :noise, volume: 190, fade: 20 },          // Snare.
  Instrument { wave: :noise, volume: 70, fade: 30, pan: 70 },  // Hi-hat.
]

data Chord { root: Note, third: tracker.Nibble }

const a_minor = Chord { root: 57, third: 3 }
const c_major = Chord { root: 60, third: 4 }
const e_major = Chord { root: 52, third: 4 }
const f_major = Chord { root: 53, third: 4 }
const g_major = Chord { root: 55, third: 4 }

pub fn score() -> Score {
  // Half a bar is played three times. Then comes a drum roll, and all of that is played twice.
  var intro = bar(a_minor, "").first_items(8) + [Row { cells: [drum('s')] }]
  intro[0].repeats_begun = 2
  intro[7].repeats_ended = [3]
  intro[8].repeats_begun = 1
  intro[8].repeats_ended = [8, 2]

  verse = bar(a_minor, "A4 . C5 . E5 . ~ ~ D5 . C5 . B4 . C5 .")
    + bar(f_major, "A4 . . . ~ ~ F4 . A4 . C5 . >F5 - ~ ~")
    + bar(c_major, "E5 . . . G5 . E5 . C5 . ~ ~ D5 . E5 .")
    + bar(g_major, "D5 . . . ~ ~ B4 . G4 . >B4 - >D5 - ~ ~")

  // The chorus is quicker.
  var chorus = bar(f_major, "A5 . . ~ ~ ~ G5 . F5 . E5 . F5 . A5 .")
    + bar(g_major, "G5 . . ~ ~ ~ D5 . G5 . A5 . >B5 - ~ ~")
    + bar(a_minor, "C6 . B5 . A5 . E5 . A5 . . ~ ~ ~ C6 .")
    + bar(e_major, "B5 . . ~ ~ ~ G#5 . E5 . ~ ~ ~ v v v")
  chorus[0].tempo = 144
  chorus[62].tempo = 132

  Score {
    channel_count: 4,
    instruments,
    patterns: [Pattern { rows: intro }, Pattern { rows: verse }, Pattern { rows: chorus }],
    orders: [0, 1, 1, 2],
    restart: 1,
    tempo: 132,
    gain: 76,
  }
}

// Returns 16 rows of accompaniment, with a word of the melody on each.
fn bar(chord: Chord, melody: Str) -> List<Row> {
  List.filled_by(16, i => {
    var cells = List<Cell>()
    if melody.words().get(i) is some(word) { cells.push(lead_cell(word)) }

    note = if i % 4 == 0 { some(chord.root) } else { none }
    cells.push(Cell {
      channel: chords,
      note,
      instrument: chords,
      effect: :arpeggio(chord.third, 7),
    })

    if i % 2 == 0 {
      octaves_down: u8 = if i % 4 == 0 { 2 } else { 1 }
      cells.push(Cell { channel: bass, note: chord.root - 12 * octaves_down, instrument: bass })
    }

    if i % 2 == 0 { cells.push(drum("khshkksh"[i / 2])) }
    Row { cells }
  })
}

// A word is a note to strike, or > and a note to glide to. Or it's - to glide on, ~ for vibrato, v
// to slide down, or a dot to leave the note alone.
fn lead_cell(word: Str) -> Cell {
  effect: Effect? = match word[0] {
    '>' | '-' => :glide(14)
    '~' => :vibrato(7, 3)
    'v' => :slide_down(10)
    else => none
  }

  Cell { channel: lead, note: note_named(word.trim_prefix(">")), effect }
}

fn note_named(name: Str) -> Note? {
  initial = try name.get(0)
  letter = try "C.D.EF.G.A.B".bytes.find_where(each => each != '.' and each == initial)
  octave = try name.last_bytes(1).to_int()
  Note.of(12 * (octave + 1) + letter + Int(name.has('#')))
}

fn drum(letter: u8) -> Cell {
  match letter {
    'k' => Cell { channel: drums, note: 52, instrument: 3, effect: :slide_down(60) }
    's' => Cell { channel: drums, note: 72, instrument: 4 }
    else => Cell { channel: drums, note: 105, instrument: 5 }
  }
}
