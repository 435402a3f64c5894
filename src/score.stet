// A song as its composer writes it, and how to pack it into the bytes that FORMAT.md describes.

pub type Note = u8 where it < 128   // A MIDI note number: 60 is middle C, and 69 is 440 Hz.
pub type Speed = u8 where it >= 1   // Ticks in a row.
pub type Tempo = u8 where it >= 32  // A tick lasts 2.5 / tempo seconds.
pub type Plays = u8 where it >= 1   // How often a repeat's rows are heard, counting the first time.
pub type Nibble = u8 where it < 16

// The format stores a count in one byte, as one less than it is.
pub const max_count = 256
pub type Count = Int where 1 <= it <= max_count

pub const magic = "PMP1"

pub type Wave = square | pulse | saw | triangle | sine | noise

pub data Instrument {
  wave: Wave,
  volume: u8 = 255,  // What each note starts at.
  fade: u8 = 0,      // How much volume a note loses with each tick.
  pan: u8 = 128,     // From 0 at the left to 255 at the right.
}

// An effect lasts for one row. An amount of 0 means the amount that the channel last used.
pub type Effect =
  | arpeggio(Nibble, Nibble)  // Cycles through the note and these two semitones above it.
  | slide_up(u8)              // In sixteenths of a semitone for each tick, as are the next two.
  | slide_down(u8)
  | glide(u8)                // Slides to the cell's note, in place of striking it.
  | vibrato(Nibble, Nibble)  // In 64ths of a cycle for each tick, and eighths of a semitone.
  | volume_up(u8)
  | volume_down(u8)

// What one row says to one channel.
pub data Cell {
  channel: u8,
  note: Note? = none,
  instrument: u8? = none,
  volume: u8? = none,
  effect: Effect? = none,
}

// A row of one of the entries in a song's list of patterns, which are called orders.
pub data Place { order: u8, row: u8 }

// Where the song goes after a row, once the repeats that end there are done.
pub type Exit = next_row | next_order | jump(Place) | stop

pub data Row {
  cells: List<Cell> = [],  // From the lowest channel to the highest.
  speed: Speed? = none,
  tempo: Tempo? = none,
  repeats_begun: u8 = 0,            // Repeats pair up like brackets, and stay inside their pattern.
  repeats_ended: List<Plays> = [],  // From the innermost to the outermost.
  exit: Exit = :next_row,
}

pub data Pattern { rows: List<Row> } where 1 <= rows.size <= max_count

pub data Score {
  channel_count: Count,
  instruments: List<Instrument>,
  patterns: List<Pattern>,
  orders: List<u8>,     // The patterns to play.
  restart: u8? = none,  // The order that follows the last one. Without it, the song ends there.
  speed: Speed = 6,
  tempo: Tempo = 125,
  gain: u8 = 64,  // How loud a channel at full volume is, where 255 is full scale.
}
  where 1 <= instruments.size <= max_count,
    1 <= patterns.size <= max_count,
    1 <= orders.size <= max_count

// The byte that begins each item in a row. A cell's begins with cell_flag instead.
pub type Command = end_row | speed | tempo | begin_repeat | end_repeat | next_order | jump | stop

pub const cell_flag: u8 = 0x80
pub const note_flag: u8 = 0x40
pub const instrument_flag: u8 = 0x20
pub const volume_flag: u8 = 0x10
pub const effect_mask: u8 = 0x0f

// Writes a score as it is. Whether its parts fit together is checked when it's loaded.
pub fn Score.pack(self) -> List<u8> {
  var out = copy magic.bytes
  out.extend([u8(@channel_count - 1), @speed, @tempo, @gain])

  out.push(u8(@instruments.size - 1))
  for instrument in @instruments {
    out.extend([u8(Int(instrument.wave)), instrument.volume, instrument.fade, instrument.pan])
  }

  out.push(u8(@patterns.size - 1))
  for pattern in @patterns { out.push(u8(pattern.rows.size - 1)) }

  out.push(u8(@orders.size - 1))
  out.extend(@orders)
  if @restart is some(order) { out.extend([1, order]) } else { out.push(0) }

  for pattern in @patterns {
    for row in pattern.rows { put_row(edit out, row) }
  }

  out
}

fn put_row(edit out: List<u8>, row: Row) {
  if row.speed is some(speed) { out.extend([code(:speed), speed]) }
  if row.tempo is some(tempo) { out.extend([code(:tempo), tempo]) }
  for _ in 0..row.repeats_begun { out.push(code(:begin_repeat)) }
  for cell in row.cells { put_cell(edit out, cell) }
  for plays in row.repeats_ended { out.extend([code(:end_repeat), plays]) }

  match row.exit {
    :next_row => {}
    :next_order => out.push(code(:next_order))
    :jump(place) => out.extend([code(:jump), place.order, place.row])
    :stop => out.push(code(:stop))
  }

  out.push(code(:end_row))
}

fn code(command: Command) -> u8 { u8(Int(command)) }

fn put_cell(edit out: List<u8>, cell: Cell) {
  effect = cell.effect.map(effect_bytes)
  var flags = cell_flag
  if cell.note is not none { flags |= note_flag }
  if cell.instrument is not none { flags |= instrument_flag }
  if cell.volume is not none { flags |= volume_flag }
  if effect is some((kind, _)) { flags |= kind }

  out.extend([flags, cell.channel])
  if cell.note is some(note) { out.push(note) }
  if cell.instrument is some(instrument) { out.push(instrument) }
  if cell.volume is some(volume) { out.push(volume) }
  if effect is some((_, amount)) { out.push(amount) }
}

// Returns an effect's kind and its amount.
fn effect_bytes(effect: Effect) -> (u8, u8) {
  match effect {
    :arpeggio(first, second) => (1, first * 16 + second)
    :slide_up(amount) => (2, amount)
    :slide_down(amount) => (3, amount)
    :glide(amount) => (4, amount)
    :vibrato(rate, depth) => (5, rate * 16 + depth)
    :volume_up(amount) => (6, amount)
    :volume_down(amount) => (7, amount)
  }
}
