// Reads the bytes that FORMAT.md describes into flat lists that are quick to play, and checks that
// everything in them refers to something that's there.

// No input can crash the reader.
must not panic

import ./change { Change, Instruments, lanes }
import ./score { Command, Count, Exit, Instrument, Place, Plays, Speed, Tempo, Wave }

pub const max_nesting = 8

// How many other repeats one is inside.
pub type Depth = u8 where it < max_nesting

pub data Repeat { first_row: u8, plays: Plays, depth: Depth }

// A range of one of a Sheet's lists.
pub data Span { start: Size, end: Size }

// Where a pattern's rows are in a Sheet's list of them.
pub data PatternRows { start: u16, size: Count }

// All that a row has apart from its cells.
pub data Row {
  repeats: Span,  // Those that end with this row, innermost first.
  speed: Speed?,
  tempo: Tempo?,
  exit: Exit,
}

const plain_row = Row {
  repeats: Span { start: 0, end: 0 },
  speed: none,
  tempo: none,
  exit: :next_row,
}

pub data Sheet {
  channel_count: Count,
  speed: Speed,
  tempo: Tempo,
  gain: u8,
  instrument_count: Count,
  instruments: Box<Instruments>,
  orders: List<PatternRows>,
  restart: u8?,

  // Most rows have nothing but cells. Those all have the number of the first in `rows`.
  row_numbers: List<u32>,
  rows: List<Row>,
  repeats: List<Repeat>,

  // The cells, by row and then by bank. `bounds` has where each of those runs starts, and the end.
  changes: List<Change>,
  bounds: List<u32>,
}

pub fn Sheet.row_count(self) -> Int { @row_numbers.size }
pub fn Sheet.bank_count(self) -> Int { @channel_count.ceil_div(lanes) }

// It's true of any sheet that was read, since a cell has to be for a channel that the song has.
pub fn Sheet.spare_lanes_are_unused(self) -> Bool {
  banks = @bank_count()
  used = @channel_count - (banks - 1) * lanes
  for run in banks..@bounds.size by banks {
    changes = @changes.slice(@bounds[run - 1], @bounds[run]) else return false
    if changes.any(each => each.lane() >= used) { return false }
  }

  true
}

pub table Problem    | description: Str {
  not_a_song         | "this isn't a packed song"
  truncated          | "the song is cut short"
  trailing_bytes     | "there's more data after the last row"
  out_of_range       | "a number is outside its range"
  no_such_channel    | "a cell is for a channel that the song doesn't have"
  no_such_instrument | "a cell names an instrument that the song doesn't have"
  no_such_pattern    | "an order names a pattern that the song doesn't have"
  no_such_place      | "a jump or the restart leads outside the song"
  cells_out_of_order | "a row's cells don't go from the lowest channel to the highest"
  conflict           | "a row has two speeds, two tempos or two exits"
  unpaired_repeat    | "a repeat's beginning and end don't pair up inside its pattern"
  nested_too_deep    | "repeats are nested more than 8 deep"
}

pub data Damaged { problem: Problem, offset: Size }

Damaged is Shown {
  fn text(self) -> Text { "{@problem.description}, at byte {@offset}" }
}

type Reader { bytes: [u8], offset: Size } where offset <= bytes.size

// Describes a problem with the byte that was just read.
fn Reader.damage(self, problem: Problem) -> Damaged {
  Damaged { problem, offset: max(@offset - 1, 0) }
}

fn Reader.byte(edit self) -> u8 fails Damaged {
  if @offset == @bytes.size { fail Damaged { problem: :truncated, offset: @offset } }
  @offset += 1
  @bytes[@offset - 1]
}

fn Reader.count(edit self) -> Count fails Damaged { Int(@byte()) + 1 }

fn Reader.below(edit self, limit: Int, problem: Problem) -> u8 fails Damaged {
  claim if succeeds { result < limit }

  number = @byte()
  if number >= limit { fail @damage(problem) }
  number
}

fn Reader.speed(edit self) -> Speed fails Damaged {
  Speed.of(@byte()) else fail @damage(:out_of_range)
}

fn Reader.tempo(edit self) -> Tempo fails Damaged {
  Tempo.of(@byte()) else fail @damage(:out_of_range)
}

// A cell has up to four changes.
const max_row_changes = 4 * score.max_count

// Whether the lists are no longer than this many rows could make them, which keeps indexes in u32s.
spec fn Sheet.fits(self, rows: Int) -> Bool {
  @changes.size <= rows * max_row_changes and @rows.size <= rows + 1
}

pub fn unpack(bytes: [u8]) -> Sheet fails Damaged {
  var reader = Reader { bytes, offset: 0 }
  for expected in score.magic.bytes {
    if reader.byte() != expected { fail reader.damage(:not_a_song) }
  }

  channel_count = reader.count()
  speed = reader.speed()
  tempo = reader.tempo()
  gain = reader.byte()
  instrument_count = reader.count()
  instruments = read_instruments(edit reader, instrument_count)
  patterns = read_pattern_sizes(edit reader)

  var orders = List<PatternRows>()
  for _ in 0..reader.count() {
    orders.push(patterns[reader.below(patterns.size, :no_such_pattern)])
  }

  has_restart = reader.below(2, :out_of_range) == 1
  restart = if has_restart { some(reader.below(orders.size, :no_such_place)) } else { none }

  var sheet = Sheet {
    channel_count,
    speed,
    tempo,
    gain,
    instrument_count,
    instruments,
    orders,
    restart,
    row_numbers: [],
    rows: [plain_row],
    repeats: [],
    changes: [],
    bounds: [0],
  }

  // A row takes at least one byte, and a change one and a half.
  row_count = min(patterns.sum(pattern => pattern.size), bytes.size)
  sheet.row_numbers.reserve_exact(row_count)
  sheet.bounds.reserve_exact(row_count * sheet.bank_count())
  sheet.changes.reserve_exact(min(bytes.size * 2 / 3, 4 * row_count * channel_count))

  for done, pattern in patterns {
    var open_repeats = List<u8>()
    for number in 0..pattern.size {
      invariant sheet.fits(done * score.max_count + number)

      row = read_row(edit reader, edit sheet, u8(number), edit open_repeats)
      sheet.row_numbers.push(if row == plain_row { 0 } else { u32(sheet.rows.size) })
      if row != plain_row { sheet.rows.push(row) }
    }

    if not open_repeats.is_empty() { fail reader.damage(:unpaired_repeat) }
  }

  if reader.offset < bytes.size {
    fail Damaged { problem: :trailing_bytes, offset: reader.offset }
  }

  // Shrinking copies the list. A large one's spare pages are never touched, so it's left as it is.
  if sheet.changes.size < 1 << 20 { sheet.changes.shrink_to_fit() }
  sheet
}

fn read_instruments(edit reader: Reader, count: Count) -> Box<Instruments> fails Damaged {
  var instruments = Box.of([Instrument { wave: :square }; 256])
  for number in 0..count {
    wave = Wave.all[reader.below(Wave.all.size, :out_of_range)]
    volume = reader.byte()
    fade = reader.byte()
    instruments[number] = Instrument { wave, volume, fade, pan: reader.byte() }
  }

  instruments
}

// Returns where each pattern's rows will be, once they're all in one list.
fn read_pattern_sizes(edit reader: Reader) -> List<PatternRows> fails Damaged {
  var patterns = List<PatternRows>(), start = 0
  for number in 0..reader.count() {
    invariant 0 <= start <= number * score.max_count

    size = reader.count()
    patterns.push(PatternRows { start: u16(start), size })
    start += size
  }

  patterns
}

// Adds the row's cells and repeats to the sheet. open_repeats has the first row of each repeat that
// has begun and not yet ended.
fn read_row(edit reader: Reader, edit sheet: Sheet, number: u8, edit open_repeats: List<u8>) -> Row
    fails Damaged {
  require open_repeats.size <= max_nesting
  require sheet.changes.size < 1 << 26
  claim open_repeats.size <= max_nesting
  claim sheet.changes.size <= old sheet.changes.size + max_row_changes
  claim sheet.rows.size == old sheet.rows.size

  first_bound = sheet.bounds.size
  first_repeat = sheet.repeats.size
  var speed: Speed? = none, tempo: Tempo? = none, exit = Exit.next_row, lowest_channel = 0
  loop {
    invariant sheet.changes.size <= old sheet.changes.size + 4 * lowest_channel

    code = reader.byte()
    if code & score.cell_flag != 0 {
      if code & score.effect_mask > change.volume_down { fail reader.damage(:out_of_range) }
      channel = reader.below(sheet.channel_count, :no_such_channel)
      if channel < lowest_channel { fail reader.damage(:cells_out_of_order) }
      lowest_channel = Int(channel) + 1
      sheet.end_banks(first_bound + channel / lanes)
      read_cell(edit reader, edit sheet, code, channel % lanes)
      continue
    }

    command = Command.all.get(code) else fail reader.damage(:out_of_range)
    match command {
      :end_row => break
      :speed if speed is not none => fail reader.damage(:conflict)
      :speed => speed = reader.speed()
      :tempo if tempo is not none => fail reader.damage(:conflict)
      :tempo => tempo = reader.tempo()
      :begin_repeat => {
        // It would share this row with a repeat that it's neither inside nor around.
        if sheet.repeats.size > first_repeat { fail reader.damage(:unpaired_repeat) }
        if open_repeats.size >= max_nesting { fail reader.damage(:nested_too_deep) }
        open_repeats.push(number)
      }
      :end_repeat => {
        first_row = open_repeats.pop() else fail reader.damage(:unpaired_repeat)
        plays = Plays.of(reader.byte()) else fail reader.damage(:out_of_range)
        sheet.repeats.push(Repeat { first_row, plays, depth: u8(open_repeats.size) })
      }
      :next_order | :jump | :stop if exit is not :next_row => fail reader.damage(:conflict)
      :next_order => exit = :next_order
      :jump => exit = :jump(read_place(edit reader, sheet.orders))
      :stop => exit = :stop
    }
  }

  sheet.end_banks(first_bound + sheet.bank_count())
  repeats = Span { start: first_repeat, end: sheet.repeats.size }
  Row {
    repeats: if repeats.end > first_repeat { repeats } else { plain_row.repeats },
    speed,
    tempo,
    exit,
  }
}

fn read_place(edit reader: Reader, orders: [PatternRows]) -> Place fails Damaged {
  order = reader.below(orders.size, :no_such_place)
  Place { order, row: reader.below(orders[order].size, :no_such_place) }
}

// Ends runs of changes until there are this many bounds.
fn Sheet.end_banks(edit self, bound_count: Int) {
  require @changes.size < 1 << 32

  @bounds.grow_to(bound_count, u32(@changes.size))
}

// Reads the part of a cell that follows its channel.
fn read_cell(edit reader: Reader, edit sheet: Sheet, flags: u8, lane: change.Lane) fails Damaged {
  if flags & score.note_flag != 0 {
    sheet.changes.push(Change(change.note_part, lane, reader.below(128, :out_of_range)))
  }

  if flags & score.instrument_flag != 0 {
    number = reader.below(sheet.instrument_count, :no_such_instrument)
    sheet.changes.push(Change(change.instrument_part, lane, number))
  }

  if flags & score.volume_flag != 0 {
    sheet.changes.push(Change(change.volume_part, lane, reader.byte()))
  }

  kind = flags & score.effect_mask
  if change.arpeggio <= kind <= change.volume_down {
    sheet.changes.push(Change(kind, lane, reader.byte()))
  }
}
