// Reads the bytes that FORMAT.md describes into flat lists that are quick to play, and checks that
// everything in them refers to something that's there.

// No input can crash the reader.
must not panic

import ./change { Change, Instruments, lanes }
import ./score { Command, Count, Exit, Instrument, Place, Plays, Speed, Tempo, Wave }

pub const max_nesting = 8

// How many other repeats one is inside.
pub type Depth = u8 where it < max_nesting

// How many repeats are open at once.
type Nesting = u8 where it <= max_nesting

pub data Repeat { first_row: u8, plays: Plays, depth: Depth }

// A range of one of a Sheet's lists.
pub data Span { start: Size, end: Size }

// Where a pattern's rows are in a Sheet's list of them.
pub data PatternRows { start: u16, size: Count }

// All that a row has apart from its cells.
pub data Row {
  repeats: Span,  // Those that end with this row, innermost first.
  speed: Speed?,
  tempo: Tempo?,
  exit: Exit,

  // How many of the open repeats, from the outermost, have the row that this one jumps to.
  repeats_kept: Nesting = 0,
}

const plain_row = Row {
  repeats: Span { start: 0, end: 0 },
  speed: none,
  tempo: none,
  exit: :next_row,
}

pub type Sheet {
  pub readonly channel_count: Count,
  pub readonly speed: Speed,
  pub readonly tempo: Tempo,
  pub readonly gain: u8,
  pub readonly instrument_count: Count,
  pub readonly instruments: Box<Instruments>,
  pub readonly orders: List<PatternRows>,
  pub readonly restart: u8?,
  pub readonly first_order: u8,  // Where playing begins. The caller chooses it, and not the file.

  // Most rows have nothing but cells. Those all have the number of the first in `rows`.
  pub readonly row_numbers: List<u32>,
  pub readonly rows: List<Row>,
  pub readonly repeats: List<Repeat>,

  // The cells, by row and then by bank. `bounds` has where each of those runs starts, and the end.
  changes: List<Change>,
  bounds: List<u32>,
}
  // Everything in a song that was accepted refers to something that's there.
  claim 1 <= @orders.size <= score.max_count
  claim if @restart is some(order) { order < @orders.size }
  claim @first_order < @orders.size
  claim every number in @row_numbers { number < @rows.size }
  claim every row in @rows { row.is_within(@orders, @repeats.size) }
  claim every order in @orders { order.start + order.size <= @row_numbers.size }
  claim every order in @orders {
    repeats_go_back(@row_numbers, @rows, @repeats, order.start, order.size)
  }
  claim @row_numbers.size <= max_written_rows
    and @bounds.size == @row_numbers.size * banks_for(@channel_count) + 1
  claim are_bounds(@bounds, @changes.size)

// A cell has up to four changes.
const max_run_changes = 4 * lanes
const max_row_changes = 4 * score.max_count

// The most rows that a file's patterns can have in all.
const max_written_rows = score.max_count * score.max_count

pub spec fn has_place(orders: [PatternRows], place: Place) -> Bool {
  place.order < orders.size and place.row < orders[place.order].size
}

pub spec fn Row.is_within(self, orders: [PatternRows], repeat_count: Int) -> Bool {
  @repeats.start <= @repeats.end <= min(repeat_count, @repeats.start + max_nesting)
    and if @exit is :jump(place) { has_place(orders, place) }
}

// Whether each repeat that ends on one of a pattern's first rows begins on that row or before it.
spec fn repeats_go_back(
  row_numbers: [u32],
  rows: [Row],
  repeats: [Repeat],
  start: Int,
  count: Int,
) -> Bool {
  every index in start..start + count {
    0 <= index < row_numbers.size
      and row_numbers[index] < rows.size
      and begin_by(repeats, rows[row_numbers[index]].repeats, index - start)
  }
}

pub spec fn begin_by(repeats: [Repeat], span: Span, row: Int) -> Bool {
  span.end <= repeats.size and every i in span.start..span.end { repeats[i].first_row <= row }
}

spec fn are_bounds(bounds: [u32], size: Int) -> Bool {
  (every bound in bounds { bound <= size }) and every i in 1..bounds.size {
    bounds[i - 1] <= bounds[i] <= bounds[i - 1] + max_run_changes
  }
}

pub type BankCount = Int where 1 <= it <= score.max_count / lanes

fn banks_for(channel_count: Count) -> BankCount { (channel_count + lanes - 1) / lanes }

pub fn Sheet.row_count(self) -> Int { @row_numbers.size }
pub fn Sheet.bank_count(self) -> BankCount { banks_for(@channel_count) }

// Which of the sheet's rows is at a place.
pub fn Sheet.row_index(self, place: Place) -> Int {
  proved require has_place(@orders, place)
  claim 0 <= result < @row_numbers.size

  Int(@orders[place.order].start) + place.row
}

pub fn Sheet.row(self, place: Place) -> read Row {
  proved require has_place(@orders, place)
  claim result.is_within(@orders, @repeats.size) and begin_by(@repeats, result.repeats, place.row)

  @rows[@row_numbers[@row_index(place)]]
}

// What a row's cells say to one bank of channels.
pub inline fn Sheet.changes_at(self, place: Place, bank_number: Int) -> [Change] {
  proved require has_place(@orders, place) and 0 <= bank_number < @bank_count()
  claim result.size <= max_run_changes

  run = @row_index(place) * @bank_count() + bank_number
  @changes[@bounds[run]..@bounds[run + 1]]
}

pub table Problem    | description: Str {
  not_a_song         | "this isn't a packed song"
  truncated          | "the song is cut short"
  trailing_bytes     | "there's more data after the last row"
  out_of_range       | "a number is outside its range"
  no_such_channel    | "a cell is for a channel that the song doesn't have"
  no_such_instrument | "a cell names an instrument that the song doesn't have"
  no_such_pattern    | "an order names a pattern that the song doesn't have"
  no_such_place      | "a jump or the restart leads outside the song"
  cells_out_of_order | "a row's cells don't go from the lowest channel to the highest"
  conflict           | "a row has two speeds, two tempos or two exits"
  unpaired_repeat    | "a repeat's beginning and end don't pair up inside its pattern"
  nested_too_deep    | "repeats are nested more than 8 deep"
}

pub data Damaged { problem: Problem, offset: Size }

Damaged is Shown {
  fn text(self) -> Text { "{@problem.description}, at byte {@offset}" }
}

pub data NoSuchOrder { order: Int, order_count: Count }

NoSuchOrder is Shown {
  fn text(self) -> Text {
    "the song has no order {@order}, as its last is {@order_count - 1}"
  }
}

type Reader { bytes: [u8], offset: Size } where offset <= bytes.size

// Describes a problem with the byte that was just read.
fn Reader.damage(self, problem: Problem) -> Damaged {
  Damaged { problem, offset: max(@offset - 1, 0) }
}

fn Reader.byte(edit self) -> u8 fails Damaged {
  if @offset == @bytes.size { fail Damaged { problem: :truncated, offset: @offset } }
  @offset += 1
  @bytes[@offset - 1]
}

fn Reader.count(edit self) -> Count fails Damaged { Int(@byte()) + 1 }

fn Reader.below(edit self, limit: Int, problem: Problem) -> u8 fails Damaged {
  claim if succeeds { result < limit }

  number = @byte()
  if number >= limit { fail @damage(problem) }
  number
}

fn Reader.speed(edit self) -> Speed fails Damaged {
  Speed.of(@byte()) else fail @damage(:out_of_range)
}

fn Reader.tempo(edit self) -> Tempo fails Damaged {
  Tempo.of(@byte()) else fail @damage(:out_of_range)
}

// A sheet's rows as they're read, and what they may refer to.
type Draft {
  channel_count: Count,
  instrument_count: Count,
  orders: List<PatternRows>,
  row_numbers: List<u32> = [],
  rows: List<Row> = [plain_row],
  repeats: List<Repeat> = [],
  changes: List<Change> = [],
  bounds: List<u32> = [0],
}

// Whether the lists are no longer than this many rows could make them, which keeps indexes in u32s.
spec fn Draft.fits(self, rows: Int) -> Bool {
  @changes.size <= rows * max_row_changes and @rows.size <= rows + 1
}

pub fn unpack(bytes: [u8], first_order: Int = 0) -> Sheet fails Damaged | NoSuchOrder {
  claim terminates
  claim if succeeds { result.first_order == first_order }
  claim if fails NoSuchOrder { order, order_count } {
    order == first_order and not (0 <= order < order_count)
  }

  var reader = Reader { bytes, offset: 0 }
  for expected in score.magic.bytes {
    if reader.byte() != expected { fail reader.damage(:not_a_song) }
  }

  channel_count = reader.count()
  speed = reader.speed()
  tempo = reader.tempo()
  gain = reader.byte()
  instrument_count = reader.count()
  instruments = read_instruments(edit reader, instrument_count)
  patterns = read_pattern_sizes(edit reader)

  var orders = List<PatternRows>()
  for number in 0..reader.count() {
    invariant orders.size == number and every order in orders { patterns.has(order) }

    orders.push(patterns[reader.below(patterns.size, :no_such_pattern)])
  }

  has_restart = reader.below(2, :out_of_range) == 1
  restart = if has_restart { some(reader.below(orders.size, :no_such_place)) } else { none }

  var draft = read_rows(edit reader, patterns, channel_count, instrument_count, orders)
  if reader.offset < bytes.size {
    fail Damaged { problem: :trailing_bytes, offset: reader.offset }
  }

  // This comes last, so that a damaged file is refused as damaged from any order.
  if not (0 <= first_order < draft.orders.size) {
    fail NoSuchOrder { order: first_order, order_count: draft.orders.size }
  }

  // Shrinking copies the list. A large one's spare pages are never touched, so it's left as it is.
  if draft.changes.size < 1 << 20 { draft.changes.shrink_to_fit() }
  Sheet {
    channel_count,
    speed,
    tempo,
    gain,
    instrument_count,
    instruments,
    orders: take draft.orders,
    restart,
    first_order: u8(first_order),
    row_numbers: take draft.row_numbers,
    rows: take draft.rows,
    repeats: take draft.repeats,
    changes: take draft.changes,
    bounds: take draft.bounds,
  }
}

// Whether all that's been read so far holds together.
spec fn Draft.is_sound(self) -> Bool {
  @rows.size >= 1
    and @rows[0] == plain_row
    and (every number in @row_numbers { number < @rows.size })
    and (every row in @rows { row.is_within(@orders, @repeats.size) })
    and @bounds.size == @row_numbers.size * banks_for(@channel_count) + 1
    and @has_ended_runs()
}

spec fn Draft.has_ended_runs(self) -> Bool {
  are_bounds(@bounds, @changes.size) and @bounds.last() is some(end) and end == @changes.size
}

// Whether the first rows of the pattern that starts here have been read.
spec fn Draft.has_rows(self, start: Int, count: Int) -> Bool {
  start + count <= @row_numbers.size
    and repeats_go_back(@row_numbers, @rows, @repeats, start, count)
}

// How many rows the first patterns have.
spec fn rows_in(patterns: [PatternRows], count: Int) -> Int {
  if 0 < count <= patterns.size { patterns[count - 1].start + patterns[count - 1].size } else { 0 }
}

spec fn are_end_to_end(patterns: [PatternRows]) -> Bool {
  every i in 0..patterns.size { patterns[i].start == rows_in(patterns, i) }
}

fn read_rows(
  edit reader: Reader,
  patterns: [PatternRows],
  channel_count: Count,
  instrument_count: Count,
  take orders: List<PatternRows>,
) -> Draft fails Damaged {
  proved require patterns.size <= score.max_count and are_end_to_end(patterns)
  claim if succeeds {
    result.channel_count == channel_count and result.orders == old orders
  }

  claim if succeeds {
    result.is_sound() and result.row_numbers.size <= max_written_rows
  }

  claim if succeeds {
    every each in patterns { result.has_rows(each.start, each.size) }
  }

  var draft = Draft { channel_count, instrument_count, orders }

  // A row takes at least one byte, and a change one and a half.
  row_count = min(patterns.sum(pattern => pattern.size), reader.bytes.size)
  draft.row_numbers.reserve_exact(row_count)
  draft.bounds.reserve_exact(row_count * banks_for(channel_count))
  draft.changes.reserve_exact(min(reader.bytes.size * 2 / 3, 4 * row_count * channel_count))

  for done, pattern in patterns {
    invariant draft.row_numbers.size == rows_in(patterns, done) <= done * score.max_count

    var open_repeats = List<u8>(), open_after = List<Nesting>()
    for number in 0..pattern.size {
      invariant draft.row_numbers.size == pattern.start + number
      invariant draft.is_sound() and draft.fits(draft.row_numbers.size)
      invariant every i in 0..done { draft.has_rows(patterns[i].start, patterns[i].size) }
      invariant draft.has_rows(pattern.start, number)

      row = read_row(edit reader, edit draft, u8(number), edit open_repeats)
      draft.row_numbers.push(if row == plain_row { 0 } else { u32(draft.rows.size) })
      if row != plain_row { draft.rows.push(row) }
      open_after.push(u8(open_repeats.size))
    }

    if not open_repeats.is_empty() { fail reader.damage(:unpaired_repeat) }
    draft.count_kept_repeats(pattern, open_after)
  }

  draft
}

// Sets repeats_kept for a pattern's jumps, given how many repeats are open after each of its rows.
fn Draft.count_kept_repeats(edit self, pattern: PatternRows, open_after: [Nesting]) {
  proved require @is_sound() and pattern.start + pattern.size <= @row_numbers.size
  proved require open_after.size == pattern.size

  for from in 0..pattern.size {
    edit row = @rows[@row_numbers[pattern.start + from]]
    if row.exit is :jump(to) and @orders[to.order] == pattern {
      // A repeat has both rows if it's open all the way from one to the other.
      passed = open_after[min(from, to.row)..max(from + 1, to.row)]
      row.repeats_kept = passed.min() else panic("it has the row that jumps")
    }
  }
}

fn read_instruments(edit reader: Reader, count: Count) -> Box<Instruments> fails Damaged {
  var instruments = Box.of([Instrument { wave: :square }; 256])
  for number in 0..count {
    wave = Wave.all[reader.below(Wave.all.size, :out_of_range)]
    volume = reader.byte()
    fade = reader.byte()
    instruments[number] = Instrument { wave, volume, fade, pan: reader.byte() }
  }

  instruments
}

// Returns where each pattern's rows will be, once they're all in one list.
fn read_pattern_sizes(edit reader: Reader) -> List<PatternRows> fails Damaged {
  claim if succeeds { result.size <= score.max_count and are_end_to_end(result) }

  var patterns = List<PatternRows>(), start = 0
  for number in 0..reader.count() {
    invariant 0 <= start <= number * score.max_count

    size = reader.count()
    patterns.push(PatternRows { start: u16(start), size })
    start += size
  }

  patterns
}

// Adds the row's cells and repeats to the draft. open_repeats has the first row of each repeat that
// has begun and not yet ended.
fn read_row(edit reader: Reader, edit draft: Draft, number: u8, edit open_repeats: List<u8>) -> Row
    fails Damaged {
  require open_repeats.size <= max_nesting
  require draft.changes.size < 1 << 26
  proved require draft.has_ended_runs()
  proved require every first in open_repeats { first <= number }
  claim open_repeats.size <= max_nesting
  claim draft.changes.size <= old draft.changes.size + max_row_changes
  claim draft.rows == old draft.rows and draft.row_numbers == old draft.row_numbers
  claim draft.orders == old draft.orders and draft.channel_count == old draft.channel_count
  claim draft.repeats.size >= old draft.repeats.size
  claim every i in 0..old draft.repeats.size { draft.repeats[i] == (old draft.repeats)[i] }
  claim every first in open_repeats { first <= number }
  claim if succeeds {
    result.is_within(draft.orders, draft.repeats.size)
      and begin_by(draft.repeats, result.repeats, number)
      and draft.has_ended_runs()
      and draft.bounds.size == old draft.bounds.size + banks_for(draft.channel_count)
  }

  first_bound = draft.bounds.size
  first_repeat = draft.repeats.size
  var speed: Speed? = none, tempo: Tempo? = none, exit = Exit.next_row, lowest_channel = 0
  loop {
    spec lanes_passed = lowest_channel - lanes * (draft.bounds.size - first_bound)

    invariant draft.bounds.size >= first_bound and 0 <= lanes_passed <= lanes
    invariant draft.changes.size <= draft.bounds[draft.bounds.size - 1] + 4 * lanes_passed
    invariant draft.repeats.size - first_repeat + open_repeats.size <= max_nesting
    invariant draft.changes.size <= old draft.changes.size + 4 * lowest_channel

    code = reader.byte()
    if code & score.cell_flag != 0 {
      if code & score.effect_mask > change.volume_down { fail reader.damage(:out_of_range) }
      channel = reader.below(draft.channel_count, :no_such_channel)
      if channel < lowest_channel { fail reader.damage(:cells_out_of_order) }
      lowest_channel = Int(channel) + 1
      draft.end_banks(first_bound + channel / lanes)
      read_cell(edit reader, edit draft, code, channel % lanes)
      continue
    }

    command = Command.all.get(code) else fail reader.damage(:out_of_range)
    match command {
      :end_row => break
      :speed if speed is not none => fail reader.damage(:conflict)
      :speed => speed = reader.speed()
      :tempo if tempo is not none => fail reader.damage(:conflict)
      :tempo => tempo = reader.tempo()
      :begin_repeat => {
        // It would share this row with a repeat that it's neither inside nor around.
        if draft.repeats.size > first_repeat { fail reader.damage(:unpaired_repeat) }
        if open_repeats.size >= max_nesting { fail reader.damage(:nested_too_deep) }
        open_repeats.push(number)
      }
      :end_repeat => {
        first_row = open_repeats.pop() else fail reader.damage(:unpaired_repeat)
        plays = Plays.of(reader.byte()) else fail reader.damage(:out_of_range)
        draft.repeats.push(Repeat { first_row, plays, depth: u8(open_repeats.size) })
      }
      :next_order | :jump | :stop if exit is not :next_row => fail reader.damage(:conflict)
      :next_order => exit = :next_order
      :jump => exit = :jump(read_place(edit reader, draft.orders))
      :stop => exit = :stop
    }
  }

  draft.end_banks(first_bound + banks_for(draft.channel_count))
  repeats = Span { start: first_repeat, end: draft.repeats.size }
  Row {
    repeats: if repeats.end > first_repeat { repeats } else { plain_row.repeats },
    speed,
    tempo,
    exit,
  }
}

fn read_place(edit reader: Reader, orders: [PatternRows]) -> Place fails Damaged {
  order = reader.below(orders.size, :no_such_place)
  Place { order, row: reader.below(orders[order].size, :no_such_place) }
}

// Ends runs of changes until there are this many bounds.
fn Draft.end_banks(edit self, bound_count: Int) {
  require @changes.size < 1 << 32

  @bounds.grow_to(bound_count, u32(@changes.size))
}

// Reads the part of a cell that follows its channel.
fn read_cell(edit reader: Reader, edit draft: Draft, flags: u8, lane: change.Lane) fails Damaged {
  if flags & score.note_flag != 0 {
    draft.changes.push(Change(change.note_part, lane, reader.below(128, :out_of_range)))
  }

  if flags & score.instrument_flag != 0 {
    number = reader.below(draft.instrument_count, :no_such_instrument)
    draft.changes.push(Change(change.instrument_part, lane, number))
  }

  if flags & score.volume_flag != 0 {
    draft.changes.push(Change(change.volume_part, lane, reader.byte()))
  }

  kind = flags & score.effect_mask
  if change.arpeggio <= kind <= change.volume_down {
    draft.changes.push(Change(kind, lane, reader.byte()))
  }
}
