// Plays one song into the caller's buffers, and seeks in it.

import ./change { lanes }
import ./channel { Channel, Ticks }
import ./flow { Flow, last_countable_row }
import ./mixer { Mixer }
import ./mutes { Mutes }
import ./score { Place }
import ./song { Song }
import ./state { State }
import ./timing
import ./tone { TickFrames, block_frames }
import ./track
import ./voice { Voices }

pub type Deck {
  pub readonly song: Frozen<Song>,

  // Where the next frame comes from. Rows keep counting up as the song goes round its loop.
  pub readonly row: Int,
  pub readonly tick: Ticks,
  pub readonly frames_into_tick: TickFrames,

  // This is always as it was at the start of the row. Each tick's channels are worked out from it.
  pub readonly state: State,
  voices: List<Voices>,  // For each bank.

  // Mixing is quicker in long runs, so it goes ahead of the caller, as far as the end of the tick.
  mixer: Box<Mixer>,
  mixed_end: TickFrames = 0,

  // The first buffer after a seek isn't mixed ahead, as another seek may well follow it.
  has_just_sought: Bool = false,
}
  // However it came to its row, by playing or by seeking, it has the state that playing gives.
  claim @state.is_at(@song.checkpoints.sheet, @row)

  // It's inside a tick of that row, or else just past the end of the song.
  claim @frames_into_tick < timing.tick_frames(@state.flow.tempo, @song.sample_rate)
  claim @tick < @state.flow.speed
    or (@tick == @state.flow.speed
      and @frames_into_tick == 0
      and flow.of_row(@song.checkpoints.sheet, @row + 1) is none)

  claim @voices.size == @state.banks.size

  // Any frames that were mixed ahead are in the mixer's block.
  claim if @frames_into_tick < @mixed_end {
    @mixer.start <= @frames_into_tick and @mixed_end <= @mixer.start + block_frames
  }

// How many frames playing from the start returns before it gets to where the deck is.
pub spec fn Deck.position(self) -> Int {
  @song.frames_to(@row) + @tick * @tick_frames() + @frames_into_tick
}

// Whether the song has at least this many more frames.
pub spec fn Deck.lasts_for(self, frames: Int) -> Bool {
  @song.loop_start is not none or @position() + frames <= @song.length.frames
}

// From the furthest seek, it takes over 60,000 years of playing to get here.
pub fn count_overflowed() -> never { panic("the song has played for too long to count") }

pub data OutsideSong {}

OutsideSong is Shown {
  fn text(self) -> Text { "the song never gets to that point" }
}

pub fn Deck.new(take song: Frozen<Song>) -> Deck {
  claim Flow.next never called
  claim never panics
  claim terminates
  claim identical(result.song, old song) and result.position() == 0
  claim result.row == 0 and result.tick == 0

  first = song.checkpoints.state_at(0)
  voices = List.filled(first.banks.size, Voices.new())
  mixer = Box.of(Mixer.new(timing.ramp_frames(song.sample_rate)))
  var deck = Deck { song, row: 0, tick: 0, frames_into_tick: 0, state: first, voices, mixer }
  deck.begin_row(0)
  deck
}

// A song with no loop ends just after the last tick of its last row.
pub fn Deck.has_ended(self) -> Bool {
  claim result == (@song.loop_start is none and @position() == @song.length.frames)

  proof if @song.loop_start is none {
    prove flow.of_row(@song.checkpoints.sheet, @song.length.rows - 1) is not none
    timing.rows_take_time(@song.checkpoints.sheet, @song.sample_rate, @row + 1, @song.length.rows)
  }

  proof if @song.loop_start is some(start) {
    flow.keeps_recurring(
      @song.checkpoints.sheet,
      start.rows,
      @song.length.rows - start.rows,
      @row + 1,
    )
  }

  @tick == @state.flow.speed
}

pub fn Deck.place(self) -> Place {
  claim flow.of_row(@song.checkpoints.sheet, @row) is some(played) and result == played.place

  @state.flow.place
}

pub fn Deck.frame(self) -> Int {
  claim never panics except [count_overflowed]
  claim terminates
  claim result == @position()

  start = @song.unlimited_frame_of(@row) else count_overflowed()
  start.checked_add(@tick * @tick_frames() + @frames_into_tick) else count_overflowed()
}

// How many more frames the song has, or none if it loops.
pub fn Deck.frames_to_end(self) -> Int? {
  claim result
    == if @song.loop_start is none { some(@song.length.frames - @position()) } else { none }

  // Finding the frame takes some steps, which a song that loops can do without.
  if @song.loop_start is none { @song.frames_to_end(@frame()) } else { none }
}

fn Deck.tick_frames(self) -> Int { timing.tick_frames(@state.flow.tempo, @song.sample_rate) }

pub fn Deck.channels(self) -> List<Channel> {
  claim never panics
  claim terminates
  spec sheet = @song.checkpoints.sheet
  claim result.size == sheet.channel_count
  claim every i, each in result {
    each == track.of_row(sheet, u8(i), @row).channel(sheet.instruments).after(@tick)
  }

  @state.channels(@song.checkpoints.sheet).map(channel => channel.after(@tick))
}

pub fn Deck.seek(edit self, row: Int) fails OutsideSong {
  // It steps through only a few rows, whatever the song's length and whichever the lap.
  claim Flow.next.calls.size < 32

  claim never panics
  claim terminates
  claim succeeds == @song.has_row(row) and identical(@song, old @song)
  claim if succeeds {
    @row == row and @tick == 0 and @position() == @song.frames_to(row) and @lasts_for(1)
  } else {
    identical(self, old self)
  }

  if not @song.has_row(row) { fail OutsideSong {} }
  @go_to(row, 0)
  proof if @song.loop_start is none {
    timing.rows_take_time(@song.checkpoints.sheet, @song.sample_rate, row, @song.length.rows)
  }
}

pub fn Deck.seek_frame(edit self, frame: Int) fails OutsideSong {
  claim Flow.next.calls.size < 64
  claim never panics
  claim terminates
  claim succeeds == (@song.has_frame(frame) or @song.ends_at(frame))
  claim identical(@song, old @song)
  claim if succeeds { @position() == frame } else { identical(self, old self) }

  // The end is in no row, and playing to it leaves the deck on that of the frame before.
  frame_in_row = if @song.ends_at(frame) { frame - 1 } else { frame }
  start = @song.row_around(frame_in_row) else fail OutsideSong {}
  proof if @song.ends_at(frame) {
    prove flow.of_row(@song.checkpoints.sheet, @song.length.rows - 1) is not none
    timing.rows_take_time(
      @song.checkpoints.sheet,
      @song.sample_rate,
      start.rows + 1,
      @song.length.rows,
    )
    prove start.rows + 1 == @song.length.rows
  }

  @go_to(start.rows, frame - start.frames)
}

fn Deck.go_to(edit self, row: Int, frames_into_row: Int) {
  proved require @song.has_row(row)
    and 0 <= frames_into_row <= @song.frames_to(row + 1) - @song.frames_to(row)
  proved require if flow.of_row(@song.checkpoints.sheet, row + 1) is not none {
    frames_into_row < @song.frames_to(row + 1) - @song.frames_to(row)
  }

  claim identical(@song, old @song)
    and @row == row
    and @position() == @song.frames_to(row) + frames_into_row

  found = @song.checkpoints.state_at(row)
  tick_frames = timing.tick_frames(found.flow.tempo, @song.sample_rate)

  // The frame is in one of the row's ticks, or else just after the last.
  prove @song.frames_to(row + 1) - @song.frames_to(row) == found.flow.speed * tick_frames
  prove (frames_into_row / tick_frames < found.flow.speed)
    == (frames_into_row < found.flow.speed * tick_frames)
  (@row, @state, @mixed_end) = (row, found, 0)
  @tick = frames_into_row / tick_frames
  @frames_into_tick = frames_into_row % tick_frames
  @voices.fill(Voices.new())
  @has_just_sought = true
  @begin_row(0)
}

// Returns how many frames it wrote. If the song ends, the rest of the buffer is silence. The
// shares are those of `lead` frames before the buffer.
pub fn Deck.render(edit self, edit samples: [i16], mutes: Mutes, lead: u32) -> Size {
  require samples.size % 2 == 0
  claim never panics except [count_overflowed]
  claim terminates
  claim never allocates
  claim never frees

  // The deck moves on by just the frames that it returns.
  claim identical(@song, old @song) and @position() == (old self).position() + result
  claim 2 * result == samples.size or (2 * result < samples.size and @has_ended())
  claim every i in 2 * result..samples.size { samples[i] == 0 }

  var written = 0
  while written < samples.size / 2 and not @has_ended() {
    // Each frame that's written moves the deck on by one.
    invariant @position() == (old self).position() + written
    decreases samples.size - written

    size = @mix_up_to(samples.size / 2 - written, mutes, lead + written)
    first = @frames_into_tick - @mixer.start
    samples[2 * written..2 * (written + size)].copy_from(
      @mixer.samples[2 * first..2 * (first + size)]
    )
    written += size
    @advance(size)
  }

  @has_just_sought = false
  samples[2 * written..].fill(0)
  written
}

// Sees that the mixer has the next frame, and returns how many of those that are wanted it has.
inline fn Deck.mix_up_to(edit self, frames: Int, mutes: Mutes, lead: Size) -> Int {
  proved require frames >= 1
  claim 1 <= result <= frames and @frames_into_tick + result <= min(@mixed_end, @tick_frames())

  tick_frames = @tick_frames()
  wanted = min(frames, tick_frames - @frames_into_tick)

  // What was mixed ahead of a change of mute has the old shares, so it's mixed again.
  is_changing = mutes.may_be_moving_after(lead)
  if @frames_into_tick >= @mixed_end or is_changing {
    end = if @has_just_sought or is_changing { @frames_into_tick + wanted } else { tick_frames }
    @mixed_end = @mixer.begin(@frames_into_tick, end)
    mix(@voices, edit @mixer, mutes, lead)
  }

  min(wanted, @mixed_end - @frames_into_tick)
}

// Fills the mixer's block, whose first frame is `lead` after the one that the shares are for.
fn mix(banks: [Voices], edit mixer: Mixer, mutes: Mutes, lead: Size) {
  proved require banks.size * lanes <= 256

  for i, voices in banks {
    voices.add_to(edit mixer, k => mutes.share(u8(i * lanes + k)).after(lead))
  }

  mixer.finish()
}

// Moves on by some frames, as far as the start of the next tick.
fn Deck.advance(edit self, frames: Int) {
  proved require @tick < @state.flow.speed and 0 <= frames <= @tick_frames() - @frames_into_tick
  claim identical(@song, old @song) and @position() == (old self).position() + frames

  tick_frames = @tick_frames()
  @frames_into_tick += frames
  if @frames_into_tick < tick_frames { return }

  spec before = @state
  (@tick, @frames_into_tick, @mixed_end) = (@tick + 1, 0, 0)
  if @tick < @state.flow.speed {
    @begin_tick(tick_frames)
  } else if @state.step(@song.checkpoints.sheet) {
    proof state.steps_to_next_row(before, @state, @song.checkpoints.sheet, @row)
    @row = @row.checked_add(1) else count_overflowed()
    @tick = 0
    @begin_row(tick_frames)
  }
}

fn Deck.begin_row(edit self, frames_passed: TickFrames) {
  for i, bank in @state.banks {
    @voices[i].begin_row(bank, @song.checkpoints.sheet.instruments)
  }

  @begin_tick(frames_passed)
}

// The waves move on by the frames of the tick that came before.
fn Deck.begin_tick(edit self, frames_passed: TickFrames) {
  @mixed_end = 0
  gain = @song.checkpoints.sheet.gain
  for i, bank in @state.banks {
    @voices[i].begin_tick(frames_passed, bank, @tick, gain, @song.sample_rate)
  }
}

// A deck is never at a frame that can't be sought, until it has played past the last such row.
pub proof fn is_within_reach(deck: Deck) {
  spec sheet = deck.song.checkpoints.sheet

  require deck.row <= last_countable_row

  claim deck.song.has_frame(deck.position()) or deck.song.ends_at(deck.position())

  end = if deck.song.loop_start is none { deck.song.length.rows } else { last_countable_row + 1 }

  prove flow.of_row(sheet, end - 1) is not none
  prove if deck.song.loop_start is not none { flow.of_row(sheet, deck.row + 1) is not none }
  timing.rows_take_time(sheet, deck.song.sample_rate, deck.row + 1, end)
}

// Each frame of a song is in only one row and tick.
pub proof fn meet_on_a_frame(a: Deck, b: Deck) {
  require identical(a.song, b.song), a.position() == b.position()

  claim a.row == b.row and a.tick == b.tick

  comes_before(a, b)
  comes_before(b, a)
}

proof fn comes_before(early: Deck, late: Deck) {
  spec sheet = early.song.checkpoints.sheet

  require identical(early.song, late.song)

  claim if early.row < late.row { early.position() < late.position() }

  if early.row < late.row {
    flow.stays_ended(sheet, early.row + 1, late.row)
    prove early.position() < early.song.frames_to(early.row + 1)

    // The rows between them only add frames.
    timing.rows_take_time(sheet, early.song.sample_rate, early.row + 1, late.row)
  }
}
