// Plays a song, and changes to another when a cue says to. Each song is played by a deck.

import ./channel { Channel, Ticks }
import ./cue { Wait }
import ./deck { Deck, OutsideSong, count_overflowed }
import ./fade { Fade, FadeMs }
import ./flow { Flow }
import ./mutes { Mutes }
import ./score { Place }
import ./song { Song }
import ./timing { SampleRate, Time }
import ./track
import ./transition { Spent, Transition }

pub type Player {
  pub readonly song: Frozen<Song>,

  // Where the next frame comes from. Rows keep counting up as the song goes round its loop.
  pub readonly row: Int,
  pub readonly tick: Ticks,

  deck: Deck,
  mutes: Mutes,

  waiting: Transition? = none,  // A cue that hasn't been taken. Its other song is the target.
  fading: Transition? = none,   // A fade that's running. Its other song is the old one.
  spent: Spent = Spent.new(),
}
  // The fields that a game reads are the deck's. `seek_by`, `play` and `take_cue` each copy them
  // after moving the deck, since a player can't be passed to a helper until this holds again.
  claim identical(@song, @deck.song) and @row == @deck.row and @tick == @deck.tick

  // A change of mute takes 2 ms, rounded down.
  claim @mutes.ramp_frames == 2 * @song.sample_rate / 1000

  // No fade is cut short: it's over by the song's end, and by the cue that waits.
  claim if @fading is some(fading) { @deck.lasts_for(fading.fade.frames_left) }
  claim if @waiting is some(waiting) {
    waiting.other_deck.lasts_for(waiting.fade.frames_left)
      and if @fading is some(fading) {
        @deck.position() + fading.fade.frames_left <= waiting.time.frames
      }
  }

  // A fade runs, and so holds a cue back, for just as long as its old song can be heard.
  claim if @fading is some(fading) {
    fading.fade.frames_left > 0
      and fading.fade.runs_down(fading.other_deck.song, fading.other_deck.position())
  }
  claim if @waiting is some(waiting) { waiting.fade.runs_down(@song, waiting.time.frames) }

  // A cue that waits is never left behind, and the song doesn't end before it.
  claim if @waiting is some(waiting) {
    identical(waiting.other_song, waiting.other_deck.song)
      and waiting.other_song.sample_rate == @song.sample_rate
      and @deck.position() <= waiting.time.frames
      and if @song.loop_start is none { waiting.time.frames <= @song.length.frames }
  }

  // Each transition will have somewhere to go when it's over.
  claim Int(@waiting is not none) + Int(@fading is not none) <= @spent.room()

  claim every pub method {
    if (old self).is_at_rest_if_ended() { @is_at_rest_if_ended() }
  }

// Whether a player that has ended has no change of mute under way, and will make any at once.
pub spec fn Player.is_at_rest_if_ended(self) -> Bool {
  if @has_ended() {
    not @mutes.has_played_since_cut
      and every channel: u8 { @mutes.share(channel).frames_to_goal() == 0 }
  }
}

pub data OtherSampleRate { player: SampleRate, target: SampleRate }

OtherSampleRate is Shown {
  fn text(self) -> Text {
    "the target's sample rate is {@target}, and the player's is {@player}"
  }
}

// How many frames playing from the start returns before it gets to where the player is.
pub spec fn Player.position(self) -> Int { @deck.position() }

// The song is shared, so any number of players can play it.
pub fn Player.new(take song: Frozen<Song>) -> Player {
  claim never panics
  claim terminates
  claim identical(result.song, old song) and result.row == 0 and result.position() == 0
  claim not result.mutes.has_played_since_cut and every channel: u8 {
    not result.is_muted(channel) and result.mutes.share(channel).frames_to_goal() == 0
  }

  mutes = Mutes.new(timing.ramp_frames(song.sample_rate))
  Player { song, row: 0, tick: 0, deck: Deck.new(song), mutes }
}

// A song with no loop ends just after the last tick of its last row.
pub fn Player.has_ended(self) -> Bool {
  claim result == (@song.loop_start is none and @position() == @song.length.frames)

  @deck.has_ended()
}

// The order and the row of its pattern that are being played.
pub fn Player.place(self) -> Place {
  claim flow.of_row(@song.checkpoints.sheet, @row) is some(played) and result == played.place

  @deck.place()
}

// The number of frames that come before the next one, counting from the start of the song.
pub fn Player.frame(self) -> Int {
  claim never panics except [count_overflowed]
  claim terminates
  claim result == @position()

  @deck.frame()
}

// Each channel's pitch, volume and effect memory, on the tick that's being played.
pub fn Player.channels(self) -> List<Channel> {
  claim never panics
  claim terminates
  spec sheet = @song.checkpoints.sheet
  claim result.size == sheet.channel_count
  claim every i, each in result {
    each == track.of_row(sheet, u8(i), @row).channel(sheet.instruments).after(@tick)
  }

  @deck.channels()
}

// Goes to the start of a row, with every channel as it would be if the song had played to there.
// Notes that are still sounding begin their waves afresh. It cancels any cue, cuts any fade, and
// finishes any change of mute.
pub fn Player.seek(edit self, row: Int) fails OutsideSong {
  // It steps through only a few rows, whatever the song's length and whichever the lap.
  claim Flow.next.calls.size < 32

  claim never panics
  claim terminates
  claim succeeds == @song.has_row(row) and identical(@song, old @song)
  claim if succeeds {
    @row == row and @tick == 0 and @position() == @song.frames_to(row) and @has_only_its_song()
  } else {
    identical(self, old self)
  }

  claim if succeeds { @mutes.is_cut_from(old @mutes) }

  @seek_by(deck => deck.seek(row))
}

// Like `seek`, but goes to any frame, even partway through a tick, or to the end of a song that
// has no loop.
pub fn Player.seek_frame(edit self, frame: Int) fails OutsideSong {
  claim Flow.next.calls.size < 64
  claim never panics
  claim terminates
  claim succeeds == (@song.has_frame(frame) or @song.ends_at(frame))
  claim identical(@song, old @song)
  claim if succeeds {
    @position() == frame and @has_only_its_song()
  } else {
    identical(self, old self)
  }

  claim if succeeds { @mutes.is_cut_from(old @mutes) }

  @seek_by(deck => deck.seek_frame(frame))
}

// Moves the deck, and then cuts off all that belonged to where it was.
inline fn Player.seek_by(edit self, move: fn(edit Deck) fails OutsideSong) fails OutsideSong {
  move(edit @deck)
  (@row, @tick) = (@deck.row, @deck.tick)
  (@waiting, @fading, @spent) = (none, none, Spent.new())
  @mutes.cut()
}

pub spec fn Player.has_only_its_song(self) -> Bool {
  @cue_time() is none and @fade_frames_left() == 0
}

// Has the player change to a row of the target when the wait is over, while its old song fades out.
// It returns the point in the old song at which that happens, and replaces any cue that waits.
pub fn Player.cue(
  edit self,
  take target: Frozen<Song>,
  row: Int,
  wait: Wait,
  fade_ms: FadeMs,
) -> Time fails OutsideSong | OtherSampleRate {
  spec before = old self
  spec wanted = old target

  // It steps through only so many rows, whatever the songs' lengths and whichever the laps.
  claim Flow.next.calls.size < 420

  claim never panics except [count_overflowed]
  claim terminates
  claim succeeds == (wanted.has_row(row) and wanted.sample_rate == before.song.sample_rate)
  claim (fails OutsideSong(_)) == not wanted.has_row(row)
  claim if fails { identical(self, before) }
  claim identical(@mutes, before.mutes)

  claim if succeeds {
    wait.is_over_at(before.song, before.position() + before.fade_frames_left(), result)
  }

  // It's taken at once if that's where the player is, and otherwise the music is left as it was.
  claim if succeeds and result.frames == before.position() {
    identical(@song, wanted)
      and @row == row
      and @tick == 0
      and @position() == wanted.frames_to(row)
      and @cue_time() is none
  }

  claim if succeeds and result.frames != before.position() {
    @cue_time() == some(result)
      and @is_bound_for(wanted, wanted.frames_to(row))
      and @plays_on_from(before, 0)
  }

  // The fade takes the time that was asked for, or else all that the target has.
  spec asked = fade_ms * wanted.sample_rate / 1000
  spec fade_frames = if wanted.loop_start is none {
    min(asked, wanted.length.frames - wanted.frames_to(row))
  } else {
    asked
  }

  claim if succeeds {
    if (if @waiting is none { @fading } else { @waiting }) is some(made) {
      made.fade.frames == fade_frames and made.fade.level == fade_frames
    } else {
      before.has_ended()  // There's nothing to fade.
    }
  }

  if not target.has_row(row) { fail OutsideSong {} }
  if target.sample_rate != @song.sample_rate {
    fail OtherSampleRate { player: @song.sample_rate, target: target.sample_rate }
  }

  // The target is made ready now, since `render` can't allocate.
  var ready = Deck.new(target)
  ready.seek(row)

  now = @frame()
  earliest = now.checked_add(@fade_frames_left()) else count_overflowed()
  time = cue.time_for(wait, @song, earliest)
  proof if @song.loop_start is none { deck.is_within_reach(@deck) }
  old_frames = @song.frames_to_end(time.frames)
  fade_out = Fade.new(fade_ms, @song.sample_rate, ready.frames_to_end(), old_frames)
  @cancel_cue()
  @waiting = Transition { time, fade: fade_out, other_song: target, other_deck: ready }
  if time.frames == now { @take_cue() }
  time
}

// The answer of the cue that waits, or none if none does.
pub fn Player.cue_time(self) -> Time? { @waiting?.time }

// Leaves any running fade alone, and lets go of the songs that the player has finished with.
pub fn Player.cancel_cue(edit self) {
  claim never panics
  claim terminates
  claim @cue_time() is none and @plays_on_from(old self, 0)
  claim identical(@mutes, old @mutes)

  (@waiting, @spent) = (none, Spent.new())
}

fn Player.fade_frames_left(self) -> Size {
  if @fading is some(fading) { fading.fade.frames_left } else { 0 }
}

// Whether a cue waits that leads to this frame of the target.
pub spec fn Player.is_bound_for(self, target: Song, frame: Int) -> Bool {
  @waiting is some(waiting)
    and identical(waiting.other_song.value, target)
    and waiting.other_deck.position() == frame
}

// Whether it's in the same song as an earlier player, and this much further through it and any
// fade.
pub spec fn Player.plays_on_from(self, earlier: Player, frames: Int) -> Bool {
  identical(@song, earlier.song)
    and @position() == earlier.position() + frames
    and @fade_frames_left() == max(earlier.fade_frames_left() - frames, 0)
}

// Mutes or unmutes a channel, over the first 2 ms that are rendered next, or at once if nothing has
// been since the player was made, last sought or ended. The song needn't have the channel.
pub fn Player.set_muted(edit self, channel: u8, is_muted: Bool) {
  spec before = old @mutes

  claim never panics
  claim terminates
  claim never allocates
  claim never frees
  claim @is_muted(channel) == is_muted

  // The share goes on from where it is, unless nothing has been heard yet.
  claim if before.has_played_since_cut {
    @mutes.share(channel).parts == before.share(channel).parts
  } else {
    @mutes.share(channel).frames_to_goal() == 0
  }

  // Nothing else changes.
  claim every other: u8 {
    other == channel or @mutes.share(other) == before.share(other)
  }

  claim @mutes.has_played_since_cut == before.has_played_since_cut
  claim identical(self, Player { ..old self, mutes: @mutes })

  @mutes.set(channel, is_muted)
}

pub fn Player.is_muted(self, channel: u8) -> Bool { @mutes.share(channel).is_muted }

// Writes samples for the left and the right in turn, and returns how many frames it wrote. That
// fills the buffer unless the song ends, and then the rest of the buffer is silence.
pub fn Player.render(edit self, edit samples: [i16]) -> Size {
  require samples.size % 2 == 0
  claim never panics except [count_overflowed]
  claim terminates
  claim never allocates
  claim never frees

  // The player moves on by just the frames that it returns, and any past a cue's are the target's.
  spec reached = (old self).position() + result
  claim if old @waiting is some(waiting) and reached >= waiting.time.frames {
    past_cue = reached - waiting.time.frames
    identical(@song, waiting.other_song)
      and @position() == waiting.other_deck.position() + past_cue
      and @cue_time() is none
      and @fade_frames_left() == max(waiting.fade.frames_left - past_cue, 0)
  } else {
    @plays_on_from(old self, result) and identical(@waiting, old @waiting)
  }

  claim 2 * result == samples.size or (2 * result < samples.size and @has_ended())
  claim every i in 2 * result..samples.size { samples[i] == 0 }
  claim if @has_ended() {
    @mutes.is_cut_from(old @mutes)
  } else {
    @mutes.follows(old @mutes, result)
  }

  var written = 0
  if @cue_time() is some(time) {
    frames_to_cue = time.frames - @frame()
    if frames_to_cue <= samples.size / 2 {
      written = @play(edit samples[..2 * frames_to_cue])
      @take_cue()
    }
  }

  written += @play(edit samples[2 * written..])
  if @has_ended() { @mutes.cut() }
  written
}

// Like `render`, for a buffer that doesn't go past a cue.
fn Player.play(edit self, edit samples: [i16]) -> Size {
  require samples.size % 2 == 0
  proved require if @cue_time() is some(time) { @position() + samples.size / 2 <= time.frames }
  claim @plays_on_from(old self, result) and identical(@waiting, old @waiting)
  claim 2 * result == samples.size or (2 * result < samples.size and @has_ended())
  claim every i in 2 * result..samples.size { samples[i] == 0 }
  claim @mutes.follows(old @mutes, result)

  written = @deck.render(edit samples, @mutes, 0)
  (@row, @tick) = (@deck.row, @deck.tick)
  if edit @fading is some(fading) {
    fading.fade.add_to(edit samples[..2 * written], edit fading.other_deck, @mutes)
    @spent.keep_if_finished(edit @fading)
  }

  @mutes.pass(written)
  written
}

// It only swaps things, so that nothing is freed.
fn Player.take_cue(edit self) {
  proved require @cue_time() is some(time) and time.frames == @position()
  proved require @fading is none

  swap(edit @waiting, edit @fading)
  if edit @fading is some(fading) {
    swap(edit @song, edit fading.other_song)
    swap(edit @deck, edit fading.other_deck)
  }

  (@row, @tick) = (@deck.row, @deck.tick)
  @spent.keep_if_finished(edit @fading)  // The old song may have ended already.
}

// A player is never at a frame that can't be sought, until it has played past the last such row.
pub proof fn is_within_reach(player: Player) {
  require player.row <= flow.last_countable_row

  claim player.song.has_frame(player.position()) or player.song.ends_at(player.position())

  deck.is_within_reach(player.deck)
}

pub proof fn stops_at_the_end(player: Player) {
  claim if player.song.loop_start is none { player.position() <= player.song.length.frames }

  if player.song.loop_start is none { deck.is_within_reach(player.deck) }
}

// Each frame of a song is in only one row and tick.
pub proof fn meet_on_a_frame(a: Player, b: Player) {
  require identical(a.song, b.song), a.position() == b.position()

  claim a.row == b.row and a.tick == b.tick

  deck.meet_on_a_frame(a.deck, b.deck)
}
