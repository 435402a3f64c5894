// What a game plays its songs with. The playing itself is done by a deck.

import ./channel { Channel, Ticks }
import ./deck { Deck, OutsideSong, count_overflowed }
import ./flow { Flow }
import ./score { Place }
import ./song { Song }
import ./track

pub type Player {
  pub readonly song: Frozen<Song>,

  // Where the next frame comes from. Rows keep counting up as the song goes round its loop.
  pub readonly row: Int,
  pub readonly tick: Ticks,

  deck: Deck,
}
  // The fields that a game reads are the deck's.
  claim identical(@song, @deck.song) and @row == @deck.row and @tick == @deck.tick

// How many frames playing from the start returns before it gets to where the player is.
pub spec fn Player.position(self) -> Int { @deck.position() }

// The song is shared, so any number of players can play it.
pub fn Player.new(take song: Frozen<Song>) -> Player {
  claim never panics
  claim terminates
  claim identical(result.song, old song) and result.row == 0 and result.position() == 0

  Player { song, row: 0, tick: 0, deck: Deck.new(song) }
}

// A song with no loop ends just after the last tick of its last row.
pub fn Player.has_ended(self) -> Bool {
  claim result == (@song.loop_start is none and @position() == @song.length.frames)

  @deck.has_ended()
}

// The order and the row of its pattern that are being played.
pub fn Player.place(self) -> Place {
  claim flow.of_row(@song.checkpoints.sheet, @row) is some(played) and result == played.place

  @deck.place()
}

// The number of frames that come before the next one, counting from the start of the song.
pub fn Player.frame(self) -> Int {
  claim never panics except [count_overflowed]
  claim terminates
  claim result == @position()

  @deck.frame()
}

// Each channel's pitch, volume and effect memory, on the tick that's being played.
pub fn Player.channels(self) -> List<Channel> {
  claim never panics
  claim terminates
  spec sheet = @song.checkpoints.sheet
  claim result.size == sheet.channel_count
  claim every i, each in result {
    each == track.of_row(sheet, u8(i), @row).channel(sheet.instruments).after(@tick)
  }

  @deck.channels()
}

// Goes to the start of a row, with every channel as it would be if the song had played to there.
// Notes that are still sounding begin their waves afresh.
pub fn Player.seek(edit self, row: Int) fails OutsideSong {
  // It steps through only a few rows, whatever the song's length and whichever the lap.
  claim Flow.next.calls.size < 32

  claim never panics
  claim terminates
  claim succeeds == @song.has_row(row) and identical(@song, old @song)
  claim if succeeds {
    @row == row and @tick == 0 and @position() == @song.frames_to(row)
  } else {
    identical(self, old self)
  }

  @deck.seek(row)
  (@row, @tick) = (@deck.row, @deck.tick)
}

// Like `seek`, but goes to any frame, even partway through a tick, or to the end of a song that
// has no loop.
pub fn Player.seek_frame(edit self, frame: Int) fails OutsideSong {
  claim Flow.next.calls.size < 64
  claim never panics
  claim terminates
  claim succeeds == (@song.has_frame(frame) or @song.ends_at(frame))
  claim identical(@song, old @song)
  claim if succeeds { @position() == frame } else { identical(self, old self) }

  @deck.seek_frame(frame)
  (@row, @tick) = (@deck.row, @deck.tick)
}

// Writes samples for the left and the right in turn, and returns how many frames it wrote. That
// fills the buffer unless the song ends, and then the rest of the buffer is silence.
pub fn Player.render(edit self, edit samples: [i16]) -> Size {
  require samples.size % 2 == 0
  claim never panics except [count_overflowed]
  claim terminates
  claim never allocates
  claim never frees

  // The player moves on by just the frames that it returns.
  claim identical(@song, old @song) and @position() == (old self).position() + result
  claim 2 * result == samples.size or (2 * result < samples.size and @has_ended())
  claim every i in 2 * result..samples.size { samples[i] == 0 }

  written = @deck.render(edit samples)
  (@row, @tick) = (@deck.row, @deck.tick)
  written
}

// A player is never at a frame that can't be sought, until it has played past the last such row.
pub proof fn is_within_reach(player: Player) {
  require player.row <= flow.last_countable_row

  claim player.song.has_frame(player.position()) or player.song.ends_at(player.position())

  deck.is_within_reach(player.deck)
}

// Each frame of a song is in only one row and tick.
pub proof fn meet_on_a_frame(a: Player, b: Player) {
  require identical(a.song, b.song), a.position() == b.position()

  claim a.row == b.row and a.tick == b.tick

  deck.meet_on_a_frame(a.deck, b.deck)
}
