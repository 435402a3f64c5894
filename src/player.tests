// The helpers that the player's tests share, and the tests that mix its calls or look inside it.
// The rest are in player_sound.tests, player_seeks.tests, player_cues.tests and player_mutes.tests.
import random
import ./jukebox { Jukebox, Tape }
import ./score { Score }
import ./songs { blank, loaded, random_song, solo, strike }

// Returns the samples of up to this many frames.
pub fn listen(edit player: Player, frames: Size) -> List<i16> {
  var samples = List.filled(2 * frames, i16(99))
  written = player.render(edit samples)
  expect samples[2 * written..].all(sample => sample == 0)
  samples.truncate(2 * written)
  samples
}

// The samples of a new player, which first seeks a row if it's given one.
pub fn samples_of(take song: Frozen<Song>, frames: Size, from_row: Int? = none) -> List<i16> {
  var player = Player.new(song)
  if from_row is some(row) { player.seek(row) }
  listen(edit player, frames)
}

pub fn played_for(take song: Frozen<Song>, frames: Size) -> Player {
  var player = Player.new(song)
  expect listen(edit player, frames).size == 2 * frames
  player
}

pub fn frames_into_tick(player: Player) -> Int { player.deck.frames_into_tick }

pub fn frames_in_row(player: Player) -> Int {
  timing.row_frames(player.deck.state.flow, player.song.sample_rate)
}

// Side 0 is the left, and 1 is the right.
pub fn side_of(samples: [i16], side: Int) -> List<i16> {
  List.filled_by(samples.size / 2, frame => samples[2 * frame + side])
}

pub fn is_silent(samples: [i16]) -> Bool { samples.all(sample => sample == 0) }

// Hum loops and Jingle ends. Each is a low square, whose rows have 5,760 frames.
pub fn hum() -> Frozen<Song> { loaded(solo([[strike(0)] + blank(3)], 0), 48_000) }
pub fn jingle() -> Frozen<Song> { loaded(solo([[strike(0)] + blank(2)]), 48_000) }

pub fn one_blank_row(restart: u8? = none) -> Frozen<Song> {
  loaded(solo([blank(1)], restart), 48_000)
}

// It's often on the second lap, or near the end of a song that has no loop.
fn any_row(song: Song, edit rng: random.Rng) -> Int {
  rows = song.length.rows
  if song.loop_start is none { max(rows - 1 - rng.below(12), 0) } else { rng.below(2 * rows) }
}

// Takes a player and the plain version through the same random steps.
fn compare_with_jukebox(seed: u32, has_mutes: Bool) {
  var rng = random.new(seed)
  scores = [random_song(seed), Score { ..random_song(seed +% 1, 18), gain: 90 }]
  var player = Player.new(loaded(scores[0], jukebox.rate))
  var expected = Jukebox { tape: Tape.new(scores[0], 0, 0) }
  var frames_left = jukebox.max_frames
  for _ in 0..30 {
    while has_mutes and rng.below(3) > 0 {
      channel = rng.below(if rng.below(2) == 0 { 3 } else { jukebox.max_channels })
      expected.muted[channel] = rng.below(2) == 0
      player.set_muted(u8(channel), expected.muted[channel])
    }

    match rng.below(12) {
      0 => {
        row = any_row(player.song, edit rng)
        player.seek(row)
        expected.seek(row)
      }
      1 => {
        player.cancel_cue()
        expected.cued = none
      }
      2..=4 => {
        written = scores[rng.below(2)]
        order = rng.below(written.orders.size)
        target = loaded(written, jukebox.rate, order)
        (row, fade_ms) = (any_row(target, edit rng), 2 + rng.below(1 << rng.below(9)))
        wait: Wait = if rng.below(6) == 0 { :end } else { :grid(1 + rng.below(3)) }
        time = player.cue(target, row, wait, fade_ms)
        expect (time.rows, time.frames)
          == expected.cue(Tape.new(written, order, row), wait, fade_ms)
      }
      else => {
        // Some buffers end just before a cue, on it or just after it.
        var frames = rng.below(1 << rng.below(11))
        if player.cue_time() is some(time) and rng.below(2) == 0 {
          frames = min(time.frames - player.frame() - 1 + rng.below(3), 1000)
        }

        frames = min(frames, frames_left)
        frames_left -= frames
        expect listen(edit player, frames) == expected.listen(frames)
      }
    }

    expect player.frame() == expected.tape.frame and player.has_ended() == expected.tape.has_ended()
    expect player.cue_time().map(time => (time.rows, time.frames)) == expected.cued?.time

    var sought = Player.new(player.song)
    sought.seek_frame(expected.tape.frame)
    expect (player.row, player.tick, player.place()) == (sought.row, sought.tick, sought.place())
    expect player.channels() == sought.channels()
    for channel, is_muted in expected.muted { expect player.is_muted(u8(channel)) == is_muted }
  }
}

test "any mix of cues, cancels, seeks and buffers sounds as the plain version does" (seed: u32) {
  set_time_limit(120s)
  compare_with_jukebox(seed, has_mutes: false)
}

test "any mix of mutes, cues, seeks and buffers sounds as the plain version does" (seed: u32) {
  set_time_limit(120s)
  compare_with_jukebox(seed, has_mutes: true)
}

test "one buffer can finish two fades, whose songs are kept until a call that may free them" {
  var player = played_for(hum(), 960)
  _ = player.cue(hum(), 0, :grid(1), 100)
  _ = listen(edit player, 4800)
  _ = player.cue(jingle(), 0, :grid(1), 100)
  expect player.waiting is not none and player.fading is not none and player.spent == Spent.new()

  _ = listen(edit player, 5760 + 4800)
  expect player.song == jingle() and player.waiting is none and player.fading is none
  expect player.spent != Spent.new()

  match each("cue", "cancel", "seek") {
    "cue" => { _ = player.cue(hum(), 0, :end, 100) }
    "cancel" => player.cancel_cue()
    else => player.seek(0)
  }

  expect player.spent == Spent.new()
}
