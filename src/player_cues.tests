// How a player changes from one song to another.
import ./cue { Wait }
import ./deck { OutsideSong }
import ./fade { FadeMs }
import ./plain
import ./player { OtherSampleRate, Player, hum, is_silent, jingle, listen, one_blank_row }
import ./player { played_for, samples_of, side_of }
import ./score { Instrument, Place, Row }
import ./song { Song }
import ./songs { blank, jump_to, level_music, loaded, solo, song_of, strike }
import ./timing { Time }

// The sections of a level's music, at 48,000 frames a second, as Hum and Jingle are.
fn calm() -> Frozen<Song> { loaded(level_music(), 48_000) }
fn battle() -> Frozen<Song> { loaded(level_music(), 48_000, first_order: 2) }
fn fanfare() -> Frozen<Song> { loaded(level_music(), 48_000, first_order: 3) }

// Calm, with a cue to Battle that's 14,560 frames away.
fn about_to_fight(fade_ms: FadeMs = 100) -> Player {
  var player = played_for(calm(), 20_000)
  expect player.cue(battle(), 0, :grid(4), fade_ms) == Time { rows: 6, frames: 34_560 }
  player
}

// Battle at frame 5,440, with Calm's fade running until 48,000, and a cue to Fanfare after that.
fn about_to_win() -> Player {
  var player = about_to_fight(1000)
  _ = listen(edit player, 20_000)
  expect player.cue(fanfare(), 0, :grid(1), 1000) == Time { rows: 10, frames: 48_000 }
  player
}

// Returns the answer to a cue for the end that's given at this frame.
fn end_cue_time(take song: Frozen<Song>, frame: Int) -> Time {
  var player = Player.new(song)
  player.seek_frame(frame)
  player.cue(calm(), 0, :end, 100)
}

// Returns the left samples from Hum's start, when it's cued away at its frame 960.
fn hum_into(take target: Frozen<Song>, row: Int, fade_ms: FadeMs) -> List<i16> {
  var player = Player.new(hum()), heard = listen(edit player, 960)
  expect player.cue(target, row, :grid(1), fade_ms) == Time { rows: 1, frames: 5760 }
  heard.append(listen(edit player, 110_000))
  expect player.has_ended() == (player.song.loop_start is none)
  side_of(heard, 0)
}

// When a cue is taken.

test "a cue is taken on its frame, and the old song fades out under the target" {
  var player = about_to_fight()
  expect player.cue_time() == Time { rows: 6, frames: 34_560 }
  heard = listen(edit player, 20_000)
  uncued = samples_of(calm(), 40_000, from_row: 0)[2 * 20_000..]
  target = samples_of(battle(), 5440, from_row: 0)
  expect heard.size == 2 * 20_000 and heard[..2 * 14_560] == uncued[..2 * 14_560]
  expect heard[2 * 14_560..] == plain.faded(target, uncued[2 * 14_560..], 4800)
  expect heard[2 * 19_360..] == target[2 * 4800..]
  expect player.song == battle() and player.cue_time() is none
  expect (player.frame(), player.row, player.tick) == (5440, 1, 0)

  size = each(1, 333)
  var again = about_to_fight(), pieces = List<i16>()
  for done in 0..20_000 by size { pieces.append(listen(edit again, min(size, 20_000 - done))) }
  expect pieces == heard
}

test "a cue for the very frame that the player is at is taken at once" {
  var player = played_for(calm(), 34_560)
  expect player.cue(battle(), 0, :grid(4), 100) == Time { rows: 6, frames: 34_560 }
  expect player.song == battle() and player.frame() == 0 and player.cue_time() is none

  var late = played_for(calm(), 34_561)
  expect late.cue(battle(), 0, :grid(4), 100) == Time { rows: 10, frames: 57_600 }
  expect late.song == calm() and late.frame() == 34_561
}

test "a cue can go to any lap of its target" {
  var player = played_for(calm(), 20_000)
  _ = player.cue(battle(), 6_000_003, :grid(4), 100)
  _ = listen(edit player, 14_560)
  expect (player.row, player.frame()) == (6_000_003, 28_800_014_400)
  expect player.place() == Place { order: 2, row: 1 }
  channel = player.channels()[0]
  expect channel.pitch == 4800 and channel.volume == 255 and channel.memory.slide == 8
}

test "a grid counts each play of a repeat, and no row that's skipped" {
  rows: List<Row> = [
    Row { repeats_begun: 1 },
    Row { repeats_ended: [2] },
    Row { exit: :next_order },
    Row {},
  ]

  skipping = loaded(solo([rows, blank(8)], 1), 48_000)
  (frame, row, frames) = each((1, 2, 11_520), (11_521, 5, 28_800))
  var player = played_for(skipping, frame)
  expect player.cue(hum(), 0, :grid(4), 100) == Time { rows: row, frames }

  expect skipping.first_row_at(Place { order: 0, row: 2 }) == 4
  expect skipping.first_row_at(Place { order: 0, row: 3 }) is none
  expect skipping.first_row_at(Place { order: 1, row: 0 }) == 5
}

test "a cue on a grid that the loop never lands on is taken after 256 rows" {
  var player = Player.new(loaded(song_of([[Row {}, Row {}, jump_to(0, 1)]]), 48_000))
  _ = listen(edit player, 1)
  expect player.cue(calm(), 0, :grid(2), 100) == Time { rows: 2, frames: 11_520 }
  expect player.cue(calm(), 0, :grid(4), 100) == Time { rows: 256, frames: 1_474_560 }
  expect listen(edit player, 1_474_559).all(sample => sample == 0)
  expect player.song == calm() and player.frame() == 0
}

test "a cue can wait for the end" {
  (frame, rows, frames) =
    each((0, 10, 57_600), (11_520, 10, 57_600), (57_600, 10, 57_600), (57_601, 18, 103_680))
  var player = played_for(calm(), frame)
  expect player.cue(battle(), 0, :end, 100) == Time { rows, frames }
}

test "a cue for the end passes a row that has the first row's place but another count" {
  rows: List<Row> = [Row { ..jump_to(1, 0), repeats_begun: 1 }, Row { repeats_ended: [2] }]
  detour = loaded(solo([rows, [jump_to(0, 1)]]), 48_000)
  expect detour.length.rows == 4 and detour.loop_start?.rows == 1
  expect end_cue_time(detour, 0) == Time { rows: 4, frames: 23_040 }
  expect end_cue_time(detour, 23_041) == Time { rows: 7, frames: 40_320 }
}

test "a change of tempo that's never set back moves the loop point, but not a cue for the end" {
  last = blank(60) + [Row { tempo: 120 }] + blank(3)
  slowing = loaded(solo([blank(64), blank(64), blank(64), last], 0), 48_000)
  expect slowing.length == Time { rows: 508, frames: 2_987_520 } and slowing.loop_start?.rows == 252
  expect end_cue_time(slowing, 250 * 5760) == Time { rows: 256, frames: 1_475_520 }
  expect end_cue_time(slowing, each(1_475_521, 2_987_520)) == Time { rows: 512, frames: 3_011_520 }

  far = slowing.frame_of(256_000_001) else panic("it loops")
  expect end_cue_time(slowing, far) == Time { rows: 256_000_256, frames: 1_536_001_475_520 }
}

test "a change of speed doesn't move a cue for the end, after an intro or in a section" {
  rows: List<Row> = [Row { repeats_begun: 1 }, Row { repeats_ended: [2] }, Row {}, Row { speed: 3 }]
  written = solo([blank(2), rows], 1)
  quickening = loaded(written, 48_000)
  expect quickening.length.rows == 13 and quickening.loop_start?.rows == 7
  expect end_cue_time(quickening, 0) == Time { rows: 8, frames: 43_200 }
  expect end_cue_time(quickening, 43_201) == Time { rows: 14, frames: 60_480 }
  expect end_cue_time(loaded(written, 48_000, first_order: 1), 0)
    == Time { rows: 6, frames: 31_680 }
}

test "if the song ends first, a cue is taken at its end, or at once if it has ended" {
  wait: Wait = each(:grid(4), :end)
  var player = played_for(fanfare(), 1)
  expect player.cue(calm(), 6, wait, 100) == Time { rows: 3, frames: 17_280 }
  heard = listen(edit player, 20_000)
  expect heard.size == 2 * 20_000 and player.frame() == 37_281
  expect heard[2 * 17_279..] == samples_of(calm(), 2721, from_row: 6)

  var ended = played_for(fanfare(), 17_280)
  expect ended.cue(calm(), 6, wait, 100) == Time { rows: 3, frames: 17_280 }
  expect ended.song == calm() and ended.frame() == 34_560 and not ended.has_ended()

  // There's nothing left to hear of the old song, so its fade doesn't hold the next cue back.
  expect ended.cue(battle(), 0, :grid(1), 100) == Time { rows: 6, frames: 34_560 }
}

test "a player that has played past the last row that can be sought can still be cued" {
  var player = Player.new(loaded(song_of([blank(8)], 0), 48_000))
  player.seek(1 << 40)
  _ = listen(edit player, 6000)
  expect player.cue(battle(), 0, :grid(4), 100).rows == (1 << 40) + 4
  _ = listen(edit player, 4 * 5760 - 6000)
  expect player.song == battle() and player.frame() == 0
}

// Fades.

test "a cue waits for a running fade, and its own is over by its target's end" {
  var player = about_to_win()
  expect listen(edit player, 100_000).size == 2 * 59_840 and player.has_ended()
  expect player.cue(calm(), 0, :grid(1), 100) == Time { rows: 3, frames: 17_280 }
  expect listen(edit player, 6000) == samples_of(calm(), 6000, from_row: 0)
}

test "a fade is shortened to fit a target that ends, so the old song isn't cut off" {
  left = hum_into(one_blank_row(), 0, 2000)
  expect left.size == 11_520 and [left[5760], left[8640], left[11_519]] == [-8223, 4111, -1]
  expect left == hum_into(one_blank_row(), 0, 120)
  expect hum_into(jingle(), 1, 1000) == hum_into(jingle(), 1, 240)
}

test "a fade isn't shortened for a target that loops" {
  left = hum_into(one_blank_row(restart: 0), 0, 2000)
  expect left[53_760] == 4111
  expect left[5760 + 95_980] != 0 and is_silent(left[5760 + 96_000..])
}

test "a shortened fade holds a cue back until its target ends, and none of it is heard after" {
  var player = played_for(hum(), 960)
  _ = player.cue(jingle(), 0, :grid(1), 1000)
  _ = listen(edit player, 5760)
  expect player.song == jingle() and player.frame() == 960
  expect player.cue(hum(), 0, :grid(1), 100) == Time { rows: 3, frames: 17_280 }
  heard = listen(edit player, 20_000)
  expect heard.size == 2 * 20_000 and heard.last_items(2 * 3680) == samples_of(hum(), 3680)
}

test "a fade with nothing to fade doesn't hold the next cue back" {
  frame = each(5760, 960)
  var player = played_for(one_blank_row(), frame)
  _ = player.cue(hum(), 0, :grid(1), 10_000)
  _ = listen(edit player, 5760 - frame + 960)
  expect player.song == hum() and player.frame() == 960
  expect player.cue(hum(), 0, :grid(1), 100) == Time { rows: 1, frames: 5760 }
}

test "a fade holds a cue back until its old song ends, which doesn't change its slope" {
  var player = played_for(jingle(), 960)
  expect player.cue(hum(), 0, :grid(1), 1000) == Time { rows: 1, frames: 5760 }
  _ = listen(edit player, 4800)
  var heard = listen(edit player, 960)
  expect player.cue(hum(), 0, :grid(1), 100) == Time { rows: 2, frames: 11_520 }
  heard.append(listen(edit player, 11_520 - 960))
  expect heard == plain.faded(
    samples_of(hum(), 11_520, from_row: 0),
    samples_of(jingle(), 17_280, from_row: 0)[2 * 5760..],
    48_000,
  )
}

test "an old song that's muted hasn't ended, so its fade holds the next cue back" {
  var player = Player.new(hum())
  player.set_muted(0, true)
  _ = listen(edit player, 960)
  expect player.cue(hum(), 0, :grid(1), 1000) == Time { rows: 1, frames: 5760 }
  _ = listen(edit player, 5760)
  expect player.frame() == 960
  expect player.cue(hum(), 0, :grid(1), 100) == Time { rows: 9, frames: 51_840 }
  expect player.cue(hum(), 0, :end, 100) == Time { rows: 12, frames: 69_120 }
}

test "a cue within one song can double or cancel a held note, for as long as its fade lasts" {
  (note, expected) = each((u8(53), 16_200), (u8(55), 1000))
  held = loaded(solo([[strike(note)] + blank(15)], 0, Instrument { wave: :sine }), 48_000)
  var long = played_for(held, 960), short = copy long
  _ = long.cue(held, 1, :grid(1), 1000)
  _ = short.cue(held, 1, :grid(1), 10)
  expect listen(edit long, 4800).max() == 8223 and listen(edit short, 4800).max() == 8223

  peak = listen(edit long, 960)[2 * 96..].max() else panic("it has samples")
  expect (peak - expected).abs() < 100
  expect listen(edit short, 5000)[2 * 480..] == samples_of(held, 5000, from_row: 1)[2 * 480..]
}

test "the longest fade can be played from the slowest song's last countable row" {
  slowest = song_of([[Row { ..strike(40), speed: 255, tempo: 32 }]], 0)
  var player = Player.new(loaded(slowest, 384_000))
  far = player.song
  player.seek(1 << 40)
  _ = player.cue(far, 1 << 40, :end, 10_000)
  alone = samples_of(far, 3_840_010, from_row: 1 << 40)
  expect player.cue(far, 0, :grid(256), 2)
    == Time { rows: (1 << 40) + 1, frames: 7_650_000 * ((1 << 40) + 1) }
  expect listen(edit player, 3_840_010) == plain.faded(alone, alone, 3_840_000)
}

// Replacing, canceling and failing.

test "a new cue replaces the one that waits, and its target can be the same song" {
  var player = about_to_fight()
  expect player.cue(player.song, 1, :end, 100) == Time { rows: 10, frames: 57_600 }
  _ = listen(edit player, 37_600)
  expect player.song == calm() and (player.row, player.frame()) == (1, 5760)
}

test "canceling a cue leaves a running fade alone" {
  var player = about_to_win(), uncued = about_to_fight(1000)
  player.cancel_cue()
  expect listen(edit player, 60_000) == listen(edit uncued, 80_000)[2 * 20_000..]
}

test "a seek cancels the cue and cuts the fade" {
  var player = about_to_win()
  if each(true, false) { player.seek(2) } else { player.seek_frame(9600) }
  expect player.cue_time() is none
  expect listen(edit player, 100_000) == samples_of(battle(), 100_000, from_row: 2)
}

test "a failed cue or seek changes nothing, and a canceled cue leaves no trace" {
  var player = about_to_fight()
  before = player
  expect player.cue(fanfare(), 3, :grid(4), 100) fails OutsideSong {}
  expect player.cue(battle(), each(-1, (1 << 40) + 1), :grid(4), 100) fails OutsideSong {}
  slower = loaded(level_music(), 44_100, first_order: 2)
  expect player.cue(slower, 0, :grid(4), 100) fails OtherSampleRate {
    player: 48_000,
    target: 44_100,
  }

  expect player.seek(-1) fails OutsideSong {}
  expect player.seek_frame(-1) fails OutsideSong {}
  expect player == before and player.cue_time() == Time { rows: 6, frames: 34_560 }

  player.cancel_cue()
  expect player.cue_time() is none
  expect listen(edit player, 100_000) == samples_of(calm(), 120_000, from_row: 0)[2 * 20_000..]
}

test "a failed cue says why, and a row that isn't there comes before another sample rate" {
  (row, message) = each(
    (3, "the song never gets to that point"),
    (2, "the target's sample rate is 44100, and the player's is 48000"),
  )

  var player = played_for(hum(), 960)
  _ = player.cue(loaded(solo([[strike(0)] + blank(2)]), 44_100), row, :grid(1), 100) catch refusal {
    expect "{refusal}" == message
    return
  }

  panic("it was cued")
}
