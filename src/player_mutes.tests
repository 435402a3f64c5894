// How a player sounds as its channels are muted and unmuted.
import random
import ./deck { OutsideSong }
import ./plain
import ./player { Player, hum, is_silent, listen, one_blank_row, played_for, samples_of, side_of }
import ./score { Cell, Instrument, Row, Score }
import ./songs { blank, loaded, random_song, song_of }
import ./timing { SampleRate, Time }

// A sine on the left, and on the right a square that's at 8,223 from frame 96 to 2,900.
fn duet() -> Score {
  first = Row {
    cells: [Cell { channel: 0, note: 60 }, Cell { channel: 1, note: 0, instrument: 1 }],
  }

  slide = Row { cells: [Cell { channel: 1, effect: :slide_up(8) }] }
  Score {
    ..song_of([[first, Row {}, slide, Row {}]], 0),
    instruments: [Instrument { wave: :sine, pan: 0 }, Instrument { wave: :square, pan: 255 }],
    gain: 64,
  }
}

fn without_cells(take written: Score, is_dropped: fn(u8) -> Bool) -> Score {
  for edit pattern in written.patterns {
    for edit row in pattern.rows { row.cells.retain(cell => not is_dropped(cell.channel)) }
  }

  written
}

fn is_near(sample: i16, expected: Int) -> Bool { (sample - expected).abs() <= 2 }

// Plays the duet's first channel, and cues the whole duet.
fn joined_by_duet(muted: u8?) -> List<i16> {
  alone = Score { ..without_cells(duet(), channel => channel == 1), channel_count: 1 }
  var player = Player.new(loaded(alone, 48_000))
  if muted is some(channel) { player.set_muted(channel, true) }
  heard = listen(edit player, 960)
  target = loaded(duet(), 48_000)
  expect player.cue(target, 0, :grid(1), 100) == Time { rows: 1, frames: 5760 }
  heard + listen(edit player, 20_000)
}

// What's heard of a muted channel.

test "a channel that's muted from the start is never heard, except on other players" {
  var player = Player.new(loaded(duet(), 48_000)), other = Player.new(player.song)
  player.set_muted(1, true)
  (heard, whole) = (listen(edit player, 46_080), listen(edit other, 46_080))
  expect is_silent(side_of(heard, 1)) and side_of(heard, 0) == side_of(whole, 0)
  expect player.is_muted(1) and not player.is_muted(0) and not other.is_muted(1)
  expect whole == plain.samples(duet(), 48_000, 46_080)
  expect side_of(whole, 1)[96..2901].all(sample => sample == 8223)
}

test "a muted channel plays on, and stays muted through a seek" {
  var player = Player.new(loaded(duet(), 48_000))
  player.set_muted(1, true)
  _ = listen(edit player, 17_280)
  played = player.channels()[1]
  expect player.row == 3 and (played.pitch, played.volume, played.memory.slide) == (192, 255, 8)
  player.seek(7)
  sought = player.channels()[1]
  expect (sought.pitch, sought.volume, sought.memory.slide) == (192, 255, 8)
  expect player.is_muted(1) and is_silent(side_of(listen(edit player, 6000), 1))
}

test "a mute that's undone at once, or of a channel that isn't there, changes no sample" {
  var player = Player.new(loaded(duet(), 48_000)), heard = listen(edit player, 960)
  player.set_muted(1, true)
  player.set_muted(1, false)
  player.set_muted(200, true)
  expect heard + listen(edit player, 5000) == samples_of(loaded(duet(), 48_000), 5960)
  for channel in 0..256 { expect player.is_muted(u8(channel)) == (channel == 200) }
}

test "a song whose channels are all muted still ends on time" {
  var player = Player.new(loaded(Score { ..duet(), restart: none }, 48_000))
  player.set_muted(0, true)
  player.set_muted(1, true)
  heard = listen(edit player, 30_000)
  expect heard.size == 2 * 23_040 and is_silent(heard) and player.has_ended()
}

test "once the shares stop, it's as if the muted channels had no cells" (
  seed: u32,
  rate: SampleRate,
) {
  set_time_limit(120s)
  var rng = random.new(seed)
  written = Score { ..random_song(seed, 1 + rng.below(40)), gain: u8(rng.below(256)) }
  var player = Player.new(loaded(written, rate)), frame = 0
  for _ in 0..3 {
    for channel in 0..256 { player.set_muted(u8(channel), rng.below(2) == 0) }
    settled = if frame == 0 { 0 } else { rate / 500 }
    frames = settled + 1 + rng.below(1000)
    heard = listen(edit player, frames)
    left_over = without_cells(written, channel => player.is_muted(channel))
    bare = samples_of(loaded(left_over, rate), frame + frames)
    expect 2 * frame + heard.size == bare.size
    for i in 2 * settled..heard.size { expect heard[i] == bare[2 * frame + i] }
    frame += heard.size / 2
  }
}

// The 2 ms of a change.

test "muting and unmuting each take 2 ms" {
  // A tick has 960 frames, so the other two are partway through one that has been mixed ahead.
  first = each(960, 500, 901)
  var player = Player.new(loaded(duet(), 48_000)), heard = listen(edit player, first)
  player.set_muted(1, true)
  heard.append(listen(edit player, 960))
  player.set_muted(1, false)
  heard.append(listen(edit player, 30_000))

  right = side_of(heard, 1)[first..]
  expect is_near(right[0], 8223) and is_near(right[24], 6167) and is_near(right[48], 4111)
  expect right[95] != 0 and is_silent(right[96..960])
  expect is_near(right[960], 0) and is_near(right[1008], 4111)
  settled = 2 * (first + 1056)
  expect heard[settled..] == samples_of(loaded(duet(), 48_000), heard.size / 2)[settled..]
}

test "a change of mute takes 88 frames at 44,100" {
  var player = Player.new(loaded(duet(), 44_100)), heard = listen(edit player, 882)
  player.set_muted(1, true)
  right = side_of(heard + listen(edit player, 2000), 1)
  expect is_near(right[926], 4111) and right[969] != 0 and is_silent(right[970..])
}

test "a change of mute that's undone on the way turns back from where it is" {
  var player = Player.new(loaded(duet(), 48_000))
  _ = listen(edit player, 500)
  player.set_muted(1, true)
  _ = listen(edit player, 48)
  player.set_muted(1, false)
  right = side_of(listen(edit player, 100), 1)
  expect is_near(right[0], 4111) and is_near(right[24], 6167) and right[47] < 8223
  expect right[48..].all(sample => sample == 8223)
}

test "while the shares move, a sample is within 2 of the sum of each channel's share" (
  seed: u32,
  rate: SampleRate,
) {
  var rng = random.new(seed)
  written = Score { ..random_song(seed, 2), gain: 255 }
  (first, ramp) = (1 + rng.below(1500), rate / 500)
  var player = Player.new(loaded(written, rate))
  player.set_muted(1, true)
  _ = listen(edit player, first)
  player.set_muted(0, true)
  player.set_muted(1, false)

  // A channel by itself is never too loud, so these aren't clipped.
  leaving = samples_of(loaded(without_cells(written, channel => channel == 1), rate), first + ramp)
  coming = samples_of(loaded(without_cells(written, channel => channel == 0), rate), first + ramp)
  for i, sample in listen(edit player, ramp) {
    (at, share) = (2 * first + i, F64(i / 2) / F64(ramp))
    sum = F64(leaving[at]) * (1.0 - share) + F64(coming[at]) * share
    expect F64(sample).is_near(sum, 2.0)
  }
}

test "a share is taken before the mix is clipped" {
  // Each of these squares is at 32,767 by itself.
  both = Row { cells: [Cell { channel: 0, note: 0 }, Cell { channel: 1, note: 0 }] }
  var player = Player.new(loaded(Score { ..song_of([[both]]), gain: 255 }, 48_000))
  _ = listen(edit player, 200)
  player.set_muted(0, true)
  player.set_muted(1, true)
  left = side_of(listen(edit player, 100), 0)
  expect is_near(left[0], 32_767) and is_near(left[48], 32_767) and is_near(left[72], 16_383)
}

// Seeks and a song's end.

test "a change of mute is whole at once on either side of a seek, even after an empty buffer" {
  var player = Player.new(loaded(duet(), 48_000))
  _ = listen(edit player, 500)
  player.set_muted(1, true)
  _ = listen(edit player, 10)
  before = player
  expect player.seek(-1) fails OutsideSong {}
  expect player.seek_frame(-1) fails OutsideSong {}
  expect player == before

  if each(true, false) { player.seek(0) } else { player.seek_frame(300) }
  _ = listen(edit player, 0)
  player.set_muted(0, true)
  expect is_silent(listen(edit player, 2000))
}

test "a share moves evenly up to the song's last frame, and the end finishes its change" {
  var player = Player.new(loaded(Score { ..duet(), restart: none }, 48_000))
  _ = listen(edit player, 23_040 - 24)
  var unmuted = copy player
  player.set_muted(1, true)
  (last, whole) = (side_of(listen(edit player, 500), 1), side_of(listen(edit unmuted, 500), 1))
  expect last.size == 24 and whole[23].abs() > 8000
  for frame, sample in last {
    expect is_near(sample, Int(whole[frame]) * (96 - frame) / 96)
  }

  _ = player.cue(player.song, 0, :end, 2)
  expect is_silent(side_of(listen(edit player, 200), 1))
}

test "a mute that's made at or after a song's end is whole when the next song begins" {
  moment = each("before the end", "after the end", "after the cue")
  var player = played_for(one_blank_row(), 5750)
  if moment == "before the end" { player.set_muted(0, true) }
  expect listen(edit player, each(10, 500)).size == 2 * 10 and player.has_ended()
  if moment == "after the end" { player.set_muted(0, true) }
  expect listen(edit player, 48_000).is_empty()
  _ = player.cue(hum(), 0, :grid(1), 2)
  if moment == "after the cue" { player.set_muted(0, true) }
  expect listen(edit player, 2000) == List.filled(2 * 2000, i16(0))
}

test "an unmute that's made after a song's end is whole when the next song begins" {
  var player = Player.new(one_blank_row())
  player.set_muted(0, true)
  _ = listen(edit player, 5760)
  player.set_muted(0, false)
  _ = player.cue(hum(), 0, :grid(1), 2)
  expect listen(edit player, 2000) == samples_of(hum(), 2000, from_row: 0)
}

// Cues and fades.

test "a mute lasts through a cue, and applies to both songs of the fade" {
  muted = each(0, 1)
  (heard, whole) = (joined_by_duet(u8(muted)), joined_by_duet(none))
  expect is_silent(side_of(heard, muted)) and not is_silent(side_of(whole, muted))
  expect side_of(heard, 1 - muted) == side_of(whole, 1 - muted)
}

test "a player whose cue is taken at its song's end hasn't ended, so its shares move on" {
  var player = played_for(one_blank_row(), 5750)
  _ = player.cue(hum(), 0, :grid(1), 2)
  player.set_muted(0, true)
  first = each(0, 10)
  left = side_of(listen(edit player, first) + listen(edit player, 2010 - first), 0)[10..]
  expect samples_of(hum(), 39, from_row: 0)[2 * 38] == 3255
  expect is_near(left[38], 1627) and left[85] != 0 and is_silent(left[86..])
}

test "the last of 256 channels can be muted, in both songs of a fade" {
  row = Row { cells: [Cell { channel: 255, note: 60 }] }
  var player = Player.new(loaded(Score { ..song_of([[row, Row {}]], 0), channel_count: 256 }, 8000))
  _ = player.cue(player.song, 0, :end, 1000)
  expect not is_silent(listen(edit player, 2000))
  player.set_muted(255, true)
  expect not is_silent(listen(edit player, 16)) and is_silent(listen(edit player, 2000))
}

test "a change of mute that's longer than a piece of a fade moves evenly in the old song" {
  var player = Player.new(loaded(duet(), 384_000))
  _ = player.cue(loaded(song_of([blank(1)], 0), 384_000), 0, :grid(1), 10_000)
  _ = listen(edit player, 1000)
  var unmuted = copy player
  player.set_muted(1, true)
  whole = side_of(listen(edit unmuted, 1000), 1)
  for frame, sample in side_of(listen(edit player, 1000), 1) {
    expect whole[frame] > 8000 and is_near(sample, whole[frame] * max(768 - frame, 0) / 768)
  }
}
