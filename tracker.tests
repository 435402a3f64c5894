import random
import ./src/songs { random_song, sampler }

// Does all that a game might with a song from anywhere, and returns whether it could be loaded.
fn try_out(bytes: [u8]) -> Bool {
  loaded = Song.load(bytes, 8000, max_rows: 2000) catch _ { return false }
  var listener = Player.new(Frozen.of(loaded)), buffer = [i16(0); 400]
  length = listener.song.length
  for row in [0, length.rows / 2, length.rows - 1, length.rows, 3 * length.rows] {
    frame = listener.song.frame_of(row) else continue
    listener.seek(row)
    expect listener.frame() == frame and listener.render(edit buffer) > 0
    listener.seek_frame(max(frame - 1, 0))
    expect listener.render(edit buffer) > 0
    expect listener.cue(listener.song, row, :grid(4), 2).frames >= frame
    _ = listener.render(edit buffer)
  }

  true
}

test "a song with every part of the format plays" { expect try_out(sampler().pack()) }

test "a song with one byte changed is refused or plays" {
  var bytes = sampler().pack(), accepted = 0
  byte: u8 = each(0, 1, 3, 4, 7, 0x80, 0xff)
  for at in 0..bytes.size {
    original = replace(edit bytes[at], byte)
    accepted += Int(try_out(bytes))
    bytes[at] = original
  }

  expect 10 < accepted < bytes.size
}

test "a random song with a few bits flipped is refused or plays" (seed: u32) {
  var bytes = random_song(seed).pack(), rng = random.new(seed)
  for _ in 0..3 {
    bytes[rng.below(bytes.size)] ^= u8(1) << rng.below(8)
    _ = try_out(bytes)
  }
}

test "the last of 256 channels and instruments can play the last row of the last order" {
  var rows = List.filled(256, Row {})
  rows[255].cells = [Cell { channel: 255, note: 60, instrument: 255 }]
  largest = Score {
    channel_count: 256,
    instruments: List.filled(256, Instrument { wave: :saw }),
    patterns: [Pattern { rows: [Row {}] }, Pattern { rows }],
    orders: List.filled(255, u8(0)) + [1],
  }

  var listener = Player.new(Frozen.of(Song.load(largest.pack(), 8000))), buffer = [i16(0); 2000]
  listener.seek(510)
  expect listener.place() == Place { order: 255, row: 255 }
  expect listener.render(edit buffer) == 960 and buffer.any(sample => sample != 0)

  last_section = Frozen.of(Song.load(largest.pack(), 8000, first_order: 255))
  _ = listener.cue(last_section, 255, :end, 2)
  expect listener.place() == Place { order: 255, row: 255 } and listener.row == 255
  expect listener.render(edit buffer) == 960 and buffer.any(sample => sample != 0)
}

test "players that share a song don't disturb each other" {
  shared_song = Frozen.of(Song.load(sampler().pack(), 8000))
  var one = Player.new(shared_song), other = Player.new(shared_song)
  var first = [i16(0); 4000], second = [i16(0); 4000]
  _ = one.render(edit first)
  one.seek(9)
  _ = other.render(edit second)
  expect first == second
}
