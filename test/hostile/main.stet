// Times the slowest loads that we know of, and panics if one takes 2 s.
import random
import tracker { Song, TooLong }
import ./songs

fn load_time(bytes: [u8]) -> Duration {
  start = Clock.monotonic()
  _ = Song.load(bytes, 48_000) catch TooLong { excess: :unsettled_channels, .. } {}
  Clock.monotonic() - start
}

// A load does the same work every time, so the best of three only leaves out the machine's noise.
fn check(name: Str, bytes: [u8]) {
  for _ in 0..3 {
    took = load_time(bytes)
    Console.print("{name}, {bytes.size} bytes: {took}")
    if took < 2s { return }
  }

  panic("the load is too slow")
}

fn main() {
  for channel_count in [16, 32] {
    check("one row of {channel_count} channels", songs.restless_song(channel_count))
  }

  // The last of these is about the largest file that there can be.
  var rng = random.new(1)
  for (channel_count, fullness) in [(2, 0), (16, 2), (256, 2), (256, 4)] {
    for pattern_count in [16, 32, 64, 256] {
      check(
        "{256 * pattern_count} scattered rows of {channel_count} channels",
        songs.scattered_song(edit rng, channel_count, pattern_count, fullness),
      )
    }
  }
}
