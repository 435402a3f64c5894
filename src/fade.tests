import ./plain
import ./score { Row, Score }
import ./songs { loaded, random_song, solo, strike }

fn unmuted() -> Mutes { Mutes.new(16) }

test "a fade's frames are its time at the sample rate, rounded down" {
  expect Fade.new(100, 48_000).frames == 4800 and Fade.new(7, 44_100).frames == 308
  expect Fade.new(2, 8000).frames == 16 and Fade.new(10_000, 384_000).frames == 3_840_000
}

test "a short target makes a fade steeper, and a short old song only stops it early" {
  target_frames = each(78, 4799)
  steeper = Fade.new(100, 48_000, target_frames, old_frames: 4800)
  expect steeper.frames == target_frames and steeper.frames_left == target_frames
  expect Fade.new(100, 48_000, target_frames: each(4800, 4801)).frames == 4800

  frames = each(0, 4799)
  stopped = Fade.new(100, 48_000, old_frames: frames)
  expect (stopped.frames, stopped.level, stopped.frames_left) == (4800, 4800, frames)
}

test "the old song starts at its full level, is rounded toward zero, and is clipped in the sum" {
  // The lowest note's square wave is at 32,767 for 489 frames, and then at -32,767.
  loud = solo([[strike(0), Row {}]], gain: 255)
  (frame, sign) = each((100, 1), (600, -1))
  var outgoing = Deck.new(loaded(loud, 8000))
  var fade = Fade.new(2, 8000)
  var samples = [i16(5 * sign); 2 * 17]
  var skipped = List.filled(2 * frame, i16(0))
  _ = outgoing.render(edit skipped, unmuted(), 0)
  fade.add_to(edit samples, edit outgoing, unmuted())
  expect samples[0] == 32_767 * sign and samples[2] == (5 + 30_719) * sign
  expect samples[31] == (5 + 2047) * sign and samples[32] == 5 * sign and fade.frames_left == 0
}

test "a fade is the plain version's, in pieces of any size" (seed: u32, time: u8, cut: u16) {
  (old_song, new_song) = (Score { ..random_song(seed), gain: 255 }, random_song(seed +% 1))
  var samples = plain.samples(new_song, 8000, 2500)
  fade_ms = 2 + Int(time)
  expected = plain.faded(samples, plain.samples(old_song, 8000, 2500), 8 * fade_ms)

  var outgoing = Deck.new(loaded(old_song, 8000))
  var fade = Fade.new(fade_ms, 8000, old_frames: outgoing.frames_to_end())
  split = 2 * (cut % (samples.size / 2))
  fade.add_to(edit samples[..split], edit outgoing, unmuted())
  fade.add_to(edit samples[split..], edit outgoing, unmuted())
  expect samples == expected
}
