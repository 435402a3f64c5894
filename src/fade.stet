// Fades the old song out under the one that a cue has brought in.

import ./deck { Deck }
import ./mutes { Mutes }
import ./song { Song }
import ./timing { SampleRate }

pub type FadeMs = Int where 2 <= it <= 10_000

// The most is the longest fade at the highest sample rate.
type FadeFrames = Int where 1 <= it <= 3_840_000

pub type Fade {
  // The old song's next frame is multiplied by level / frames.
  pub readonly frames: FadeFrames,
  pub readonly level: Size,

  // Until the level is 0 or the old song ends.
  pub readonly frames_left: Size,
} where frames_left <= level <= frames

// Whether it lasts, from this frame of the old song, until its level is 0 or that song ends.
pub spec fn Fade.runs_down(self, old_song: Song, frame: Int) -> Bool {
  @frames_left
    == if old_song.loop_start is none {
      min(@level, old_song.length.frames - frame)
    } else {
      @level
    }
}

// It's given the frames that each song has left, unless it loops. A short target makes the fade
// steeper, and a short old song only stops it early.
pub fn Fade.new(
  time: FadeMs,
  sample_rate: SampleRate,
  target_frames: Int? = none,
  old_frames: Int? = none,
) -> Fade {
  proved require if target_frames is some(count) { count >= 1 }
  proved require if old_frames is some(count) { count >= 0 }
  claim result.level == result.frames

  wanted = time * sample_rate / 1000
  frames = min(wanted, target_frames else wanted)
  Fade { frames, level: frames, frames_left: min(frames, old_frames else frames) }
}

// The old song is rendered this many frames at a time, into a buffer that's on the stack.
const piece_frames = 256

// Plays the old song on, and adds it to the samples for as long as the fade lasts.
pub fn Fade.add_to(edit self, edit samples: [i16], edit outgoing: Deck, mutes: Mutes) {
  proved require @runs_down(outgoing.song, outgoing.position())
  claim identical(outgoing.song, old outgoing.song)
    and @runs_down(outgoing.song, outgoing.position())
  claim @frames == old @frames and @frames_left == max(old @frames_left - samples.size / 2, 0)
  claim old @level - @level == old @frames_left - @frames_left

  var done = 0
  while done < samples.size / 2 and @frames_left > 0 {
    invariant @frames_left == old @frames_left - done and @level == old @level - done
    decreases @frames_left

    size = min(min(samples.size / 2 - done, @frames_left), piece_frames)
    var piece = [i16(0); 2 * piece_frames]
    _ = outgoing.render(edit piece[..2 * size], mutes, u32(done))
    for i in 0..2 * size {
      faded = Int(piece[i]) * (@level - i / 2) / @frames
      edit sample = samples[2 * done + i]
      sample = i16((sample + faded).clamp(-32_767, 32_767))
    }

    done += size
    (@frames_left, @level) = (@frames_left - size, @level - size)
  }
}
