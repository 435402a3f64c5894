// Fades the old song out under the one that a cue has brought in.

import ./deck { Deck }
import ./mutes { Mutes }
import ./timing { SampleRate }

pub type FadeMs = Int where 2 <= it <= 10_000

// The most is the longest fade at the highest sample rate.
type FadeFrames = Int where 1 <= it <= 3_840_000

pub type Fade { pub readonly frames: FadeFrames, pub readonly frames_left: Size }
  where frames_left <= frames

// If the target ends, the fade is shortened to fit the frames that it has.
pub fn Fade.new(time: FadeMs, sample_rate: SampleRate, target_frames: Int? = none) -> Fade {
  proved require if target_frames is some(count) { count >= 1 }
  claim result.frames_left == result.frames

  wanted = time * sample_rate / 1000
  frames = min(wanted, target_frames else wanted)
  Fade { frames, frames_left: frames }
}

// The old song is rendered this many frames at a time, into a buffer that's on the stack.
const piece_frames = 256

// Plays the old song on, and adds it to the samples for as long as the fade lasts.
pub fn Fade.add_to(edit self, edit samples: [i16], edit outgoing: Deck, mutes: Mutes) {
  claim @frames == old @frames and @frames_left == max(old @frames_left - samples.size / 2, 0)

  var done = 0
  while done < samples.size / 2 and @frames_left > 0 {
    invariant @frames_left == old @frames_left - done
    decreases @frames_left

    size = min(min(samples.size / 2 - done, @frames_left), piece_frames)
    var piece = [i16(0); 2 * piece_frames]
    _ = outgoing.render(edit piece[..2 * size], mutes, u32(done))
    for i in 0..2 * size {
      faded = Int(piece[i]) * (@frames_left - i / 2) / @frames
      edit sample = samples[2 * done + i]
      sample = i16((sample + faded).clamp(-32_767, 32_767))
    }

    done += size
    @frames_left -= size
  }
}
