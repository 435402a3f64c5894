// Which of a player's channels are muted, and what share of each one's sound is heard.

import ./array { array_of }
import ./timing { RampLength }

// A channel's sound is multiplied by parts / whole. With each frame, the share moves by one part
// toward 0 if the channel is muted, and toward the whole if it isn't.
pub data Share { parts: u16, whole: RampLength, is_muted: Bool }

pub fn Share.goal(self) -> u16 {
  if @is_muted { 0 } else { u16(@whole) }
}

pub fn Share.is_moving(self) -> Bool { @parts != @goal() }

pub spec fn Share.frames_to_goal(self) -> Int {
  if @is_muted { @parts } else { @whole - @parts }
}

pub fn Share.after(self, frames: Size) -> Share {
  // It comes one part nearer with each frame, and never goes past its goal.
  claim result.whole == @whole and result.is_muted == @is_muted
  claim if @parts <= @whole {
    result.parts <= @whole and result.frames_to_goal() == max(@frames_to_goal() - frames, 0)
  }

  parts = if @is_muted { max(@parts - frames, 0) } else { min(@parts + frames, @whole) }
  Share { ..self, parts: u16(parts) }
}

const channel_count = 256

pub type Mutes {
  pub readonly ramp_frames: RampLength,
  muted: [Bool; channel_count] = [false; channel_count],
  parts: [u16; channel_count],

  // No share is moving after this many more frames, so most buffers needn't look at any.
  moving_frames: Size = 0,

  // It's false at first and after a `cut`. Until a frame is heard there's nothing to click, so a
  // change is whole at once.
  pub readonly has_played_since_cut: Bool = false,
}
  claim every i in 0..channel_count {
    @parts[i] <= @ramp_frames and @share(u8(i)).frames_to_goal() <= @moving_frames
  }

  claim @has_played_since_cut or @moving_frames == 0

// Whether the same channels are muted as earlier, and each share has moved on by these frames.
pub spec fn Mutes.follows(self, earlier: Mutes, frames: Size) -> Bool {
  @has_played_since_cut == (earlier.has_played_since_cut or frames > 0)
    and every channel: u8 { @share(channel) == earlier.share(channel).after(frames) }
}

// Whether the same channels are muted as earlier, and every change is whole, as the next will be.
pub spec fn Mutes.is_cut_from(self, earlier: Mutes) -> Bool {
  not @has_played_since_cut and every channel: u8 {
    @share(channel).is_muted == earlier.share(channel).is_muted
      and @share(channel).frames_to_goal() == 0
  }
}

pub fn Mutes.new(ramp_frames: RampLength) -> Mutes {
  Mutes { ramp_frames, parts: [u16(ramp_frames); channel_count] }
}

// The channel's share in the next frame.
pub fn Mutes.share(self, channel: u8) -> Share {
  Share { parts: @parts[channel], whole: @ramp_frames, is_muted: @muted[channel] }
}

pub fn Mutes.set(edit self, channel: u8, is_muted: Bool) {
  if @muted[channel] == is_muted { return }
  @muted[channel] = is_muted
  if @has_played_since_cut {
    @moving_frames = @ramp_frames
  } else {
    @parts[channel] = if is_muted { 0 } else { u16(@ramp_frames) }
  }
}

// Whether any share might still be moving, this many frames from now.
pub fn Mutes.may_be_moving_after(self, frames: Size) -> Bool { frames < @moving_frames }

// Moves the shares on by frames that have been heard.
pub fn Mutes.pass(edit self, frames: Size) {
  claim @follows(old self, frames) and @ramp_frames == old @ramp_frames

  if frames == 0 { return }
  @has_played_since_cut = true
  if @moving_frames == 0 { return }
  @parts = array_of(u16(0), i => @share(u8(i)).after(frames).parts)
  @moving_frames = max(@moving_frames - frames, 0)
}

// For a seek or the player's end, which cut the sound. It finishes every change, and any that's
// made before the next frame.
pub fn Mutes.cut(edit self) {
  claim @is_cut_from(old self) and @ramp_frames == old @ramp_frames

  @pass(@moving_frames)
  @has_played_since_cut = false
}
