// Turns a channel's state into sound, one tick at a time.

import ./channel { Channel, Pitch, Ticks, semitone }
import ./mixer { Mixer }
import ./tone { Level, TickFrames, Tone }

// When a note is struck, the one that it replaces fades out beside it, since a cut would click.
pub type Voice { current: Tone = Tone {}, replaced: Tone = Tone {} }

pub fn Voice.new() -> Voice { Voice {} }

// Tunes the voice for a tick of a row. The channel is as it is on that tick.
pub fn Voice.begin_tick(edit self, channel: Channel, tick: Ticks, gain: u8, sample_rate: Int) {
  wave = channel.instrument.wave
  if (channel.is_struck and tick == 0) or wave != @current.wave {
    @replaced = Tone { ..@current, to: Level {} }
    @current = Tone { wave }
  }

  @current.to = Level {}
  if channel.volume == 0 { return }
  if tone.step_for(wave, hertz(channel.heard_pitch(tick)) / F64(sample_rate)) is some(step) {
    @current.step = step
    @current.to = level_of(channel, gain)
  }
}

pub fn Voice.end_tick(edit self, frames: TickFrames) {
  @current.phase +%= @current.step *% u32(frames)
  @current.from = @current.to
  @replaced = Tone {}
}

pub fn Voice.add_to(self, edit mixer: Mixer) {
  mixer.add(@current)
  mixer.add(@replaced)
}

fn hertz(pitch: Pitch) -> F64 {
  440.0 * (F64(Int(pitch) - 69 * semitone) / F64(12 * semitone)).exp2()
}

// A centered channel is at its full level in both speakers.
fn level_of(channel: Channel, gain: u8) -> Level {
  peak = 32_767.0 * F32(Int(gain) * channel.volume) / F32(255 * 255)
  pan = channel.instrument.pan
  Level { left: peak * F32(min(255 - pan, 127)) / 127.0, right: peak * F32(min(pan, 128)) / 128.0 }
}
