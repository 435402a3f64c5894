// Turns a bank's channels into sound, one tick at a time.

import ./array { array_of }
import ./bank { Bank }
import ./change { Instruments, Lane, lanes }
import ./channel { Pitch, Ticks, max_pitch, semitone }
import ./mixer { Mixer }
import ./mutes { Share }
import ./score { Wave }
import ./tone { Level, TickFrames, Tone }
import ./track { vibrato_steps }

type WaveNumber = u8 where it <= Int(Wave.noise)
type LaneBits = u32 where it < 1 << lanes

// A tone for each lane.
type Tones {
  wave: [WaveNumber; lanes] = [0; lanes],
  phase: [u32; lanes] = [0; lanes],
  step: [u32; lanes] = [0; lanes],
  from_left: [F32; lanes] = [0.0; lanes],
  from_right: [F32; lanes] = [0.0; lanes],
}

pub type Voices {
  // These are from the row's instruments.
  wave: [WaveNumber; lanes] = [0; lanes],
  pan: [u8; lanes] = [0; lanes],

  current: Tones = Tones {},
  to_left: [F32; lanes] = [0.0; lanes],
  to_right: [F32; lanes] = [0.0; lanes],

  // When a note is struck, the one that it replaces fades out beside it, since a cut would click.
  replaced: Tones = Tones {},

  // These have a bit for each lane in which that tone can be heard.
  current_heard: LaneBits = 0,
  replaced_heard: LaneBits = 0,
}

pub fn Voices.new() -> Voices { Voices {} }

// Call this before the first tick that's played of each row.
pub fn Voices.begin_row(edit self, channels: Bank, instruments: Instruments) {
  for k in 0..lanes {
    instrument = instruments[channels.instrument[k]]
    (@wave[k], @pan[k]) = (u8(Int(instrument.wave)), instrument.pan)
  }
}

// Ends the last tick, which took `frames`, and tunes the voices for a tick of the bank's row.
pub simd fn Voices.begin_tick(
  edit self,
  frames: TickFrames,
  channels: Bank,
  tick: Ticks,
  gain: u8,
  sample_rate: Int,
) {
  (wave, pan) = (@wave, @pan)
  var carried = @current
  for k in 0..lanes { carried.phase[k] +%= carried.step[k] *% u32(frames) }
  (carried.from_left, carried.from_right) = (@to_left, @to_right)
  @replaced = carried

  var pitch: [Pitch; lanes] = [0; lanes], volume = [u8(0); lanes]
  for k in 0..lanes { pitch[k] = heard_pitch(channels, k, tick) }
  for k in 0..lanes { volume[k] = channels.volume_after(k, tick) }

  var frequency = [F64(0); lanes], step = [u32(0); lanes]
  for k in 0..lanes { frequency[k] = hertz[pitch[k]] }
  for k in 0..lanes {
    step[k] = tone.step_for(wave[k] == Int(Wave.noise), frequency[k] / F64(sample_rate))
  }

  var current_heard: u32 = 0, replaced_heard: u32 = 0
  for k in 0..lanes {
    is_new = (channels.is_struck[k] & (tick == 0)) | (wave[k] != carried.wave[k])
    was_heard = carried.from_left[k] + carried.from_right[k] > 0.0
    is_heard = (volume[k] != 0) & (step[k] != 0)
    @current.phase[k] = if is_new { 0 } else { carried.phase[k] }
    @current.step[k] = if is_heard { step[k] } else if is_new { 0 } else { carried.step[k] }
    @current.from_left[k] = if is_new { 0.0 } else { carried.from_left[k] }
    @current.from_right[k] = if is_new { 0.0 } else { carried.from_right[k] }

    // A centered channel is at its full level in both speakers.
    peak = 32_767.0 * F32(i32(gain) * volume[k]) / F32(255 * 255)
    @to_left[k] = if is_heard { peak * F32(i32(min(255 - pan[k], 127))) / 127.0 } else { 0.0 }
    @to_right[k] = if is_heard { peak * F32(i32(min(pan[k], 128))) / 128.0 } else { 0.0 }
    current_heard |= if is_heard | (was_heard & (not is_new)) { u32(1) << k } else { 0 }
    replaced_heard |= if was_heard & is_new { u32(1) << k } else { 0 }
  }

  (@current.wave, @current_heard, @replaced_heard) = (wave, current_heard, replaced_heard)
}

// The lanes go in order, since a sum of floats depends on that.
pub fn Voices.add_to(self, edit mixer: Mixer, share_of: fn(Lane) -> Share) {
  var waiting = @current_heard | @replaced_heard
  while waiting != 0 {
    decreases waiting

    k = waiting.trailing_zeros()
    waiting &= waiting - 1
    share = share_of(k)
    mixer.add_share(@current.tone(k, Level { left: @to_left[k], right: @to_right[k] }), share)
    if (@replaced_heard >> k) & 1 != 0 { mixer.add_share(@replaced.tone(k, Level {}), share) }
  }
}

fn Tones.tone(self, k: Lane, to: Level) -> Tone {
  from = Level { left: @from_left[k], right: @from_right[k] }
  Tone { wave: Wave.all[@wave[k]], phase: @phase[k], step: @step[k], from, to }
}

const hertz: [F64; max_pitch + 1] = array_of(0.0, pitch => {
  440.0 * (F64(pitch - 69 * semitone) / F64(12 * semitone)).exp2()
})

const vibrato_wave: [i8; vibrato_steps] =
  array_of(i8(0), step => i8(channel.vibrato_wave[4 * step]))

inline fn heard_pitch(channels: Bank, k: Lane, tick: Ticks) -> Pitch {
  intervals = channels.arpeggio_memory[k]
  interval = if tick % 3 == 1 { intervals >> 4 } else if tick % 3 == 2 { intervals & 15 } else { 0 }
  swing = i16(vibrato_wave[channels.vibrato_after(k, tick)]) * (channels.vibrato_memory[k] & 15) / 8
  effect = channels.effect[k]
  offset = if effect == change.arpeggio {
    semitone * i16(interval)
  } else if effect == change.vibrato {
    swing
  } else {
    0
  }

  u16((i16(channels.pitch_after(k, tick)) + offset).clamp(0, max_pitch))
}
