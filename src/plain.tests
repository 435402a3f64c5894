// The channels, stepped one at a time, and the sound, worked out one sample of one channel at a
// time. The player has to give exactly these samples, so the order of float arithmetic matters
// here.
import ./channel { Channel, Ticks }
import ./model
import ./score { Score, Wave }

pub data Level { left: F32 = 0.0, right: F32 = 0.0 }

pub data Tone {
  wave: Wave = :square,
  phase: u32 = 0,
  step: u32 = 0,
  from: Level = Level {},
  to: Level = Level {},
}

// Returns the channels at the start of each row, up to a limit.
pub fn channels(score: Score, row_limit: Int, first_order: Int = 0) -> List<List<Channel>> {
  var now = List.filled(score.channel_count, Channel { instrument: score.instruments[0] })
  var rows = List<List<Channel>>()
  for control in model.controls(score, row_limit, first_order) {
    for edit channel in now { channel.begin_row() }
    for cell in score.patterns[score.orders[control.order]].rows[control.row].cells {
      now[cell.channel].play(cell, score.instruments)
    }

    rows.push(now)
    for edit channel in now { channel = channel.after(control.speed) }
  }

  rows
}

// Returns up to this many frames, from a seek to the given tick of a row.
pub fn samples(
  score: Score,
  rate: Int,
  frames: Int,
  row: Int = 0,
  tick: Ticks = 0,
  first_order: Int = 0,
) -> List<i16> {
  whole = List.filled(score.channel_count, F32(1))
  ticks(score, rate, frames, row, tick, first_order)
    .flat_map(each => { mixed(each.tones, 0, each.frames, rate / 500, whole) })
}

// It has two tones for each channel.
pub data Tick { tones: List<Tone>, frames: Int }

// Returns the ticks that those samples are mixed from. The last may be cut short.
pub fn ticks(
  score: Score,
  rate: Int,
  frames: Int,
  row: Int,
  tick: Ticks,
  first_order: Int,
) -> List<Tick> {
  row_limit = row + frames / (rate / 103) + 2  // No row is shorter than a 103rd of a second.
  rows = channels(score, row_limit, first_order)
  var current = List.filled(score.channel_count, Tone {}), first_tick = tick
  var out = List<Tick>(), frames_left = frames
  for later, control in model.controls(score, row_limit, first_order)[row..] {
    tick_frames = (5 * rate + control.tempo) / (2 * control.tempo)
    for number in first_tick..control.speed {
      var tones = List<Tone>()
      for i, channel in rows[row + later] {
        replaced = retune(edit current[i], channel.after(number), number, score.gain, rate)
        tones.extend([current[i], replaced])
        current[i].phase +%= current[i].step *% u32(tick_frames)
        current[i].from = current[i].to
      }

      out.push(Tick { tones, frames: min(tick_frames, frames_left) })
      frames_left -= tick_frames
      if frames_left <= 0 { return out }
    }

    first_tick = 0
  }

  out
}

// Returns the tone that fades out during this tick, which is silent unless a note was replaced.
fn retune(edit tone: Tone, channel: Channel, tick: Ticks, gain: u8, rate: Int) -> Tone {
  var replaced = Tone {}
  wave = channel.instrument.wave
  if (channel.is_struck and tick == 0) or wave != tone.wave {
    replaced = Tone { ..tone, to: Level {} }
    tone = Tone { wave }
  }

  tone.to = Level {}
  if channel.volume > 0 and step_of(wave, channel.heard_pitch(tick), rate) is some(step) {
    peak = 32_767.0 * F32(Int(gain) * channel.volume) / F32(255 * 255)
    pan = channel.instrument.pan
    tone.step = step
    tone.to.left = peak * F32(min(255 - pan, 127)) / 127.0
    tone.to.right = peak * F32(min(pan, 128)) / 128.0
  }

  replaced
}

pub fn step_of(wave: Wave, pitch: Int, rate: Int) -> u32? {
  frequency = 440.0 * (F64(pitch - 69 * 64) / F64(12 * 64)).exp2() / F64(rate)
  cycles = if wave is :noise { frequency / 4096.0 } else { frequency }
  u32(try (cycles * 4_294_967_296.0).round().to_int(1, (1 << 31) - 1))
}

// Returns the frames of a tick from `start` up to `end`, with each channel at its share.
pub fn mixed(tones: [Tone], start: Int, end: Int, ramp_frames: Int, shares: [F32]) -> List<i16> {
  var out = List<i16>()
  for frame in start..end {
    unfinished = F32(max(ramp_frames - frame, 0)) * (1.0 / F32(ramp_frames))
    var left = F32(0), right = F32(0)
    for i, Tone { wave, phase, step, from, to } in tones {
      if from == Level {} and to == Level {} { continue }
      sample = height(wave, phase +% step *% u32(frame), step) * shares[i / 2]
      left += sample * (to.left + (from.left - to.left) * unfinished)
      right += sample * (to.right + (from.right - to.right) * unfinished)
    }

    out.push(i16(left.to_int_clamped(-32_767, 32_767)))
    out.push(i16(right.to_int_clamped(-32_767, 32_767)))
  }

  out
}

const quarter_cycle: u32 = 1 << 30
const half_cycle: u32 = 1 << 31

// A wave's value at a phase, from -1 to 1.
pub fn height(wave: Wave, phase: u32, step: u32) -> F32 {
  match wave {
    :square => saw(phase, step) - saw(phase +% half_cycle, step)
    :pulse => (saw(phase +% quarter_cycle, step) - saw(phase +% half_cycle, step)) * (2.0 / 3.0)
    :saw => saw(phase, step)
    :triangle => triangle(phase)
    :sine => {
      x = triangle(phase)
      squared = x * x
      x * (1.570791 + squared * (-0.6458926 + squared * (0.0794343 - squared * 0.0043331)))
    }
    :noise => {
      var hash = ((phase >> 16) + 1) *% 0x9e37_79b1
      hash = (hash ^ (hash >> 15)) *% 0x85eb_ca6b
      rising((hash ^ (hash >> 13)) *% 0xc2b2_ae35)
    }
  }
}

fn rising(phase: u32) -> F32 { F32(i32.wrap(phase)) * (1.0 / 2_147_483_648.0) }

fn triangle(phase: u32) -> F32 { 2.0 * rising(phase +% quarter_cycle).abs() - 1.0 }

fn saw(phase: u32, step: u32) -> F32 {
  plain = rising(phase)
  nearness = 1.0 - (1.0 - plain.abs()) * (F32(half_cycle) / F32(step))
  plain - if nearness > 0.0 { (nearness * nearness).copysign(plain) } else { 0.0 }
}

// Returns the target's samples, with the old song's under them for a fade of this many frames.
pub fn faded(target: [i16], old_song: [i16], frames: Int) -> List<i16> {
  List.filled_by(target.size, i => {
    k = i / 2
    under = if k < frames and i < old_song.size { Int(old_song[i]) } else { 0 }
    i16(
      (target[i] + under.sign() * (under.abs() * (frames - k)).floor_div(frames)).clamp(
        -32_767,
        32_767,
      )
    )
  })
}
