// Adds tones up into 16-bit samples, a block of a tick at a time.

import ./array { array_of }
import ./mutes { Share }
import ./sketch { Sketch }
import ./tone { Heights, Level, Phases, Strips, TickFrames, Tone, block_frames, peak }
import ./tone { quarter_cycle, strip_frames }

// The ramp lasts 2 ms, at up to 384 kHz.
const max_ramp_strips = 48
type RampStrips = Int where 0 <= it <= max_ramp_strips

// Keep one in a Box, which aligns its arrays for vectors.
pub type Mixer {
  left: [F32; block_frames],
  right: [F32; block_frames],

  // How much of a change in level is still to come, for each frame at the start of a tick.
  unfinished: [F32; max_ramp_strips * strip_frames],
  sketch: Sketch,

  // The last block that was finished, with the left and the right in turn.
  pub readonly samples: [i16; 2 * block_frames],

  ramp_strips: RampStrips,

  // Where the block is in its tick.
  pub readonly start: TickFrames = 0,
  strips: Strips = 0,

  first: TickFrames = 0,  // The first frame that's wanted, which can be partway through a strip.
}

pub fn Mixer.new(ramp_frames: TickFrames) -> Mixer {
  proved require ramp_frames <= max_ramp_strips * strip_frames

  Mixer {
    left: [0.0; block_frames],
    right: [0.0; block_frames],
    unfinished: array_of(F32(0), i => F32(max(ramp_frames - i, 0)) * (1.0 / F32(ramp_frames))),
    sketch: Sketch.new(),
    samples: [0; 2 * block_frames],
    ramp_strips: ramp_frames.ceil_div(strip_frames),
  }
}

// Begins a block that has the tick's frames from `first` up to `end`, or as many as there's room
// for. It returns the frame after the last of those.
pub fn Mixer.begin(edit self, first: TickFrames, end: TickFrames) -> TickFrames {
  proved require first <= end

  (@first, @start) = (first, first - first % strip_frames)
  reached = min(end, @start + block_frames)
  @strips = (reached - @start).ceil_div(strip_frames)
  reached
}

// Turns the block into samples, and empties it. A mix that's too loud is clipped.
pub simd fn Mixer.finish(edit self) {
  for i in 0..@strips {
    at = i * strip_frames
    var left = [i32(0); strip_frames], right = [i32(0); strip_frames]
    for k in 0..strip_frames { left[k] = i32(@left[at + k].to_int_clamped(-32_767, 32_767)) }
    for k in 0..strip_frames {
      right[k] = i32(@right[at + k].to_int_clamped(-32_767, 32_767))
    }

    for k in 0..strip_frames { @left[at + k] = 0.0 }
    for k in 0..strip_frames { @right[at + k] = 0.0 }
    for k in 0..strip_frames {
      @samples[2 * (at + k)] = i16(left[k])
      @samples[2 * (at + k) + 1] = i16(right[k])
    }
  }
}

// The part of a tone that goes into one block.
type Run {
  sound: Tone,          // Its phase is that of the block's first frame.
  skipped: RampStrips,  // The strips of the ramp that come before the block.
  ramped: RampStrips,   // Those of the block in which the level is changing.
  strips: Strips,
} where skipped + ramped <= max_ramp_strips

// Adds a tone times its share, which is that of the first frame that's wanted.
pub inline fn Mixer.add_share(edit self, sound: Tone, share: Share) {
  if share.is_moving() { @add_moving(sound, share) } else if not share.is_muted { @add(sound) }
}

pub simd fn Mixer.add(edit self, sound: Tone) { @add_scaled(sound, (_, height) => height) }

// A share that gets to its goal is exactly 0 or 1, so the rest of the block is as if it had never
// moved.
simd fn Mixer.add_moving(edit self, sound: Tone, share: Share) {
  (whole, slope) = (F32(share.whole), F32(if share.is_muted { -1 } else { 1 }))
  parts_at_start = F32(share.parts) - slope * F32(@first - @start)
  @add_scaled(sound, (frame, height) => {
    height * ((parts_at_start + slope * F32(i32(frame))).clamp(0.0, whole) / whole)
  })
}

// `scale` is given a frame of the block and the wave's height there, and returns the part to add.
inline fn Mixer.add_scaled(edit self, sound: Tone, scale: fn(Int, F32) -> F32) {
  skipped = min(@start / strip_frames, @ramp_strips)
  ramped = if sound.from == sound.to { 0 } else { min(@ramp_strips - skipped, @strips) }
  strips = if sound.to == Level {} { ramped } else { @strips }
  if strips == 0 { return }

  phase = sound.phase +% sound.step *% u32(@start)
  run = Run { sound: Tone { ..sound, phase }, skipped, ramped, strips }
  match sound.wave {
    :square | :pulse | :saw => {
      @sketch.draw(run.sound, strips)
      @add_strips(run, phase, peak, scale, (sketch, at, _) => strip_of(k => sketch.height(at + k)))
    }
    :triangle => @add_wave(run, phase +% quarter_cycle, 1.0, scale, tone.triangle)
    :sine => @add_wave(run, phase +% quarter_cycle, 1.0, scale, tone.sine)
    :noise if sound.step > max_slow_noise_step => @add_wave(run, phase, peak, scale, tone.noise)
    :noise => {
      var first = phase
      offsets = tone.strip_of_phases(0, sound.step)
      @add_strips(run, phase, peak, scale, (_, _, _) => {
        heights = slow_noise(first, offsets)
        first +%= sound.step *% strip_frames
        heights
      })
    }
  }
}

inline fn strip_of(height: fn(Int) -> F32) -> Heights { array_of(F32(0), height) }

inline fn Mixer.add_wave(
  edit self,
  run: Run,
  phase: u32,
  top: F32,
  scale: fn(Int, F32) -> F32,
  wave: fn(u32) -> F32,
) {
  @add_strips(run, phase, top, scale, (_, _, phases) => strip_of(k => wave(phases[k])))
}

// `wave` is given each strip's first frame and its phases, and returns heights that go up to `top`.
inline fn Mixer.add_strips(
  edit self,
  run: Run,
  phase: u32,
  top: F32,
  scale: fn(Int, F32) -> F32,
  wave: fn(Sketch, Int, Phases) -> Heights,
) {
  Tone { step, from, to, .. } = run.sound
  (left, right) = (to.left * (1.0 / top), to.right * (1.0 / top))
  (left_gap, right_gap) = (from.left * (1.0 / top) - left, from.right * (1.0 / top) - right)
  var phases = tone.strip_of_phases(phase, step)
  for i in 0..run.ramped {
    at = i * strip_frames
    drawn = wave(@sketch, at, phases)
    heights = strip_of(k => scale(at + k, drawn[k]))
    rest = strip_of(k => @unfinished[(run.skipped + i) * strip_frames + k])
    for k in 0..strip_frames { @left[at + k] += heights[k] * (left + left_gap * rest[k]) }
    for k in 0..strip_frames { @right[at + k] += heights[k] * (right + right_gap * rest[k]) }
    for k in 0..strip_frames { phases[k] +%= step *% strip_frames }
  }

  for i in run.ramped..run.strips {
    at = i * strip_frames
    drawn = wave(@sketch, at, phases)
    heights = strip_of(k => scale(at + k, drawn[k]))
    for k in 0..strip_frames { @left[at + k] += heights[k] * left }
    for k in 0..strip_frames { @right[at + k] += heights[k] * right }
    for k in 0..strip_frames { phases[k] +%= step *% strip_frames }
  }
}

// Its first values come again at the end, so that any 16 in a row are side by side.
const noise_values: [F32; (1 << 16) + 15] = array_of(F32(0), i => tone.noise(u32.wrap(i << 16)))

// Up to this step, a strip's last frame is at most 15 values of noise after its first.
pub const max_slow_noise_step = (15 << 16) / (strip_frames - 1)

// Returns the strip that begins at a phase. One shuffle can pick all of its values.
inline fn slow_noise(phase: u32, offsets: Phases) -> Heights {
  (first, fraction) = (Int(phase >> 16), phase & 0xffff)
  near = strip_of(k => noise_values[first + k])
  strip_of(k => near[Int(((fraction +% offsets[k]) >> 16) & 15)])
}
