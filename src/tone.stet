// The oscillators. A sample depends only on its tone and on how far into the tick it is, so a tick
// sounds the same in whatever pieces it's mixed, and the loops have no state to carry.

import ./score { Wave }

// The peak of a wave in each speaker, in the units of a 16-bit sample.
pub data Level { left: F32 = 0.0, right: F32 = 0.0 }

// One oscillator during one tick. A phase is a fraction of a cycle, in 2^32nds, and wraps.
pub data Tone {
  wave: Wave = :square,
  phase: u32 = 0,  // At the start of the tick.
  step: u32 = 0,   // How far the phase moves with each frame.

  // A sudden change of level would click, so the tick begins with a short ramp.
  from: Level = Level {},
  to: Level = Level {},
}

pub const block_frames = 256

// Some frames of a tick, as they're being added up.
pub data Block { left: [F32; block_frames], right: [F32; block_frames] }

pub type BlockSize = Int where 0 <= it <= block_frames

// A number of frames within a tick. The longest tick has 30,000.
pub type TickFrames = Int where 0 <= it <= 30_000

const quarter_cycle: u32 = 1 << 30
const half_cycle: u32 = 1 << 31

// Noise takes 16 random values in a cycle of its note. Its phase runs this much slower than the
// note's, so that it goes through 65,536 values before they come again.
const noise_slowdown = 4096.0

// Returns the step for a frequency, which is given in cycles a frame. It's none for a note that's
// too high for the sample rate, which would otherwise be heard as some other note.
pub fn step_for(wave: Wave, frequency: F64) -> u32? {
  cycles = if wave is :noise { frequency / noise_slowdown } else { frequency }
  u32(try (cycles * 4_294_967_296.0).round().to_int(1, half_cycle - 1))
}

// Adds `size` frames to the start of the block, beginning at frame `start` of the tick.
pub simd fn Tone.add_to(
  self,
  edit block: Block,
  start: TickFrames,
  size: BlockSize,
  ramp_frames: TickFrames,
) {
  is_ramp_over = start >= ramp_frames
  if @to == Level {} and (is_ramp_over or @from == Level {}) { return }

  sharpness = F32(half_cycle) / F32(@step)
  match @wave {
    :square => @add_wave(edit block, start, size, ramp_frames, phase => square(phase, sharpness))
    :pulse => @add_wave(edit block, start, size, ramp_frames, phase => pulse(phase, sharpness))
    :saw => @add_wave(edit block, start, size, ramp_frames, phase => saw(phase, sharpness))
    :triangle => @add_wave(edit block, start, size, ramp_frames, triangle)
    :sine => @add_wave(edit block, start, size, ramp_frames, sine)
    :noise => @add_wave(edit block, start, size, ramp_frames, noise)
  }
}

inline fn Tone.add_wave(
  self,
  edit block: Block,
  start: TickFrames,
  size: BlockSize,
  ramp_frames: TickFrames,
  wave: fn(u32) -> F32,
) {
  Tone { from, to, step, .. } = self
  first_phase = @phase +% step *% u32(start)
  ramp_left = i32(ramp_frames - start)
  per_frame = 1.0 / F32(ramp_frames)
  for i in 0..size {
    sample = wave(first_phase +% step *% u32(i))
    unfinished = F32(max(ramp_left - i32(i), 0)) * per_frame
    block.left[i] += sample * (to.left + (from.left - to.left) * unfinished)
    block.right[i] += sample * (to.right + (from.right - to.right) * unfinished)
  }
}

// Rises from 0 to 1 in the first half of a cycle, and from -1 to 0 in the second.
inline fn rising(phase: u32) -> F32 { F32(i32.wrap(phase)) * (1.0 / 2_147_483_648.0) }

// A sheer drop would fold harmonics that are too high for the sample rate back down as a whine. So
// it's rounded off for a frame on either side (this is PolyBLEP). A frame is 1 / sharpness wide.
inline fn saw(phase: u32, sharpness: F32) -> F32 {
  plain = rising(phase)
  nearness = 1.0 - (1.0 - plain.abs()) * sharpness
  plain - if nearness > 0.0 { (nearness * nearness).copysign(plain) } else { 0.0 }
}

inline fn square(phase: u32, sharpness: F32) -> F32 {
  saw(phase, sharpness) - saw(phase +% half_cycle, sharpness)
}

// It's 1 for a quarter of the cycle and -1/3 for the rest, so that its average is 0.
inline fn pulse(phase: u32, sharpness: F32) -> F32 {
  (saw(phase +% quarter_cycle, sharpness) - saw(phase +% half_cycle, sharpness)) * (2.0 / 3.0)
}

inline fn triangle(phase: u32) -> F32 { 2.0 * rising(phase +% quarter_cycle).abs() - 1.0 }

// Bends a triangle with a polynomial for sin(x * pi / 2), which is good to about a millionth.
inline fn sine(phase: u32) -> F32 {
  x = triangle(phase)
  squared = x * x
  x * (1.570791 + squared * (-0.6458926 + squared * (0.0794343 - squared * 0.0043331)))
}

inline fn noise(phase: u32) -> F32 {
  var hash = ((phase >> 16) + 1) *% 0x9e37_79b1
  hash = (hash ^ (hash >> 15)) *% 0x85eb_ca6b
  rising((hash ^ (hash >> 13)) *% 0xc2b2_ae35)
}
