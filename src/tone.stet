// The oscillators. A sample depends only on its tone and on how far into the tick it is, so a tick
// sounds the same in whatever pieces it's mixed.
//
// The samples are exactly those of src/plain.tests. So a sum or a product may be scaled by a power
// of two, or fused with an exact one, but not otherwise fused or reordered.

import hint
import ./score { Wave }

// The peak of a wave in each speaker, in the units of a 16-bit sample.
pub data Level { left: F32 = 0.0, right: F32 = 0.0 }

// One oscillator during one tick. A phase is a fraction of a cycle, in 2^32nds, and wraps.
pub data Tone {
  wave: Wave = :square,
  phase: u32 = 0,  // At the start of the tick.
  step: u32 = 0,   // How far the phase moves with each frame.

  // A sudden change of level would click, so the tick begins with a short ramp.
  from: Level = Level {},
  to: Level = Level {},
}

// Sound is made in strips of 16 frames, which are one or two vectors.
pub const strip_frames = 16

// At 48 kHz, a block has room for a whole tick at any tempo from 94 up.
const block_strips = 80
pub const block_frames = block_strips * strip_frames
pub type Strips = Int where 0 <= it <= block_strips

// Some frames of a tick, as they're being added up.
pub data Block {
  left: [F32; block_frames] = [0.0; block_frames],
  right: [F32; block_frames] = [0.0; block_frames],
}

// The samples of a block, with the left and the right in turn.
pub type Samples = [i16; 2 * block_frames]

// A mix that's too loud is clipped.
pub inline fn Block.write(self, size: Strips, edit samples: Samples) {
  for i in 0..size {
    at = i * strip_frames
    var left = [i32(0); strip_frames], right = [i32(0); strip_frames]
    for k in 0..strip_frames { left[k] = i32(@left[at + k].to_int_clamped(-32_767, 32_767)) }
    for k in 0..strip_frames {
      right[k] = i32(@right[at + k].to_int_clamped(-32_767, 32_767))
    }

    for k in 0..strip_frames {
      samples[2 * (at + k)] = i16(left[k])
      samples[2 * (at + k) + 1] = i16(right[k])
    }
  }
}

// A number of frames within a tick. The longest tick has 30,000.
pub type TickFrames = Int where 0 <= it <= 30_000

const quarter_cycle: u32 = 1 << 30
const half_cycle: u32 = 1 << 31

// Noise takes 16 random values in a cycle of its note. Its phase runs this much slower than the
// note's, so that it goes through 65,536 values before they come again.
const noise_slowdown = 4096.0

// Returns the step for a frequency, which is given in cycles a frame. It's none for a note that's
// too high for the sample rate, which would otherwise be heard as some other note.
pub fn step_for(wave: Wave, frequency: F64) -> u32? {
  cycles = if wave is :noise { frequency / noise_slowdown } else { frequency }
  u32(try (cycles * 4_294_967_296.0).round().to_int(1, half_cycle - 1))
}

// Returns how much of a change in level is still to come, for each frame at the start of a tick.
// It's filled out to whole strips.
pub fn ramp_of(frames: TickFrames) -> List<F32> {
  List.filled_by(frames.round_up(strip_frames), i => F32(max(frames - i, 0)) * (1.0 / F32(frames)))
}

// Adds some strips to the start of the block, beginning at frame `start` of the tick. `ramp` is
// what's left of the tick's ramp by then.
pub simd fn Tone.add_to(self, edit block: Block, start: TickFrames, size: Strips, ramp: [F32]) {
  hint.no_inline()

  ramped: Strips = if @from == @to { 0 } else { min(ramp.size / strip_frames, size) }
  strips: Strips = if @to == Level {} { ramped } else { size }
  if strips == 0 { return }

  var run = Run { tone: self, ramped, strips }
  run.tone.phase +%= @step *% u32(start)
  sharpness = 1.0 / F32(@step)
  match @wave {
    :square => run.add(edit block, ramp, peak, phase => square(phase, sharpness))
    :pulse => run.add(edit block, ramp, peak, phase => pulse(phase, sharpness))
    :saw => run.add(edit block, ramp, peak, phase => saw(phase, sharpness))
    :triangle => run.add(edit block, ramp, 1.0, triangle)
    :sine => run.add(edit block, ramp, 1.0, sine)
    :noise => run.add(edit block, ramp, peak, noise)
  }
}

// The part of a tone that goes into one block.
type Run {
  tone: Tone,      // Its phase is that of the block's first frame.
  ramped: Strips,  // Those of the block in which the level is changing.
  strips: Strips,
}

inline fn Run.add(self, edit block: Block, ramp: [F32], top: F32, wave: fn(u32) -> F32) {
  Tone { phase, step, from, to, .. } = @tone
  (left, right) = (to.left * (1.0 / top), to.right * (1.0 / top))
  (left_gap, right_gap) = (from.left * (1.0 / top) - left, from.right * (1.0 / top) - right)
  var phases = [u32(0); strip_frames], heights = [F32(0); strip_frames]
  for k in 0..strip_frames { phases[k] = phase +% step *% u32(k) }
  for i in 0..@ramped {
    var unfinished = [F32(0); strip_frames]
    at = i * strip_frames
    for k in 0..strip_frames { unfinished[k] = ramp[at + k] }
    for k in 0..strip_frames { heights[k] = wave(phases[k]) }
    for k in 0..strip_frames {
      block.left[at + k] += heights[k] * (left + left_gap * unfinished[k])
    }

    for k in 0..strip_frames {
      block.right[at + k] += heights[k] * (right + right_gap * unfinished[k])
    }

    for k in 0..strip_frames { phases[k] +%= step *% strip_frames }
  }

  for i in @ramped..@strips {
    at = i * strip_frames
    for k in 0..strip_frames { heights[k] = wave(phases[k]) }
    for k in 0..strip_frames { block.left[at + k] += heights[k] * left }
    for k in 0..strip_frames { block.right[at + k] += heights[k] * right }
    for k in 0..strip_frames { phases[k] +%= step *% strip_frames }
  }
}

// The waves that are made from `rising` go up to this, and not to 1, which saves scaling each
// frame.
const peak: F32 = 2_147_483_648.0

// Rises from 0 to the peak in the first half of a cycle, and from -peak to 0 in the second.
inline fn rising(phase: u32) -> F32 { F32(i32.wrap(phase)) }

// It's at the peak for the first half of a cycle, and at -peak for the second.
inline fn sheer_square(phase: u32) -> F32 { F32.from_bits((phase & half_cycle) | peak_bits) }

const peak_bits = peak.bits()

// A sheer drop would fold harmonics that are too high for the sample rate back down as a whine. So
// it's rounded off for a frame on either side (this is PolyBLEP). Sharpness is 1 / step.
inline fn saw(phase: u32, sharpness: F32) -> F32 {
  plain = rising(phase)
  nearness = 1.0 - (peak - plain.abs()) * sharpness
  near = if nearness > 0.0 { nearness } else { 0.0 }
  (near * near).mul_add(sheer_square(~phase), plain)
}

inline fn square(phase: u32, sharpness: F32) -> F32 {
  saw(phase, sharpness) - saw(phase +% half_cycle, sharpness)
}

// It's at the peak for a quarter of the cycle and -1/3 of it for the rest, so that its average
// is 0.
inline fn pulse(phase: u32, sharpness: F32) -> F32 {
  (saw(phase +% quarter_cycle, sharpness) - saw(phase +% half_cycle, sharpness)) * (2.0 / 3.0)
}

inline fn triangle(phase: u32) -> F32 {
  rising(phase +% quarter_cycle).abs().mul_add(2.0 / peak, -1.0)
}

// Bends a triangle with a polynomial for sin(x * pi / 2), which is good to about a millionth.
inline fn sine(phase: u32) -> F32 {
  x = triangle(phase)
  squared = x * x
  x * (1.570791 + squared * (-0.6458926 + squared * (0.0794343 - squared * 0.0043331)))
}

inline fn noise(phase: u32) -> F32 {
  var hash = ((phase >> 16) + 1) *% 0x9e37_79b1
  hash = (hash ^ (hash >> 15)) *% 0x85eb_ca6b
  rising((hash ^ (hash >> 13)) *% 0xc2b2_ae35)
}
