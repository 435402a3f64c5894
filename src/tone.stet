// The oscillators. A sample depends only on its tone and on how far into the tick it is, so a tick
// sounds the same in whatever pieces it's mixed.
//
// The samples are exactly those of src/plain.tests. So a sum or a product may be scaled by a power
// of two, or fused with an exact one, but not otherwise fused or reordered.

import ./array { array_of }
import ./score { Wave }

// The peak of a wave in each speaker, in the units of a 16-bit sample.
pub data Level { left: F32 = 0.0, right: F32 = 0.0 }

// One oscillator during one tick. A phase is a fraction of a cycle, in 2^32nds, and wraps.
pub data Tone {
  wave: Wave = :square,
  phase: u32 = 0,  // At the start of the tick.
  step: u32 = 0,   // How far the phase moves with each frame.

  // A sudden change of level would click, so the tick begins with a short ramp.
  from: Level = Level {},
  to: Level = Level {},
}

// A number of frames within a tick. The longest tick has 30,000.
pub type TickFrames = Int where 0 <= it <= 30_000

pub const quarter_cycle: u32 = 1 << 30
pub const half_cycle: u32 = 1 << 31

// Noise takes 16 random values in a cycle of its note. Its phase runs this much slower than the
// note's, so that it goes through 65,536 values before they come again.
const noise_slowdown = 4096.0

// Returns the step for a frequency, which is given in cycles a frame. It's 0 for a note that's too
// high for the sample rate, which would otherwise be heard as some other note.
pub inline fn step_for(is_noise: Bool, frequency: F64) -> u32 {
  cycle = if is_noise { 4_294_967_296.0 / noise_slowdown } else { 4_294_967_296.0 }
  step = (frequency * cycle).round()
  u32((if step < F64(half_cycle) { step } else { 0.0 }).to_int_clamped(0, half_cycle - 1))
}

// The waves that are made from `rising` go up to this, and not 1, which saves scaling each frame.
pub const peak: F32 = 2_147_483_648.0
const peak_bits = peak.bits()

// Rises from 0 to the peak in the first half of a cycle, and from -peak to 0 in the second.
pub inline fn rising(phase: u32) -> F32 { F32(i32.wrap(phase)) }

// A sheer drop would fold harmonics that are too high for the sample rate back down as a whine. So
// it's rounded off for a frame on either side (this is PolyBLEP). Sharpness is 1 / step.
pub inline fn saw(phase: u32, sharpness: F32) -> F32 {
  plain = rising(phase)
  nearness = 1.0 - (peak - plain.abs()) * sharpness
  near = if nearness > 0.0 { nearness } else { 0.0 }
  (near * near).mul_add(sheer_square(~phase), plain)
}

pub inline fn square(phase: u32, sharpness: F32) -> F32 {
  saw(phase, sharpness) - saw(phase +% half_cycle, sharpness)
}

// This is `square` away from its edges, where the two saws' rounding errors are too small to show.
pub inline fn sheer_square(phase: u32) -> F32 { F32.from_bits((phase & half_cycle) | peak_bits) }

pub const pulse_scale: F32 = 2.0 / 3.0

// It's at the peak for a quarter of the cycle and -1/3 of it for the rest, so its average is 0.
pub inline fn pulse(phase: u32, sharpness: F32) -> F32 {
  (saw(phase +% quarter_cycle, sharpness) - saw(phase +% half_cycle, sharpness)) * pulse_scale
}

// The next three take a phase that's a quarter of a cycle ahead, so that loops can add that once.
pub inline fn sheer_pulse(ahead: u32) -> F32 {
  (rising(ahead) - rising(ahead +% quarter_cycle)) * pulse_scale
}

pub inline fn triangle(ahead: u32) -> F32 { rising(ahead).abs().mul_add(2.0 / peak, -1.0) }

// Bends a triangle with a polynomial for sin(x * pi / 2), which is good to about a millionth.
pub inline fn sine(ahead: u32) -> F32 {
  x = triangle(ahead)
  squared = x * x
  x * (1.570791 + squared * (-0.6458926 + squared * (0.0794343 - squared * 0.0043331)))
}

pub inline fn noise(phase: u32) -> F32 {
  var hash = ((phase >> 16) + 1) *% 0x9e37_79b1
  hash = (hash ^ (hash >> 15)) *% 0x85eb_ca6b
  rising((hash ^ (hash >> 13)) *% 0xc2b2_ae35)
}

// Sound is made in strips of 16 frames, which are one or two vectors.
pub const strip_frames = 16
pub type Phases = [u32; strip_frames]
pub type Heights = [F32; strip_frames]

// At 48 kHz, a block has room for a whole tick at any tempo from 79 up.
pub const block_strips = 96
pub const block_frames = block_strips * strip_frames
pub type Strips = Int where 0 <= it <= block_strips

pub inline fn strip_of_phases(first: u32, step: u32) -> Phases {
  array_of(u32(0), k => first +% step *% u32(k))
}
