// Draws the waves that have edges. Rounding an edge off takes most of their arithmetic, but changes
// only the frame on either side of it. So a wave is drawn sheer, and those frames are then patched.

import ./array { array_of }
import ./tone { Heights, Phases, Strips, Tone, block_frames, half_cycle, peak, quarter_cycle }
import ./tone { strip_frames }

// With a smaller step, a phase's rounding to a float lets an edge reach a third frame.
pub const min_patched_step = 1 << 19

// With a larger one, there are so many edges that it's quicker to round every frame off.
pub const max_patched_step = 1 << 28

// A batch of patches has two frames for each of eight edges.
const max_batches = ((max_patched_step * (block_frames + 1)) >> 32) / 4 + 1
type Batches = Int where 0 <= it <= max_batches

// Patches can fall just outside the block, so there's a spare strip at each end.
const sketch_frames = block_frames + 2 * strip_frames

// Where the first of a patch's two frames is in a sketch.
type Spot = u32 where it <= sketch_frames - 2

pub type Sketch {
  heights: [F32; sketch_frames],
  patch_spots: [Spot; max_batches * strip_frames],
  patch_heights: [F32; max_batches * strip_frames],
}

pub fn Sketch.new() -> Sketch {
  Sketch {
    heights: [0.0; sketch_frames],
    patch_spots: [0; max_batches * strip_frames],
    patch_heights: [0.0; max_batches * strip_frames],
  }
}

pub inline fn Sketch.height(self, frame: Int) -> F32 {
  require 0 <= frame < block_frames

  @heights[strip_frames + frame]
}

// The tone has to be a square, a pulse or a saw.
pub inline fn Sketch.draw(edit self, sound: Tone, strips: Strips) {
  Tone { phase, step, .. } = sound
  sharpness = 1.0 / F32(step)
  if not (min_patched_step <= step <= max_patched_step) {
    match sound.wave {
      :square => @fill(phase, step, strips, at => tone.square(at, sharpness))
      :pulse => @fill(phase, step, strips, at => tone.pulse(at, sharpness))
      else => @fill(phase, step, strips, at => tone.saw(at, sharpness))
    }

    return
  }

  // Finding a patch is a long chain of steps, which the processor gets through during the fill.
  var batches: Batches = 0
  match sound.wave {
    :square => {
      batches = @find_patches(square_edges, sound, strips, sharpness)
      @fill(phase, step, strips, tone.sheer_square)
    }
    :pulse => {
      batches = @find_patches(pulse_edges, sound, strips, sharpness)
      @fill(phase +% quarter_cycle, step, strips, tone.sheer_pulse)
    }
    else => {
      batches = @find_patches(saw_edges, sound, strips, sharpness)
      @fill(phase, step, strips, tone.rising)
    }
  }

  for batch in 0..batches {
    for edge in 0..strip_frames / 2 {
      from = batch * strip_frames + 2 * edge
      to = Int(@patch_spots[from])
      @heights[to..to + 2].copy_from(@patch_heights[from..from + 2])
    }
  }
}

inline fn Sketch.fill(edit self, phase: u32, step: u32, strips: Strips, wave: fn(u32) -> F32) {
  var phases = tone.strip_of_phases(phase, step)
  for i in 0..strips {
    for k in 0..strip_frames { @heights[(i + 1) * strip_frames + k] = wave(phases[k]) }
    for k in 0..strip_frames { phases[k] +%= step *% strip_frames }
  }
}

// Near an edge, a square or a pulse is the saw that drops there, less a sheer one that's `lead`
// ahead of it, times a scale.
type Edge { phase: u32, lead: u32, scale: F32 }

// Eight edges in a row, with a lane for the frame before each and one for the frame after.
type Edges {
  per_cycle: Int,
  cycles: Heights,  // The whole cycles since the first edge.
  phases: Phases,
  leads: Phases,
  scales: Heights,
}

fn edges_of(cycle: [Edge]) -> Edges {
  require not cycle.is_empty()

  Edges {
    per_cycle: cycle.size,
    cycles: array_of(F32(0), k => F32(k / 2 / cycle.size)),
    phases: array_of(u32(0), k => cycle[k / 2 % cycle.size].phase),
    leads: array_of(u32(0), k => cycle[k / 2 % cycle.size].lead),
    scales: array_of(F32(0), k => cycle[k / 2 % cycle.size].scale),
  }
}

const saw_edges = edges_of([Edge { phase: half_cycle, lead: 0, scale: 1.0 }])

const square_edges = edges_of([
  Edge { phase: 0, lead: half_cycle, scale: -1.0 },
  Edge { phase: half_cycle, lead: half_cycle, scale: 1.0 },
])

const pulse_edges = edges_of([
  Edge { phase: 0, lead: 3 * quarter_cycle, scale: -tone.pulse_scale },
  Edge { phase: quarter_cycle, lead: quarter_cycle, scale: tone.pulse_scale },
])

const sides: Phases = array_of(u32(0), k => u32(k % 2))

// Works out the patches, and returns how many batches they fill. The last may go past the end.
inline fn Sketch.find_patches(
  edit self,
  edges: Edges,
  sound: Tone,
  strips: Strips,
  sharpness: F32,
) -> Batches {
  require sound.step <= max_patched_step

  // An edge that's just before the block rounds its first frame, so counting starts a frame early.
  step = sound.step
  origin = sound.phase -% step
  cycles_per_batch = strip_frames / 2 / edges.per_cycle
  batches: Batches = ((Int(step) * (strips * strip_frames + 1)) >> 32) / cycles_per_batch + 1
  period = 2.0 * peak * sharpness
  var cycles = [F32(0); strip_frames]
  for k in 0..strip_frames {
    cycles[k] = tone.rising((edges.phases[k] -% origin) >> 1).mul_add(1.0 / peak, edges.cycles[k])
  }

  for batch in 0..batches {
    var spots: [Spot; strip_frames] = [0; strip_frames], heights = [F32(0); strip_frames]
    for k in 0..strip_frames {
      // Floats find the frame that's nearest to the edge, and its phase says which side it's on.
      nearest = u32(cycles[k].mul_add(period, 0.5).to_int_clamped(0, block_frames + 2))
      past_edge = (origin -% edges.phases[k]) +% step *% nearest
      is_before = i32.wrap(past_edge) < 0
      before = if is_before { past_edge } else { past_edge -% step }
      spots[k] = nearest + if is_before { strip_frames - 1 } else { strip_frames - 2 }
      at = before +% (half_cycle +% step *% sides[k])
      heights[k] = if edges.per_cycle == 1 {
        tone.saw(at, sharpness)
      } else {
        (tone.saw(at, sharpness) - tone.rising(at +% edges.leads[k])) * edges.scales[k]
      }

      cycles[k] += F32(cycles_per_batch)
    }

    for k in 0..strip_frames { @patch_spots[batch * strip_frames + k] = spots[k] }
    for k in 0..strip_frames { @patch_heights[batch * strip_frames + k] = heights[k] }
  }

  batches
}
