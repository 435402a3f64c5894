import math { tau }
import random
import ./plain
import ./score { Wave }
import ./sketch { max_patched_step, min_patched_step }
import ./tone { block_strips, half_cycle, step_for }

const full = Level { left: 1.0, right: 1.0 }

fn steady(wave: Wave, frequency: F64) -> Tone {
  step = step_for(wave is :noise, frequency)
  Tone { wave, step, from: full, to: full }
}

// Returns a mixer that has just this tone in its block.
fn mixed(sound: Tone, start: TickFrames, frames: TickFrames) -> Mixer {
  var mixer = Mixer.new(16)
  _ = mixer.begin(start, start + frames)
  mixer.add(sound)
  mixer
}

// The waves as a textbook has them, for a phase from 0 to 1.
fn plain_wave(wave: Wave, phase: F64) -> F64 {
  match wave {
    :square => if phase < 0.5 { 1.0 } else { -1.0 }
    :pulse => if phase < 0.25 { 1.0 } else { -1.0 / 3.0 }
    :saw => if phase < 0.5 { 2.0 * phase } else { 2.0 * phase - 2.0 }
    :triangle => (tau * phase).sin().asin() * 4.0 / tau
    :sine => (tau * phase).sin()
    :noise => panic("noise has no shape")
  }
}

test "each wave has its shape, away from its edges" {
  wave = each(Wave.square, :pulse, :saw, :triangle, :sine)
  for i, sample in mixed(steady(wave, 1.0 / 256.0), 0, 256).left[..256] {
    if i % 64 != 0 {
      expect F64(sample).is_near(plain_wave(wave, F64(i) / 256.0), 0.00001)
    }
  }
}

test "a frame that falls on an edge is halfway up it" {
  block = mixed(steady(:square, 1.0 / 256.0), 0, 256)
  expect block.left[0] == 0.0 and block.left[128] == 0.0
}

test "no wave goes past its level" (wave: Wave, phase: u32, step: u32) {
  sound = Tone { wave, phase, step: max(step / 2, 1), from: full, to: full }
  expect mixed(sound, 0, 256).left.all(sample => sample.abs() <= 1.00001)
}

test "noise is centered, and has no likeness to its last value" {
  samples = mixed(steady(:noise, 1.0 / 16.0), 0, 256).left
  var sum = F32(0), power = F32(0), likeness = F32(0)
  for i in 1..256 {
    sum += samples[i]
    power += samples[i] * samples[i]
    likeness += samples[i] * samples[i - 1]
  }

  expect sum.abs() < 25.0 and 70.0 < power < 100.0 and likeness.abs() < 15.0
}

test "the level ramps in each speaker, and then holds" {
  // A square wave this slow stays high.
  sound = Tone {
    phase: quarter_cycle,
    step: 1,
    from: Level { left: 16.0 },
    to: Level { right: 32.0 },
  }

  block = mixed(sound, 0, 32)
  expect [0, 4, 16, 31, 32].map(i => (block.left[i], block.right[i]))
    == [(16.0, 0.0), (12.0, 8.0), (0.0, 32.0), (0.0, 32.0), (0.0, 0.0)]
}

test "a tick sounds the same from any strip on" (wave: Wave, skipped: Strips) {
  start = skipped * strip_frames
  size = block_frames - start
  sound = Tone { ..steady(wave, 0.013), from: Level {} }
  expect mixed(sound, start, size).left[..size] == mixed(sound, 0, block_frames).left[start..]
}

test "a note that's too high for the sample rate has no step, unless it's noise" {
  expect step_for(false, 0.25) == 1 << 30 and step_for(false, 0.5) == 0
  expect step_for(true, 1.5) > 0
}

// Whether the mixer's heights are exactly the plain ones, before they're rounded to samples.
fn is_exact(wave: Wave, phase: u32, step: u32, strips: Strips = block_strips) -> Bool {
  heights = mixed(Tone { wave, phase, step, from: full, to: full }, 0, strips * strip_frames).left
  every i in 0..strips * strip_frames {
    heights[i] == plain.height(wave, phase +% step *% u32(i), step)
  }
}

test "every height is the plain version's" (wave: Wave, seed: u32, strips: Strips) {
  var rng = random.new(seed)
  step = max(u32(rng.below(half_cycle)) >> rng.below(24), 1)
  expect is_exact(wave, u32(rng.below(1 << 32)), step, strips)
}

test "heights are the plain version's when an edge is on or just beside a frame" (seed: u32) {
  var rng = random.new(seed)
  step = u32(min_patched_step + (rng.below(max_patched_step) >> rng.below(12)))
  frame = rng.choice([-1, 0, 1, rng.below(block_frames), block_frames - 1, block_frames]) else 0
  edge = quarter_cycle * u32(rng.below(3))
  phase = edge +% u32.wrap(rng.below(5) - 2) *% (u32(1) << rng.below(7)) -% step *% u32.wrap(frame)
  for wave in [Wave.square, :pulse, :saw] { expect is_exact(wave, phase, step) }
}

test "heights are the plain version's on both sides of each step at which the method changes" {
  wave = each(Wave.square, :pulse, :saw, :noise)
  for limit in [min_patched_step, max_patched_step, max_slow_noise_step] {
    for step in limit - 1..=limit + 1 {
      for phase in [0, half_cycle - 65, u32.max_value() - 3_000_000] {
        expect is_exact(wave, phase, u32(step))
      }
    }
  }
}

test "a finished block leaves nothing behind for the next" {
  loud = Level { left: 999.0, right: 999.0 }
  var mixer = mixed(Tone { ..steady(:saw, 0.01), to: loud }, 0, block_frames)
  mixer.finish()
  expect mixer.samples.any(sample => sample != 0)
  _ = mixer.begin(0, block_frames)
  mixer.finish()
  expect mixer.samples.all(sample => sample == 0)
}

test "a tone is multiplied by its share in each frame" (wave: Wave, is_muted: Bool, seed: u32) {
  var rng = random.new(seed)
  (first, whole) = (rng.below(50), 16 + rng.below(753))
  share = Share { parts: u16(rng.choice([0, whole, rng.below(whole)]) else 0), whole, is_muted }
  sound = Tone { ..steady(wave, rng.float() / 4.0 + 0.0001), from: Level { right: 2.0 } }
  unscaled = mixed(sound, first, 800)

  var mixer = Mixer.new(16)
  _ = mixer.begin(first, first + 800)
  mixer.add_share(sound, share)
  for frame in 0..800 {
    (at, now) = (first - mixer.start + frame, share.after(frame))
    fraction = F64(now.parts) / F64(whole)

    // It's exact as soon as the share stops.
    slack = if now.is_moving() { 0.000001 } else { 0.0 }
    expect (F64(mixer.left[at]) - F64(unscaled.left[at]) * fraction).abs() <= slack
    expect (F64(mixer.right[at]) - F64(unscaled.right[at]) * fraction).abs() <= slack
  }
}
