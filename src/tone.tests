import math { tau }

const full = Level { left: 1.0, right: 1.0 }

fn steady(wave: Wave, frequency: F64) -> Tone {
  step = step_for(wave, frequency) else panic("the tests' notes are low enough")
  Tone { wave, step, from: full, to: full }
}

fn mixed(tone: Tone, start: TickFrames, frames: TickFrames) -> Block {
  var block = Block {}
  tone.add_to(edit block, start, frames / strip_frames, ramp_of(16)[min(start, 16)..])
  block
}

// The waves as a textbook has them, for a phase from 0 to 1.
fn plain_wave(wave: Wave, phase: F64) -> F64 {
  match wave {
    :square => if phase < 0.5 { 1.0 } else { -1.0 }
    :pulse => if phase < 0.25 { 1.0 } else { -1.0 / 3.0 }
    :saw => if phase < 0.5 { 2.0 * phase } else { 2.0 * phase - 2.0 }
    :triangle => (tau * phase).sin().asin() * 4.0 / tau
    :sine => (tau * phase).sin()
    :noise => panic("noise has no shape")
  }
}

test "each wave has its shape, away from its edges" {
  wave = each(Wave.square, :pulse, :saw, :triangle, :sine)
  for i, sample in mixed(steady(wave, 1.0 / 256.0), 0, 256).left[..256] {
    if i % 64 != 0 {
      expect F64(sample).is_near(plain_wave(wave, F64(i) / 256.0), 0.00001)
    }
  }
}

test "a frame that falls on an edge is halfway up it" {
  block = mixed(steady(:square, 1.0 / 256.0), 0, 256)
  expect block.left[0] == 0.0 and block.left[128] == 0.0
}

test "no wave goes past its level" (wave: Wave, phase: u32, step: u32) {
  tone = Tone { wave, phase, step: max(step / 2, 1), from: full, to: full }
  expect mixed(tone, 0, 256).left.all(sample => sample.abs() <= 1.00001)
}

test "noise is centered, and has no likeness to its last value" {
  samples = mixed(steady(:noise, 1.0 / 16.0), 0, 256).left
  var sum = F32(0), power = F32(0), likeness = F32(0)
  for i in 1..256 {
    sum += samples[i]
    power += samples[i] * samples[i]
    likeness += samples[i] * samples[i - 1]
  }

  expect sum.abs() < 25.0 and 70.0 < power < 100.0 and likeness.abs() < 15.0
}

test "the level ramps in each speaker, and then holds" {
  // A square wave this slow stays high.
  tone = Tone {
    phase: quarter_cycle,
    step: 1,
    from: Level { left: 16.0 },
    to: Level { right: 32.0 },
  }

  block = mixed(tone, 0, 32)
  expect [0, 4, 16, 31, 32].map(i => (block.left[i], block.right[i]))
    == [(16.0, 0.0), (12.0, 8.0), (0.0, 32.0), (0.0, 32.0), (0.0, 0.0)]
}

test "a tick sounds the same from any strip on" (wave: Wave, skipped: Strips) {
  start = skipped * strip_frames
  size = block_frames - start
  tone = Tone { ..steady(wave, 0.013), from: Level {} }
  expect mixed(tone, start, size).left[..size] == mixed(tone, 0, block_frames).left[start..]
}

test "a note that's too high for the sample rate has no step, unless it's noise" {
  expect step_for(:sine, 0.25) == 1 << 30 and step_for(:sine, 0.5) is none
  expect step_for(:noise, 1.5) is not none
}
