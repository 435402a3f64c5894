// Sixteen channels side by side, so that vector instructions can move them all at once. Each lane
// does just what a Channel does in channel.stet, which is the plain version.

import ./change { Change, Instruments, Lane, arpeggio, glide, instrument_part, lanes, no_effect }
import ./change { note_part, part_count, slide_down, slide_up, vibrato, volume_down, volume_part }
import ./change { volume_up }
import ./channel { Channel, Memory, Pitch, Ticks, max_pitch, semitone }
import ./score { Effect, Note }

pub type EffectKind = u8 where it <= volume_down

// A vibrato's phase only moves in 64ths of a cycle.
pub const vibrato_steps = 64
pub type VibratoStep = u8 where it < vibrato_steps

pub data Bank {
  pitch: [Pitch; lanes] = [60 * semitone; lanes],
  target_note: [Note; lanes] = [60; lanes],
  volume: [u8; lanes] = [0; lanes],
  vibrato_step: [VibratoStep; lanes] = [0; lanes],
  instrument: [u8; lanes] = [0; lanes],
  fade: [u8; lanes],  // The instrument's.

  // An effect's amount is always the one in its memory. Those with two have a nibble for each.
  effect: [EffectKind; lanes] = [0; lanes],
  arpeggio_memory: [u8; lanes] = [0; lanes],
  slide_memory: [u8; lanes] = [0; lanes],
  glide_memory: [u8; lanes] = [0; lanes],
  vibrato_memory: [u8; lanes] = [0; lanes],
  volume_memory: [u8; lanes] = [0; lanes],
  is_struck: [Bool; lanes] = [false; lanes],
}

// Marks a slot of the grid that has a change, above its value.
const given: u16 = 0x100

// Begins a row that has these changes.
pub inline fn Bank.play(edit self, changes: [Change], instruments: Instruments) {
  if changes.is_empty() {
    (@effect, @is_struck) = ([no_effect; lanes], [false; lanes])
    return
  }

  var grid = [u16(0); part_count * lanes]
  for each in changes { grid[each.slot] = given | each.value }

  for k in 0..lanes {
    @instrument[k] = or_else(grid[instrument_part * lanes + k], @instrument[k])
  }

  var full_volume = [u8(0); lanes]
  for k in 0..lanes { full_volume[k] = instruments[@instrument[k]].volume }
  for k in 0..lanes { @fade[k] = instruments[@instrument[k]].fade }

  for k in 0..lanes {
    note = grid[note_part * lanes + k]

    // A silent channel has no note to glide from.
    is_struck = (note != 0) & ((grid[glide * lanes + k] == 0) | (@volume[k] == 0))
    target_note = or_else(note, @target_note[k]) & 127
    @target_note[k] = target_note
    @pitch[k] = if is_struck { u16(target_note) * semitone } else { @pitch[k] }
    @vibrato_step[k] = if is_struck { 0 } else { @vibrato_step[k] }
    @volume[k] =
      or_else(grid[volume_part * lanes + k], if is_struck { full_volume[k] } else { @volume[k] })
    @is_struck[k] = is_struck
  }

  for k in 0..lanes {
    var effect: EffectKind = no_effect
    for kind in arpeggio..=volume_down {
      effect = if grid[kind * lanes + k] != 0 { u8(kind) } else { effect }
    }

    @effect[k] = effect
  }

  for k in 0..lanes {
    slide = grid[slide_up * lanes + k] | grid[slide_down * lanes + k]
    volume_slide = grid[volume_up * lanes + k] | grid[volume_down * lanes + k]
    shake = grid[vibrato * lanes + k]
    @arpeggio_memory[k] = remembered(grid[arpeggio * lanes + k], @arpeggio_memory[k])
    @slide_memory[k] = remembered(slide, @slide_memory[k])
    @glide_memory[k] = remembered(grid[glide * lanes + k], @glide_memory[k])
    @volume_memory[k] = remembered(volume_slide, @volume_memory[k])
    @vibrato_memory[k] = remembered(shake & 0xf0, @vibrato_memory[k] & 0xf0)
      | remembered(shake & 0x0f, @vibrato_memory[k] & 0x0f)
  }
}

inline fn or_else(slot: u16, last: u8) -> u8 {
  if slot != 0 { u8.wrap(slot) } else { last }
}

inline fn remembered(slot: u16, last: u8) -> u8 {
  if u8.wrap(slot) != 0 { u8.wrap(slot) } else { last }
}

// Moves on by some ticks within the row.
pub inline fn Bank.pass(edit self, ticks: Ticks) {
  for k in 0..lanes {
    (pitch, volume, step) =
      (@pitch_after(k, ticks), @volume_after(k, ticks), @vibrato_after(k, ticks))
    (@pitch[k], @volume[k], @vibrato_step[k]) = (pitch, volume, step)
  }
}

pub inline fn Bank.pitch_after(self, k: Lane, ticks: Ticks) -> Pitch {
  (pitch, effect) = (i16(@pitch[k]), @effect[k])
  goal = if effect == glide { i16(@target_note[k]) * semitone } else { pitch }
  target = if effect == slide_up { max_pitch } else if effect == slide_down { 0 } else { goal }
  sixteenths = if effect == glide { @glide_memory[k] } else { @slide_memory[k] }

  // A move of more than the whole range goes no further, and this keeps it in 16 bits.
  distance = i16(min(u16(ticks) * sixteenths, max_pitch / 4)) * 4
  u16(min(max(target, pitch - distance), pitch + distance))
}

pub inline fn Bank.volume_after(self, k: Lane, ticks: Ticks) -> u8 {
  u8((i32(@volume[k]) + i32(ticks) * @volume_rate(k)).clamp(0, 255))
}

pub inline fn Bank.vibrato_after(self, k: Lane, ticks: Ticks) -> VibratoStep {
  u8((@vibrato_step[k] + u16(ticks) * @vibrato_rate(k)) % vibrato_steps)
}

// These three are the changes that each tick of the row makes.
pub inline fn Bank.volume_rate(self, k: Lane) -> i16 {
  rise = if @effect[k] == volume_up { i16(@volume_memory[k]) } else { 0 }
  fall = if @effect[k] == volume_down { i16(@volume_memory[k]) } else { 0 }
  rise - fall - @fade[k]
}

pub inline fn Bank.vibrato_rate(self, k: Lane) -> u8 {
  if @effect[k] == vibrato { @vibrato_memory[k] >> 4 } else { 0 }
}

// It leaves out a glide, whose direction depends on the pitch.
pub fn Bank.slide_rate(self, k: Lane) -> Int {
  direction = Int(@effect[k] == slide_up) - Int(@effect[k] == slide_down)
  direction * @slide_memory[k] * (semitone / 16)
}

// One lane by itself, so that a checkpoint needn't keep the spare ones.
pub type Saved {
  pitch: Pitch,
  target_note: Note,
  volume: u8,
  vibrato_step: VibratoStep,
  instrument: u8,
  effect: EffectKind,
  is_struck: Bool,
  memory: [u8; 5],
}

pub fn Bank.save(self, k: Lane) -> Saved {
  Saved {
    pitch: @pitch[k],
    target_note: @target_note[k],
    volume: @volume[k],
    vibrato_step: @vibrato_step[k],
    instrument: @instrument[k],
    effect: @effect[k],
    is_struck: @is_struck[k],
    memory: [
      @arpeggio_memory[k],
      @slide_memory[k],
      @glide_memory[k],
      @vibrato_memory[k],
      @volume_memory[k],
    ],
  }
}

pub fn Bank.restore(edit self, k: Lane, saved: Saved, instruments: Instruments) {
  (@pitch[k], @target_note[k], @volume[k]) = (saved.pitch, saved.target_note, saved.volume)
  (@instrument[k], @fade[k]) = (saved.instrument, instruments[saved.instrument].fade)
  (@vibrato_step[k], @effect[k], @is_struck[k]) =
    (saved.vibrato_step, saved.effect, saved.is_struck)
  (@arpeggio_memory[k], @slide_memory[k]) = (saved.memory[0], saved.memory[1])
  (@glide_memory[k], @vibrato_memory[k]) = (saved.memory[2], saved.memory[3])
  @volume_memory[k] = saved.memory[4]
}

pub fn Bank.channel(self, k: Lane, instruments: Instruments) -> Channel {
  memory = Memory {
    arpeggio: (@arpeggio_memory[k] / 16, @arpeggio_memory[k] % 16),
    slide: @slide_memory[k],
    glide: @glide_memory[k],
    vibrato_rate: @vibrato_memory[k] / 16,
    vibrato_depth: @vibrato_memory[k] % 16,
    volume_slide: @volume_memory[k],
  }

  effect: Effect? = match @effect[k] {
    change.arpeggio => :arpeggio(memory.arpeggio.0, memory.arpeggio.1)
    change.slide_up => :slide_up(memory.slide)
    change.slide_down => :slide_down(memory.slide)
    change.glide => :glide(memory.glide)
    change.vibrato => :vibrato(memory.vibrato_rate, memory.vibrato_depth)
    change.volume_up => :volume_up(memory.volume_slide)
    change.volume_down => :volume_down(memory.volume_slide)
    else => none
  }

  Channel {
    instrument: instruments[@instrument[k]],
    pitch: @pitch[k],
    glide_target: u16(@target_note[k]) * semitone,
    volume: @volume[k],
    vibrato_phase: 4 * @vibrato_step[k],
    memory,
    effect,
    is_struck: @is_struck[k],
  }
}
