// Sixteen channels side by side, so that vector instructions can move them all at once. Each lane
// does just what a Track does in track.stet, which is the plain version.

must not panic

import ./change { Change, Instruments, Lane, arpeggio, glide, instrument_part, lanes, no_effect }
import ./change { note_part, part_count, slide_down, slide_up, vibrato, volume_down, volume_part }
import ./change { given, volume_up }
import ./channel { Pitch, Ticks, max_pitch, semitone }
import ./score { Note }
import ./track { EffectKind, Parts, Track, VibratoStep, parts_of, vibrato_steps }

pub data Bank {
  pitch: [Pitch; lanes] = [60 * semitone; lanes],
  target_note: [Note; lanes] = [60; lanes],
  volume: [u8; lanes] = [0; lanes],
  vibrato_step: [VibratoStep; lanes] = [0; lanes],
  instrument: [u8; lanes] = [0; lanes],
  fade: [u8; lanes],  // The instrument's.
  effect: [EffectKind; lanes] = [0; lanes],
  arpeggio_memory: [u8; lanes] = [0; lanes],
  slide_memory: [u8; lanes] = [0; lanes],
  glide_memory: [u8; lanes] = [0; lanes],
  vibrato_memory: [u8; lanes] = [0; lanes],
  volume_memory: [u8; lanes] = [0; lanes],
  is_struck: [Bool; lanes] = [false; lanes],
}

pub spec fn Bank.has_fades_of(self, instruments: Instruments) -> Bool {
  every k in 0..lanes { @fade[k] == instruments[@instrument[k]].fade }
}

// Whether each lane has done what a Track would, from the start of one row to the start of the
// next.
pub spec fn Bank.follows(
  self,
  before: Bank,
  ticks: Ticks,
  changes: [Change],
  instruments: Instruments,
) -> Bool {
  @has_fades_of(instruments) and every k in 0..lanes {
    @track(k)
      == before.track(k).after(ticks, instruments).playing(parts_of(changes, k), instruments)
  }
}

// Passes the ticks of one row, and plays the changes of the next.
pub inline fn Bank.step(edit self, ticks: Ticks, changes: [Change], instruments: Instruments) {
  proved require @has_fades_of(instruments)
  claim @follows(old self, ticks, changes, instruments)

  @pass(ticks)
  @play(changes, instruments)
}

// Begins a row that has these changes.
inline fn Bank.play(edit self, changes: [Change], instruments: Instruments) {
  proved require @has_fades_of(instruments)
  claim @has_fades_of(instruments)
  claim every k in 0..lanes {
    @track(k) == (old self).track(k).playing(parts_of(changes, k), instruments)
  }

  if changes.is_empty() {
    (@effect, @is_struck) = ([no_effect; lanes], [false; lanes])
    return
  }

  var grid = [u16(0); part_count * lanes]
  for done, each in changes {
    invariant every slot in 0..grid.size { grid[slot] == change.in_slot(changes[..done], slot) }

    grid[each.slot] = given | each.value
  }

  prove every k in 0..lanes { cell_in(grid, k) == parts_of(changes, k) }
  @play_notes(grid, instruments)
  @choose_effects(grid)
  @remember_amounts(grid)
}

// A row's cells, with a slot for each part and lane.
type Grid = [u16; part_count * lanes]

spec fn cell_in(grid: Grid, k: Lane) -> Parts {
  [
    grid[no_effect * lanes + k],
    grid[arpeggio * lanes + k],
    grid[slide_up * lanes + k],
    grid[slide_down * lanes + k],
    grid[glide * lanes + k],
    grid[vibrato * lanes + k],
    grid[volume_up * lanes + k],
    grid[volume_down * lanes + k],
    grid[note_part * lanes + k],
    grid[instrument_part * lanes + k],
    grid[volume_part * lanes + k],
  ]
}

inline fn Bank.play_notes(edit self, grid: Grid, instruments: Instruments) {
  claim @has_fades_of(instruments)
  claim every k in 0..lanes {
    @has_note_of(k, (old self).track(k).playing(cell_in(grid, k), instruments))
  }

  for k in 0..lanes {
    @instrument[k] = or_else(grid[instrument_part * lanes + k], @instrument[k])
  }

  var full_volume = [u8(0); lanes]
  for k in 0..lanes { full_volume[k] = instruments[@instrument[k]].volume }
  for k in 0..lanes { @fade[k] = instruments[@instrument[k]].fade }

  for k in 0..lanes {
    invariant every j in 0..k {
      @has_note_of(j, (old self).track(j).playing(cell_in(grid, j), instruments))
    }

    note = grid[note_part * lanes + k]

    // A silent channel has no note to glide from.
    is_struck = (note != 0) & ((grid[glide * lanes + k] == 0) | (@volume[k] == 0))
    target_note = or_else(note, @target_note[k]) & 127
    @target_note[k] = target_note
    @pitch[k] = if is_struck { u16(target_note) * semitone } else { @pitch[k] }
    @vibrato_step[k] = if is_struck { 0 } else { @vibrato_step[k] }
    @volume[k] =
      or_else(grid[volume_part * lanes + k], if is_struck { full_volume[k] } else { @volume[k] })
    @is_struck[k] = is_struck
  }
}

spec fn Bank.has_note_of(self, k: Lane, plain: Track) -> Bool {
  @instrument[k] == plain.instrument
    and @target_note[k] == plain.target_note
    and @pitch[k] == plain.pitch
    and @vibrato_step[k] == plain.vibrato_step
    and @volume[k] == plain.volume
    and @is_struck[k] == plain.is_struck
}

inline fn Bank.choose_effects(edit self, grid: Grid) {
  claim every k in 0..lanes { @effect[k] == track.effect_of(cell_in(grid, k)) }

  for k in 0..lanes {
    var effect: EffectKind = no_effect
    for kind in arpeggio..=volume_down {
      effect = if grid[kind * lanes + k] != 0 { u8(kind) } else { effect }
    }

    @effect[k] = effect
  }
}

inline fn Bank.remember_amounts(edit self, grid: Grid) {
  claim every k in 0..lanes {
    @has_memory_of(k, (old self).track(k).remembering(cell_in(grid, k)))
  }

  for k in 0..lanes {
    slide = grid[slide_up * lanes + k] | grid[slide_down * lanes + k]
    volume_slide = grid[volume_up * lanes + k] | grid[volume_down * lanes + k]
    shake = grid[vibrato * lanes + k]
    @arpeggio_memory[k] = remembered(grid[arpeggio * lanes + k], @arpeggio_memory[k])
    @slide_memory[k] = remembered(slide, @slide_memory[k])
    @glide_memory[k] = remembered(grid[glide * lanes + k], @glide_memory[k])
    @volume_memory[k] = remembered(volume_slide, @volume_memory[k])
    @vibrato_memory[k] = remembered(shake & 0xf0, @vibrato_memory[k] & 0xf0)
      | remembered(shake & 0x0f, @vibrato_memory[k] & 0x0f)
  }
}

spec fn Bank.has_memory_of(self, k: Lane, plain: Track) -> Bool {
  @arpeggio_memory[k] == plain.arpeggio_memory
    and @slide_memory[k] == plain.slide_memory
    and @glide_memory[k] == plain.glide_memory
    and @vibrato_memory[k] == plain.vibrato_memory
    and @volume_memory[k] == plain.volume_memory
}

inline fn or_else(slot: u16, last: u8) -> u8 {
  if slot != 0 { u8.wrap(slot) } else { last }
}

inline fn remembered(slot: u16, last: u8) -> u8 {
  if u8.wrap(slot) != 0 { u8.wrap(slot) } else { last }
}

// Moves on by some ticks within the row.
inline fn Bank.pass(edit self, ticks: Ticks) {
  claim self == Bank { ..old self, pitch: @pitch, volume: @volume, vibrato_step: @vibrato_step }
  claim every k in 0..lanes { @track(k) == (old self).track_after(k, ticks) }

  for k in 0..lanes {
    (pitch, volume, step) =
      (@pitch_after(k, ticks), @volume_after(k, ticks), @vibrato_after(k, ticks))
    (@pitch[k], @volume[k], @vibrato_step[k]) = (pitch, volume, step)
  }
}

spec fn Bank.track_after(self, k: Lane, ticks: Ticks) -> Track {
  Track {
    ..@track(k),
    pitch: @pitch_after(k, ticks),
    volume: @volume_after(k, ticks),
    vibrato_step: @vibrato_after(k, ticks),
  }
}

pub inline fn Bank.pitch_after(self, k: Lane, ticks: Ticks) -> Pitch {
  (pitch, effect) = (i16(@pitch[k]), @effect[k])
  goal = if effect == glide { i16(@target_note[k]) * semitone } else { pitch }
  target = if effect == slide_up { max_pitch } else if effect == slide_down { 0 } else { goal }
  sixteenths = if effect == glide { @glide_memory[k] } else { @slide_memory[k] }

  // A move of more than the whole range goes no further, and this keeps it in 16 bits.
  distance = i16(min(u16(ticks) * sixteenths, max_pitch / 4)) * 4
  u16(min(max(target, pitch - distance), pitch + distance))
}

pub inline fn Bank.volume_after(self, k: Lane, ticks: Ticks) -> u8 {
  u8((i32(@volume[k]) + i32(ticks) * @volume_rate(k)).clamp(0, 255))
}

pub inline fn Bank.vibrato_after(self, k: Lane, ticks: Ticks) -> VibratoStep {
  u8((@vibrato_step[k] + u16(ticks) * @vibrato_rate(k)) % vibrato_steps)
}

// These two are the changes that each tick of the row makes.
pub inline fn Bank.volume_rate(self, k: Lane) -> i16 {
  rise = if @effect[k] == volume_up { i16(@volume_memory[k]) } else { 0 }
  fall = if @effect[k] == volume_down { i16(@volume_memory[k]) } else { 0 }
  rise - fall - @fade[k]
}

pub inline fn Bank.vibrato_rate(self, k: Lane) -> u8 {
  if @effect[k] == vibrato { @vibrato_memory[k] >> 4 } else { 0 }
}

pub fn Bank.track(self, k: Lane) -> Track {
  Track {
    pitch: @pitch[k],
    target_note: @target_note[k],
    volume: @volume[k],
    vibrato_step: @vibrato_step[k],
    instrument: @instrument[k],
    effect: @effect[k],
    arpeggio_memory: @arpeggio_memory[k],
    slide_memory: @slide_memory[k],
    glide_memory: @glide_memory[k],
    vibrato_memory: @vibrato_memory[k],
    volume_memory: @volume_memory[k],
    is_struck: @is_struck[k],
  }
}

pub fn Bank.restore(edit self, k: Lane, saved: Track, instruments: Instruments) {
  claim every j in 0..lanes {
    @track(j) == if j == k { saved } else { (old self).track(j) }
  }

  claim if (old self).has_fades_of(instruments) { @has_fades_of(instruments) }

  (@pitch[k], @target_note[k], @volume[k]) = (saved.pitch, saved.target_note, saved.volume)
  (@instrument[k], @fade[k]) = (saved.instrument, instruments[saved.instrument].fade)
  (@vibrato_step[k], @effect[k], @is_struck[k]) =
    (saved.vibrato_step, saved.effect, saved.is_struck)
  (@arpeggio_memory[k], @slide_memory[k]) = (saved.arpeggio_memory, saved.slide_memory)
  (@glide_memory[k], @vibrato_memory[k]) = (saved.glide_memory, saved.vibrato_memory)
  @volume_memory[k] = saved.volume_memory
}
