// One channel by itself, in the form that a lane of a Bank has. This defines what playing from the
// start gives a channel, and the vector code in bank.stet is proved to do the same. So the two have
// to stay separate, however alike they look.

must not panic

import ./change { Change, Instruments, Lane, arpeggio, glide, instrument_part, lanes, no_effect }
import ./change { given, note_part, part_count, slide_down, slide_up, vibrato, volume_down }
import ./change { volume_part, volume_up }
import ./channel { Channel, Memory, Pitch, Ticks, max_pitch, semitone }
import ./flow { Flow }
import ./score { Effect, Note }
import ./sheet { Sheet }

pub type EffectKind = u8 where it <= volume_down

// A vibrato's phase only moves in 64ths of a cycle.
pub const vibrato_steps = 64
pub type VibratoStep = u8 where it < vibrato_steps

pub data Track {
  pitch: Pitch = 60 * semitone,
  target_note: Note = 60,
  volume: u8 = 0,
  vibrato_step: VibratoStep = 0,
  instrument: u8 = 0,

  // An effect's amount is always the one in its memory. Those with two have a nibble for each.
  effect: EffectKind = no_effect,
  arpeggio_memory: u8 = 0,
  slide_memory: u8 = 0,
  glide_memory: u8 = 0,
  vibrato_memory: u8 = 0,
  volume_memory: u8 = 0,
  is_struck: Bool = false,
}

// A cell, with a slot for each part that it might have.
pub type Parts = [u16; part_count]

pub fn parts_of(changes: [Change], lane: Lane) -> Parts {
  claim never panics
  claim every part in 0..part_count { result[part] == change.in_slot(changes, part * lanes + lane) }

  var parts = [u16(0); part_count]
  for each in changes {
    if each.lane() == lane { parts[each.part()] = given | each.value }
  }

  parts
}

// What a row says to one of the song's channels.
pub fn cell_at(sheet: Sheet, row: Flow, number: u8) -> Parts {
  proved require row.is_in(sheet) and number < sheet.channel_count

  parts_of(sheet.changes_at(row.place, number / lanes), number % lanes)
}

// Returns the track at the start of a row that has this cell.
pub fn Track.playing(self, cell: Parts, instruments: Instruments) -> Track {
  instrument = value_or(cell[instrument_part], @instrument)
  target_note = value_or(cell[note_part], @target_note) & 127
  is_struck = @is_struck_by(cell)
  Track {
    ..@remembering(cell),
    pitch: if is_struck { u16(target_note) * semitone } else { @pitch },
    target_note,
    volume: value_or(
      cell[volume_part],
      if is_struck { instruments[instrument].volume } else { @volume },
    ),
    vibrato_step: if is_struck { 0 } else { @vibrato_step },
    instrument,
    effect: effect_of(cell),
    is_struck,
  }
}

// A silent channel has no note to glide from.
pub fn Track.is_struck_by(self, cell: Parts) -> Bool {
  cell[note_part] != 0 and (cell[glide] == 0 or @volume == 0)
}

pub fn Track.remembering(self, cell: Parts) -> Track {
  Track {
    ..self,
    arpeggio_memory: amount_or(cell[arpeggio], @arpeggio_memory),
    slide_memory: amount_or(cell[slide_up] | cell[slide_down], @slide_memory),
    glide_memory: amount_or(cell[glide], @glide_memory),
    vibrato_memory: amount_or(cell[vibrato] & 0xf0, @vibrato_memory & 0xf0)
      | amount_or(cell[vibrato] & 0x0f, @vibrato_memory & 0x0f),
    volume_memory: amount_or(cell[volume_up] | cell[volume_down], @volume_memory),
  }
}

fn value_or(slot: u16, last: u8) -> u8 {
  if slot != 0 { u8.wrap(slot) } else { last }
}

fn amount_or(slot: u16, last: u8) -> u8 {
  if u8.wrap(slot) != 0 { u8.wrap(slot) } else { last }
}

pub fn effect_of(cell: Parts) -> EffectKind {
  var effect: EffectKind = no_effect
  for kind in arpeggio..=volume_down {
    if cell[kind] != 0 { effect = u8(kind) }
  }

  effect
}

// Returns the track as it is some ticks later in the same row.
pub fn Track.after(self, ticks: Ticks, instruments: Instruments) -> Track {
  reach = @pitch_reach(ticks)
  Track {
    ..self,
    pitch: u16(min(max(@pitch_goal(), @pitch - reach), @pitch + reach)),
    volume: u8((@volume + @volume_move(ticks, instruments)).clamp(0, 255)),
    vibrato_step: u8((@vibrato_step + @vibrato_move(ticks)) % vibrato_steps),
  }
}

// The pitch that the row's effect moves toward, if it has any reach.
pub fn Track.pitch_goal(self) -> Int {
  if @effect == glide {
    Int(@target_note) * semitone
  } else if @effect == slide_up {
    max_pitch
  } else {
    0
  }
}

// These three say how far some ticks would move the track, if it had no limits.
pub fn Track.pitch_reach(self, ticks: Ticks) -> Int {
  if not (slide_up <= @effect <= glide) { return 0 }
  sixteenths = if @effect == glide { @glide_memory } else { @slide_memory }
  ticks * sixteenths * (semitone / 16)
}

pub fn Track.volume_move(self, ticks: Ticks, instruments: Instruments) -> Int {
  rise = if @effect == volume_up { Int(@volume_memory) } else { 0 }
  fall = if @effect == volume_down { Int(@volume_memory) } else { 0 }
  ticks * (rise - fall - instruments[@instrument].fade)
}

fn Track.vibrato_move(self, ticks: Ticks) -> Int {
  if @effect == vibrato { ticks * (@vibrato_memory / 16) } else { 0 }
}

pub fn Track.channel(self, instruments: Instruments) -> Channel {
  memory = Memory {
    arpeggio: (@arpeggio_memory / 16, @arpeggio_memory % 16),
    slide: @slide_memory,
    glide: @glide_memory,
    vibrato_rate: @vibrato_memory / 16,
    vibrato_depth: @vibrato_memory % 16,
    volume_slide: @volume_memory,
  }

  effect: Effect? = match @effect {
    change.arpeggio => :arpeggio(memory.arpeggio.0, memory.arpeggio.1)
    change.slide_up => :slide_up(memory.slide)
    change.slide_down => :slide_down(memory.slide)
    change.glide => :glide(memory.glide)
    change.vibrato => :vibrato(memory.vibrato_rate, memory.vibrato_depth)
    change.volume_up => :volume_up(memory.volume_slide)
    change.volume_down => :volume_down(memory.volume_slide)
    else => none
  }

  Channel {
    instrument: instruments[@instrument],
    pitch: @pitch,
    glide_target: u16(@target_note) * semitone,
    volume: @volume,
    vibrato_phase: 4 * @vibrato_step,
    memory,
    effect,
    is_struck: @is_struck,
  }
}

// Ticks move a track just as they move the Channel that a player shows for it.
pub proof fn moves_like_a_channel(track: Track, ticks: Ticks, instruments: Instruments) {
  claim track.after(ticks, instruments).channel(instruments)
    == track.channel(instruments).after(ticks)
}

// What playing from the start gives one of the song's channels, at the start of a row.
pub spec fn of_row(sheet: Sheet, number: u8, row: Int) -> Track {
  require number < sheet.channel_count

  now = flow.of_row(sheet, row) else return Track {}
  before = if row > 0 and flow.of_row(sheet, row - 1) is some(last) {
    of_row(sheet, number, row - 1).after(last.speed, sheet.instruments)
  } else {
    Track {}
  }

  before.playing(cell_at(sheet, now, number), sheet.instruments)
}

// If a channel and the control state are the same on two rows, so they are as far after each.
pub proof fn go_on_alike(sheet: Sheet, number: u8, a: Int, b: Int, rows: Int) {
  require number < sheet.channel_count, a >= 0, b >= 0, rows >= 0
  require flow.of_row(sheet, a) == flow.of_row(sheet, b),
    of_row(sheet, number, a) == of_row(sheet, number, b)
  claim flow.of_row(sheet, a + rows) == flow.of_row(sheet, b + rows)
  claim of_row(sheet, number, a + rows) == of_row(sheet, number, b + rows)
  decreases rows

  if rows > 0 { go_on_alike(sheet, number, a, b, rows - 1) }
}
