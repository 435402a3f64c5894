// What a channel remembers, and how cells and ticks change it.
//
// The player never calls `Channel.begin_row` or `Channel.play`, since it plays cells sixteen
// channels at a time in bank.stet. They stay because they're public, and because they're the plain
// version that the tests compare the banks with (plain.tests). So they mustn't share bank.stet's
// code.

import math { tau }
import ./score { Cell, Effect, Instrument, Nibble }

pub const semitone = 64
pub const max_pitch = 127 * semitone

// A MIDI note number, in 64ths.
pub type Pitch = u16 where it <= max_pitch

pub type Ticks = Int where 0 <= it <= 255

// The amounts that each effect last had, which it uses again when it's given 0.
pub data Memory {
  arpeggio: (Nibble, Nibble) = (0, 0),
  slide: u8 = 0,  // Slides up and down share this.
  glide: u8 = 0,
  vibrato_rate: Nibble = 0,
  vibrato_depth: Nibble = 0,
  volume_slide: u8 = 0,  // So do volume up and down.
}

pub data Channel {
  instrument: Instrument,
  pitch: Pitch = 60 * semitone,  // Before any arpeggio or vibrato.
  glide_target: Pitch = 60 * semitone,
  volume: u8 = 0,
  vibrato_phase: u8 = 0,  // In 256ths of a cycle.
  memory: Memory = Memory {},
  effect: Effect? = none,   // This row's, with any remembered amounts filled in.
  is_struck: Bool = false,  // Whether this row began a note.
}

// Ends the last row's effect. Call it for every channel, before `play` for those that have a cell.
pub fn Channel.begin_row(edit self) {
  @effect = none
  @is_struck = false
}

pub fn Channel.play(edit self, cell: Cell, instruments: [Instrument]) {
  require if cell.instrument is some(number) { number < instruments.size }

  if cell.instrument is some(number) { @instrument = instruments[number] }
  if cell.note is some(note) {
    @glide_target = u16(note) * semitone

    // A silent channel has no note to glide from.
    if cell.effect is not some(:glide(_)) or @volume == 0 {
      @pitch = @glide_target
      @volume = @instrument.volume
      @vibrato_phase = 0
      @is_struck = true
    }
  }

  if cell.volume is some(volume) { @volume = volume }
  if cell.effect is some(effect) { @effect = @memory.recall(effect) }
}

// Stores the amounts that an effect gives, and fills in those that it doesn't.
fn Memory.recall(edit self, effect: Effect) -> Effect {
  match effect {
    :arpeggio(first, second) => {
      // One interval of 0 is the note itself, so the two are only remembered together.
      if first != 0 or second != 0 { @arpeggio = (first, second) }
      :arpeggio(@arpeggio.0, @arpeggio.1)
    }
    :slide_up(amount) => :slide_up(remembered(edit @slide, amount))
    :slide_down(amount) => :slide_down(remembered(edit @slide, amount))
    :glide(amount) => :glide(remembered(edit @glide, amount))
    :vibrato(rate, depth) => {
      if rate != 0 { @vibrato_rate = rate }
      if depth != 0 { @vibrato_depth = depth }
      :vibrato(@vibrato_rate, @vibrato_depth)
    }
    :volume_up(amount) => :volume_up(remembered(edit @volume_slide, amount))
    :volume_down(amount) => :volume_down(remembered(edit @volume_slide, amount))
  }
}

fn remembered(edit last: u8, amount: u8) -> u8 {
  if amount != 0 { last = amount }
  last
}

// Returns the channel as it is some ticks later in the same row. Every change is steady until it
// meets a limit, so a silent pass can cross a whole row in one step.
pub fn Channel.after(self, ticks: Ticks) -> Channel {
  var later = self, volume_change = -Int(@instrument.fade)
  match @effect {
    none | some(:arpeggio(_, _)) => {}
    some(:slide_up(amount)) => later.pitch = moved_toward(@pitch, max_pitch, amount, ticks)
    some(:slide_down(amount)) => later.pitch = moved_toward(@pitch, 0, amount, ticks)
    some(:glide(amount)) => later.pitch = moved_toward(@pitch, @glide_target, amount, ticks)
    some(:vibrato(rate, _)) => later.vibrato_phase = u8.wrap(@vibrato_phase + 4 * ticks * rate)
    some(:volume_up(amount)) => volume_change += amount
    some(:volume_down(amount)) => volume_change -= amount
  }

  later.volume = u8((@volume + ticks * volume_change).clamp(0, 255))
  later
}

// Crossing a row in one step, as the silent pass does, is the same as crossing it tick by tick.
pub proof fn one_more_tick(channel: Channel, ticks: Ticks) {
  require ticks < 255
  claim channel.after(0) == channel and channel.after(ticks + 1) == channel.after(ticks).after(1)
}

fn moved_toward(pitch: Pitch, target: Pitch, sixteenths: u8, ticks: Ticks) -> Pitch {
  distance = ticks * sixteenths * (semitone / 16)
  u16(if pitch < target { min(pitch + distance, target) } else { max(pitch - distance, target) })
}

// One cycle of a vibrato whose depth is a semitone.
internal const vibrato_wave: List<Int> = List.filled_by(256, phase => {
  (F64(semitone) * (tau * F64(phase) / 256.0).sin()).round().to_int_clamped(-semitone, semitone)
})

// Returns the pitch that's heard during this tick of the row.
pub fn Channel.heard_pitch(self, tick: Ticks) -> Pitch {
  offset = match @effect {
    some(:arpeggio(first, second)) => semitone * Int([0, first, second][tick % 3])
    some(:vibrato(_, depth)) => vibrato_wave[@vibrato_phase] * depth / 8
    else => 0
  }

  u16((@pitch + offset).clamp(0, max_pitch))
}
