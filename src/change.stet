// How a loaded song keeps its cells: in small parts, each for one lane of a bank of channels.

import ./score { Instrument }

pub const lanes = 16
pub type Lane = Int where 0 <= it < lanes

// The parts of a cell. Each effect has the number that FORMAT.md gives it.
pub const no_effect = 0
pub const arpeggio = 1
pub const slide_up = 2
pub const slide_down = 3
pub const glide = 4
pub const vibrato = 5
pub const volume_up = 6
pub const volume_down = 7
pub const note_part = 8
pub const instrument_part = 9
pub const volume_part = 10
pub const part_count = 11

pub type Part = Int where 1 <= it < part_count
type Slot = u8 where it < part_count * lanes

// One part of one channel's cell. A row's changes are scattered into a grid of parts and lanes.
pub data Change { slot: Slot, value: u8 }

pub fn Change.new(part: Part, lane: Lane, value: u8) -> Change {
  Change { slot: u8(part * lanes + lane), value }
}

pub fn Change.part(self) -> Int { @slot / lanes }
pub fn Change.lane(self) -> Lane { @slot % lanes }

// Marks a slot of the grid that has a change, above its value.
pub const given: u16 = 0x100

// What a row's changes leave in a slot of the grid.
pub spec fn in_slot(changes: [Change], slot: Int) -> u16 {
  last = changes.last() else return 0
  if last.slot == slot { given | last.value } else { in_slot(changes[..changes.size - 1], slot) }
}

// A song's instruments, filled out so that any byte is the number of one.
pub type Instruments = [Instrument; 256]
