// A row moves a held note by the same amount wherever that note starts, until it meets a limit: the
// end of a range, a glide's target, or a cell that sets it. This says how far away that limit is.

must not panic

import ./change { Instruments, note_part, volume_part }
import ./channel { Ticks, max_pitch }
import ./track { Parts, Track, VibratoStep, vibrato_steps }

// How a track differs from one lap of the loop to the next.
pub data Shift { pitch: i16, volume: i16, vibrato: VibratoStep }

// This is more laps than any seek can reach.
pub const endless = 1 << 41
pub type Times = Int where 0 <= it <= endless

pub fn Shift.between(from: Track, to: Track) -> Shift {
  Shift {
    pitch: i16(to.pitch) - i16(from.pitch),
    volume: i16(to.volume) - from.volume,
    vibrato: (vibrato_steps + to.vibrato_step - from.vibrato_step) % vibrato_steps,
  }
}

pub fn Shift.applied(self, to: Track, times: Times) -> Track {
  Track {
    ..to,
    pitch: u16((to.pitch + times * @pitch).clamp(0, max_pitch)),
    volume: u8((to.volume + times * @volume).clamp(0, 255)),
    vibrato_step: u8((to.vibrato_step + times * @vibrato) % vibrato_steps),
  }
}

// How much lower or higher a pitch or a volume could have been.
data Room { down: u16 = 0, up: u16 = 0 }

fn Room.overlap(self, other: Room) -> Room {
  Room { down: min(@down, other.down), up: min(@up, other.up) }
}

spec fn Room.allows(self, step: i16, times: Int) -> Bool { -Int(@down) <= times * step <= @up }

fn Room.times_allowed(self, step: i16) -> Times {
  claim every times in 0..=result { @allows(step, times) }

  if step > 0 { Int(@up) / step } else if step < 0 { Int(@down) / -Int(step) } else { endless }
}

// How differently a track could have begun some rows, and still have moved just as it did.
pub type Slack { pitch: Room, volume: Room, has_strike: Bool }

// The slack of no rows at all.
pub fn Slack.new() -> Slack {
  Slack {
    pitch: Room { down: max_pitch, up: max_pitch },
    volume: Room { down: 255, up: 255 },
    has_strike: false,
  }
}

pub spec fn Slack.allows(self, shift: Shift, times: Int) -> Bool {
  @pitch.allows(shift.pitch, times)
    and @volume.allows(shift.volume, times)
    and if @has_strike { shift.vibrato == 0 or times == 0 }
}

pub fn Slack.times_allowed(self, shift: Shift) -> Times {
  claim every times in 0..=result { @allows(shift, times) }

  if @has_strike and shift.vibrato != 0 { return 0 }
  min(@pitch.times_allowed(shift.pitch), @volume.times_allowed(shift.volume))
}

// Returns what's left after one more row, in which the track passes some ticks and plays a cell.
pub fn Slack.then(
  self,
  before: Track,
  ticks: Ticks,
  cell: Parts,
  instruments: Instruments,
) -> Slack {
  if before.after(ticks, instruments).is_struck_by(cell) {
    return Slack { pitch: Room {}, volume: Room {}, has_strike: true }
  }

  Slack {
    pitch: @pitch.overlap(pitch_room(before, ticks)),
    volume: @volume.overlap(volume_room(before, ticks, cell, instruments)),
    has_strike: @has_strike,
  }
}

fn pitch_room(before: Track, ticks: Ticks) -> Room {
  (pitch, goal, reach) = (before.pitch, before.pitch_goal(), before.pitch_reach(ticks))
  whole = Room { down: pitch, up: max_pitch - pitch }
  if reach == 0 { return whole }
  if pitch + reach <= goal { return Room { ..whole, up: u16(goal - pitch - reach) } }
  if pitch - reach >= goal { return Room { ..whole, down: u16(pitch - reach - goal) } }
  Room {}
}

fn volume_room(before: Track, ticks: Ticks, cell: Parts, instruments: Instruments) -> Room {
  (from, to) = (Int(before.volume), before.volume + before.volume_move(ticks, instruments))

  // A glide would strike its note if the channel fell silent.
  lowest = Int(cell[note_part] != 0)
  if cell[volume_part] != 0 or not (lowest <= to <= 255) { return Room {} }
  Room { down: u16(min(from, to - lowest)), up: u16(255 - max(from, to)) }
}

// A shift that's within the slack comes through the row unchanged.
pub proof fn keeps_shift(
  slack: Slack,
  before: Track,
  ticks: Ticks,
  cell: Parts,
  instruments: Instruments,
  shift: Shift,
  times: Times,
) {
  require slack.then(before, ticks, cell, instruments).allows(shift, times)
  claim slack.allows(shift, times)
  claim shift.applied(before, times).after(ticks, instruments).playing(cell, instruments)
    == shift.applied(before.after(ticks, instruments).playing(cell, instruments), times)

  passed = before.after(ticks, instruments)
  if passed.is_struck_by(cell) {
    prove shift.applied(before, times) == before
  } else {
    prove shift.applied(before, times).after(ticks, instruments) == shift.applied(passed, times)
    prove not shift.applied(passed, times).is_struck_by(cell)
  }
}

pub proof fn shifts_add_up(first: Track, second: Track, times: Times) {
  spec shift = Shift.between(first, second)

  require times >= 1, shift.applied(first, 1) == second

  claim shift.applied(second, times - 1) == shift.applied(first, times)
}
