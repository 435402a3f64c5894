// Rules about several calls. Nothing calls these functions, which are only here to be proved.

import ./src/cue { Wait }
import ./src/fade { FadeMs }
import ./src/flow { last_countable_row }
import ./src/player { Player }
import ./src/song { Song }

// Any frame that one player reports can be sought by another, which is then just where it was.
pub fn restores(saved: Player, edit other: Player) -> Bool {
  proved require identical(other.song, saved.song) and saved.row <= last_countable_row
  claim succeeds and result

  proof player.is_within_reach(saved)
  other.seek_frame(saved.frame())
  proof player.meet_on_a_frame(saved, other)
  (other.row, other.tick, other.frame()) == (saved.row, saved.tick, saved.frame())
    and (other.place(), other.has_ended()) == (saved.place(), saved.has_ended())
    and other.channels() == saved.channels()
}

// Whatever the buffers' sizes, they're filled and the cue waits until the frame that it answered.
// On that frame, the player is just where a new one is after seeking the target's row.
pub fn takes_cue_on_time(
  edit cued: Player,
  target: Frozen<Song>,
  row: Int,
  wait: Wait,
  fade_ms: FadeMs,
  edit buffers: [List<i16>],
) -> Bool {
  proved require target.has_row(row) and target.sample_rate == cued.song.sample_rate
  claim succeeds and result

  var frame = cued.frame()
  time = cued.cue(target, row, wait, fade_ms)
  for edit buffer in buffers {
    invariant if frame < time.frames {
      cued.cue_time() == some(time)
        and cued.position() == frame
        and cued.is_bound_for(target, target.frames_to(row))
    } else {
      frame == time.frames
        and cued.cue_time() is none
        and identical(cued.song, target)
        and cued.position() == target.frames_to(row)
    }

    size = min(buffer.size / 2, time.frames - frame)
    if cued.render(edit buffer[..2 * size]) != size { return false }
    frame += size
  }

  if frame < time.frames {
    return cued.cue_time() == some(time) and cued.frame() == frame
  }

  var sought = Player.new(target)
  sought.seek(row)
  proof player.meet_on_a_frame(cued, sought)
  (cued.row, cued.tick, cued.frame(), cued.place()) == (row, 0, sought.frame(), sought.place())
    and cued.channels() == sought.channels()
    and cued.cue_time() is none
}

// Two players that differ in a mute get as many frames from a buffer, and then report the same.
pub fn muting_changes_only_the_sound(
  original: Player,
  channel: u8,
  is_muted: Bool,
  edit samples: [i16],
) -> Bool {
  proved require samples.size % 2 == 0
  claim result

  var changed = copy original, left_alone = copy original
  changed.set_muted(channel, is_muted)
  frames = changed.render(edit samples)
  usual_frames = left_alone.render(edit samples)

  // Neither can go past the end at which the other stopped.
  proof player.stops_at_the_end(changed)
  proof player.stops_at_the_end(left_alone)
  if frames != usual_frames { return false }
  proof player.meet_on_a_frame(changed, left_alone)
  (changed.row, changed.tick, changed.frame(), changed.place())
      == (left_alone.row, left_alone.tick, left_alone.frame(), left_alone.place())
    and (changed.has_ended(), changed.cue_time()) == (left_alone.has_ended(), left_alone.cue_time())
    and changed.channels() == left_alone.channels()
}
