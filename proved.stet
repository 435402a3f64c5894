// Rules about several calls. Nothing calls these functions, which are only here to be proved.

import ./src/flow { last_countable_row }
import ./src/player { Player }

// Any frame that one player reports can be sought by another, which is then just where it was.
pub fn restores(saved: Player, edit other: Player) -> Bool {
  proved require identical(other.song, saved.song) and saved.row <= last_countable_row
  claim succeeds and result

  proof player.is_within_reach(saved)
  other.seek_frame(saved.frame())
  proof player.meet_on_a_frame(saved, other)
  (other.row, other.tick, other.frame()) == (saved.row, saved.tick, saved.frame())
    and (other.place(), other.has_ended()) == (saved.place(), saved.has_ended())
    and other.channels() == saved.channels()
}
