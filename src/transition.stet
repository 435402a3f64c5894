// What a player keeps for a change from one song to another.

import ./deck { Deck }
import ./fade { Fade }
import ./song { Song }
import ./timing { Time }

// A transition waits, then fades, and is then spent, and a player has a field for each stage. They
// share this type because `render` mustn't free anything, so it can only move a song by a swap.
pub data Transition {
  time: Time,  // The point in the old song at which the target begins.
  fade: Fade,

  // Whichever of the two songs the player isn't playing.
  other_song: Frozen<Song>,
  other_deck: Deck,
}

// Transitions that are over, and are only kept until a call that may free them. It has room for
// two, since one buffer can finish a fade, take the cue that waited, and finish that one's fade.
pub type Spent { first: Transition? = none, second: Transition? = none }

pub fn Spent.new() -> Spent { Spent {} }

pub spec fn Spent.room(self) -> Int { Int(@first is none) + Int(@second is none) }

// Takes over a transition whose fade has finished, and leaves none in its place.
pub fn Spent.keep_if_finished(edit self, edit fading: Transition?) {
  proved require fading is none or @room() >= 1
  claim if old fading is some(before) and before.fade.frames_left == 0 {
    fading is none and @room() == (old self).room() - 1
  } else {
    identical(fading, old fading) and @room() == (old self).room()
  }

  if fading is some(transition) and transition.fade.frames_left == 0 {
    if @first is none { swap(edit @first, edit fading) } else { swap(edit @second, edit fading) }
  }
}
