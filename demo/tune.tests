import tracker { Song }

test "the tune loops from the end of its intro" {
  song = Song.load(score().pack(), 44_100)
  expect song.length.rows == 4 * 64 and song.loop_start?.rows == 2 * (3 * 8 + 8)
}

expect note_named("A4") == 69 and note_named("G#5") == 80 and note_named(".") is none
