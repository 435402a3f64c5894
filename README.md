# tracker
A tick-driven player for pattern-based game music, which finds a song's true loop and seeks without playing the sound.
