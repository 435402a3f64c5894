// A tick-driven player for pattern-based game music.

pub module

import ./src/score

pub type Nibble = score.Nibble

pub type Note = score.Note

pub type Plays = score.Plays

pub type Tempo = score.Tempo

pub type Speed = score.Speed

pub type Count = score.Count

// For writing a song. `Score.pack` turns one into bytes.
pub type Score = score.Score
pub type Pattern = score.Pattern
pub type Row = score.Row
pub type Cell = score.Cell
pub type Effect = score.Effect
pub type Exit = score.Exit
pub type Place = score.Place
pub type Instrument = score.Instrument
pub type Wave = score.Wave
