// A tick-driven player for pattern-based game music.

pub module

must only panic explicitly

import ./src/channel
import ./src/cue
import ./src/deck
import ./src/fade
import ./src/player
import ./src/score
import ./src/shape
import ./src/sheet
import ./src/song
import ./src/timing

// For playing a song.
pub type Song = song.Song
pub type SampleRate = timing.SampleRate
pub type Time = timing.Time
pub type Player = player.Player
pub type OutsideSong = deck.OutsideSong
pub type Channel = channel.Channel
pub type Memory = channel.Memory
pub type Pitch = channel.Pitch
pub type Ticks = channel.Ticks

// For changing from one song to another.
pub type Wait = cue.Wait
pub type Grid = cue.Grid
pub type FadeMs = fade.FadeMs
pub type OtherSampleRate = player.OtherSampleRate

// For writing a song. `Score.pack` turns one into bytes.
pub type Score = score.Score
pub type Pattern = score.Pattern
pub type Row = score.Row
pub type Cell = score.Cell
pub type Effect = score.Effect
pub type Exit = score.Exit
pub type Place = score.Place
pub type Instrument = score.Instrument
pub type Wave = score.Wave
pub type Count = score.Count
pub type Speed = score.Speed
pub type Tempo = score.Tempo
pub type Plays = score.Plays
pub type Note = score.Note
pub type Nibble = score.Nibble

// Why a song's bytes were refused.
pub type Damaged = sheet.Damaged
pub type Problem = sheet.Problem
pub type NoSuchOrder = sheet.NoSuchOrder
pub type TooLong = shape.TooLong
pub type Excess = shape.Excess
