// Songs whose channels take the most work to follow from lap to lap.
import tracker { Cell, Count, Instrument, Pattern, Plays, Row, Score }

// Each note fades out in 255 rows, and a glide then strikes it again. So no two of 255 laps match.
pub fn restless_song(channel_count: Count, plays: List<Plays> = [128, 128]) -> List<u8> {
  cells = List.filled_by(channel_count, i => Cell { channel: u8(i), note: 60, effect: :glide(1) })
  Score {
    channel_count,
    instruments: [Instrument { wave: :saw, fade: 1 }],
    patterns: [Pattern { rows: [Row { cells, repeats_begun: 2, repeats_ended: plays }] }],
    orders: [0],
    restart: 0,
    speed: 1,
  }.pack()
}
