// Loads, at their real size, songs whose channels take the most work to follow from lap to lap.
import tracker { Cell, Count, Instrument, Pattern, Player, Row, Score, Song, TooLong }

const lap = 128 * 128

// Each note fades out in 255 rows, and a glide then strikes it again. So no two of 255 laps match.
fn restless_song(channel_count: Count) -> List<u8> {
  cells = List.filled_by(channel_count, i => Cell { channel: u8(i), note: 60, effect: :glide(1) })
  Score {
    channel_count,
    instruments: [Instrument { wave: :saw, fade: 1 }],
    patterns: [Pattern { rows: [Row { cells, repeats_begun: 2, repeats_ended: [128, 128] }] }],
    orders: [0],
    restart: 0,
    speed: 1,
  }.pack()
}

fn main() {
  var player = Player.new(Frozen.of(Song.load(restless_song(2), 48_000, max_rows: lap)))
  for row in [0, lap, 100 * lap + 77, 255 * lap - 1, 1000 * lap + 9000, 1 << 40] {
    player.seek(row)
    if player.channels()[1].volume != 255 - row % 255 { panic("wrong volume on row {row}") }
  }

  // Following all of these would take a minute and 400 MB.
  _ = Song.load(restless_song(256), 48_000, max_rows: lap) catch TooLong(refusal) {
    expected = "the song's channels take more laps to settle than a max_rows of {lap} allows"
    if "{refusal}" != expected { panic("it has {lap} rows, but: {refusal}") }
    return
  }

  panic("max_rows didn't stop the load")
}
