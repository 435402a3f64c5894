// Loads, at their real size, songs whose channels take the most work to follow from lap to lap.
import tracker { Player, Song, TooLong }
import ./hostile/songs { restless_song }

const lap = 128 * 128

fn check_followed(take song: Song, rows: Int) {
  if song.length.rows != rows { panic("it has {song.length.rows} rows, and not {rows}") }
  var player = Player.new(Frozen.of(song))
  for row in [0, lap, 1_000_077, 100 * lap + 77, 255 * lap - 1, 1000 * lap + 9000, 1 << 40] {
    player.seek(row)
    if player.channels().any(channel => channel.volume != 255 - row % 255) {
      panic("wrong volume on row {row}")
    }
  }
}

fn main() {
  check_followed(Song.load(restless_song(8, [32, 64]), 48_000), 2048)
  check_followed(Song.load(restless_song(2), 48_000), lap)
  check_followed(Song.load(restless_song(2), 48_000, max_rows: lap), lap)
  check_followed(Song.load(restless_song(8), 48_000, max_rows: 1_000_000), lap)

  // Following all of these would take a minute and 400 MB.
  _ = Song.load(restless_song(256), 48_000, max_rows: lap) catch TooLong(refusal) {
    expected = "the song's channels take more laps to settle than a max_rows of {lap} allows"
    if "{refusal}" != expected { panic("it has {lap} rows, but: {refusal}") }
    return
  }

  panic("max_rows didn't stop the load")
}
