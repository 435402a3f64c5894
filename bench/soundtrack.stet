// Times a game's soundtrack as it's auditioned and played: every song is loaded, sought 2,000
// times, and played through its intro and two laps.
//
// With --check, the checksum covers every sample and the channels after every seek, so that two
// builds can be compared. That takes longer than the playing does.
import random
import tracker { Player, Song }
import ./album

const sample_rate = 48_000
const buffer_frames = 512

type Listener { is_checking: Bool, checksum: u64 = 0, buffer: [i16; 2 * buffer_frames] }

fn Listener.note(edit self, number: Int) {
  @checksum = (@checksum ^ u64.wrap(number)) *% 0x100_0000_01b3
}

fn Listener.hear(edit self, edit player: Player) {
  @note(player.render(edit @buffer))
  first = if @is_checking { 0 } else { @buffer.size - 1 }
  for i in first..@buffer.size { @note(@buffer[i]) }
}

fn Listener.audition(edit self, song: Frozen<Song>) {
  var player = Player.new(song), rng = random.new(song.length.frames)
  for _ in 0..2000 {
    var end = song.length
    if rng.below(10) == 0 and song.loop_start is some(start) {
      end.rows += 19 * (end.rows - start.rows)
      end.frames += 19 * (end.frames - start.frames)
    }

    if rng.below(2) == 0 {
      player.seek(rng.below(end.rows))
    } else {
      player.seek_frame(rng.below(end.frames))
    }

    if @is_checking {
      for byte in "{player.row} {player.channels()}".bytes { @note(byte) }
    }

    @hear(edit player)
  }
}

// Returns the number of frames that it played.
fn Listener.play(edit self, song: Frozen<Song>) -> Int {
  frames = 2 * song.length.frames - (song.loop_start else song.length).frames
  var player = Player.new(song)
  for _ in 0..frames.ceil_div(buffer_frames) { @hear(edit player) }
  frames
}

fn main() {
  is_checking = Env.args().any(arg => "{arg}" == "--check")
  var listener = Listener { is_checking, buffer: [0; 2 * buffer_frames] }
  packed = album.packed_songs()

  start = Clock.monotonic()
  songs = packed.map(bytes => Frozen.of(Song.load(bytes, sample_rate)))
  loaded = Clock.monotonic()
  for song in songs { listener.audition(song) }
  sought = Clock.monotonic()
  var frames = 0
  for song in songs { frames += listener.play(song) }
  played = Clock.monotonic()

  Log.line("load {loaded - start}, seek {sought - loaded}, play {played - sought}")
  Console.print("{packed.sum(bytes => bytes.size)} bytes, {frames / sample_rate} s of sound")
  Console.print("checksum {listener.checksum}")
}
