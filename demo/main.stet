// Plays a packed song into a WAV file, going round its loop twice, and then shows a seek.
//
//   demo OUTPUT.wav [SONG]
//
// Without a SONG, it plays the one in tune.stet.
import io
import tracker { Player, Song, Time }
import ./tune

const sample_rate = 44_100

fn main() -> u8 {
  args = Env.args()
  if args.size < 1 or args.size > 2 {
    Log.line("usage: demo OUTPUT.wav [SONG]")
    return 2
  }

  bytes = if args.size == 2 { io.read("{args[1]}") } else { tune.score().pack() }
  song = Frozen.of(Song.load(bytes, sample_rate))
  Console.print("length: {describe(song.length)}")
  var frames = song.length.frames
  if song.loop_start is some(start) {
    Console.print("loops from: {describe(start)}")
    frames += song.length.frames - start.frames
  }

  var wav = wav_header(frames) else {
    Log.line("the song is too long for a WAV file")
    return 1
  }

  var player = Player.new(song), buffer = [i16(0); 2 * 1024]
  while player.frame() < frames {
    wanted = min(frames - player.frame(), 1024)
    written = player.render(edit buffer[..2 * wanted])
    for sample in buffer[..2 * written] { wav.put_le16(u16.wrap(sample)) }
  }

  io.save("{args[0]}", wav)

  player.seek(song.length.rows / 2)
  Console.print("row {player.row} is row {player.place().row} of order {player.place().order}:")
  for i, channel in player.channels() {
    Console.print("  channel {i}: note {F64(channel.pitch) / 64.0}, volume {channel.volume}")
  }

  0
}

fn describe(time: Time) -> Text {
  "{time.rows} rows, {(F64(time.frames) / F64(sample_rate)).to_fixed(2)} s"
}

// For 16-bit stereo. It's none if the size doesn't fit the format's 32 bits.
fn wav_header(frames: Int) -> List<u8>? {
  file_size = try u32.of(36 + 4 * frames)
  var header = copy "RIFF".bytes
  header.put_le32(file_size)
  header.extend("WAVEfmt ")
  header.put_le32(16)  // The size of the fields up to "data".
  header.put_le16(1)   // Plain PCM.
  header.put_le16(2)   // Channels.
  header.put_le32(sample_rate)
  header.put_le32(4 * sample_rate)  // Bytes in a second.
  header.put_le16(4)                // Bytes in a frame.
  header.put_le16(16)               // Bits in a sample.
  header.extend("data")
  header.put_le32(file_size - 36)
  header
}
