// A slow and plain player of cues, which goes one frame at a time. It works on scores as they were
// written, and calls none of the package's code.
import ./cue { Wait }
import ./model
import ./plain
import ./score { Score }

pub const rate = 8000

// No test plays more frames than this.
pub const max_frames = 6000

// A section, with all that a new player would give after seeking one of its rows.
pub data Tape { score: Score, order: Int, first_frame: Int, samples: List<i16>, played: Int = 0 }

pub fn Tape.new(score: Score, order: Int, row: Int) -> Tape {
  Tape {
    score,
    order,
    first_frame: model.row_starts(score, row, rate, order)[row],
    samples: plain.samples(score, rate, max_frames + 1, row, first_order: order),
  }
}

pub fn Tape.frame(self) -> Int { @first_frame + @played }
pub fn Tape.has_ended(self) -> Bool { 2 * @played == @samples.size }

// Returns the next frame, which is silent if the song has ended.
fn Tape.next(edit self) -> [Int; 2] {
  if @has_ended() { return [0, 0] }
  @played += 1
  [@samples[2 * @played - 2], @samples[2 * @played - 1]]
}

pub data Cued { time: (Int, Int), target: Tape, fade_frames: Int }
pub data Fading { tape: Tape, frames: Int, done: Int = 0 }
pub data Jukebox { tape: Tape, cued: Cued? = none, fading: Fading? = none }

pub fn Jukebox.cue(edit self, target: Tape, wait: Wait, fade_ms: Int) -> (Int, Int) {
  earliest = @tape.frame() + (@fading.map(fade => fade.frames - fade.done) else 0)
  time = model.cue_time(@tape.score, @tape.order, rate, wait, earliest)
  @cued = Cued { time, target, fade_frames: fade_ms * rate / 1000 }
  @catch_up()
  time
}

// Returns the samples of up to this many frames.
pub fn Jukebox.listen(edit self, frames: Int) -> List<i16> {
  var out = List<i16>()
  while out.size < 2 * frames and not @tape.has_ended() {
    var sums = @tape.next()
    if edit @fading is some(fade) {
      for side, sample in fade.tape.next() {
        sums[side] += sample * (fade.frames - fade.done) / fade.frames
      }

      fade.done += 1
    }

    for sum in sums { out.push(i16(sum.clamp(-32_767, 32_767))) }
    @catch_up()
  }

  out
}

fn Jukebox.catch_up(edit self) {
  if @fading is some(fade) and (fade.done == fade.frames or @tape.has_ended()) { @fading = none }
  if @cued is some(cued) and cued.time.1 == @tape.frame() {
    expect @fading is none
    self = Jukebox { tape: cued.target, fading: Fading { tape: @tape, frames: cued.fade_frames } }
  }
}
