// A slow and plain player of cues and mutes, which goes one frame at a time. It works on scores as
// they were written, and calls none of the package's code.
import ./cue { Wait }
import ./model
import ./plain
import ./score { Score }

pub const rate = 8000
const ramp_frames = 2 * rate / 1000

// No test's song has more channels than this.
pub const max_channels = 18

// No test plays more frames than this.
pub const max_frames = 6000

// A section, with all that a new player would give after seeking one of its rows.
pub data Tape {
  score: Score,
  order: Int,
  frame: Int,
  end: Int?,  // The frame after its last, or none if it loops.
  ticks: List<plain.Tick>,
  tick: Int = 0,
  frames_into_tick: Int = 0,
}

pub fn Tape.new(score: Score, order: Int, row: Int) -> Tape {
  (rows, loop_row) = model.shape(score, order)
  Tape {
    score,
    order,
    frame: model.row_starts(score, row, rate, order)[row],
    end: if loop_row is none { model.row_starts(score, rows, rate, order)[rows] } else { none },
    ticks: plain.ticks(score, rate, max_frames + 1, row, 0, order),
  }
}

pub fn Tape.has_ended(self) -> Bool { @tick == @ticks.size }

// Returns the next frame, which is silent if the song has ended.
fn Tape.next(edit self, shares: [F32]) -> [Int; 2] {
  if @has_ended() { return [0, 0] }
  now = @ticks[@tick]
  sides = plain.mixed(now.tones, @frames_into_tick, @frames_into_tick + 1, ramp_frames, shares)
  @frames_into_tick = (@frames_into_tick + 1) % now.frames
  @tick += Int(@frames_into_tick == 0)
  @frame += 1
  [sides[0], sides[1]]
}

pub data Cued { time: (Int, Int), target: Tape, fade_frames: Int }
pub data Fading { tape: Tape, frames: Int, done: Int = 0 }

pub data Jukebox {
  tape: Tape,
  cued: Cued? = none,
  fading: Fading? = none,
  muted: [Bool; max_channels] = [false; max_channels],

  // These are the next frame's. There are none if no frame has been played since a seek, or
  // since the player ended.
  shares: List<F32>? = none,
}

pub fn Jukebox.seek(edit self, row: Int) {
  self = Jukebox { tape: Tape.new(@tape.score, @tape.order, row), muted: @muted }
}

pub fn Jukebox.cue(edit self, target: Tape, wait: Wait, fade_ms: Int) -> (Int, Int) {
  var earliest = @tape.frame
  if @fading is some(fade) {
    earliest += min(
      fade.frames - fade.done,
      fade.tape.end.map(end => end - fade.tape.frame) else fade.frames,
    )
  }

  time = model.cue_time(@tape.score, @tape.order, rate, wait, earliest)
  var fade_frames = fade_ms * rate / 1000
  if target.end is some(end) and target.frame + fade_frames > end {
    fade_frames = end - target.frame
  }

  @cued = Cued { time, target, fade_frames }
  @catch_up()
  time
}

// Returns the samples of up to this many frames.
pub fn Jukebox.listen(edit self, frames: Int) -> List<i16> {
  var out = List<i16>()
  while out.size < 2 * frames and not @tape.has_ended() {
    shares = @next_shares()
    var sums = @tape.next(shares)
    if edit @fading is some(fade) {
      for side, sample in fade.tape.next(shares) {
        sums[side] += sample * (fade.frames - fade.done) / fade.frames
      }

      fade.done += 1
    }

    for sum in sums { out.push(i16(sum.clamp(-32_767, 32_767))) }
    @catch_up()
  }

  out
}

// Returns the shares of the next frame, and moves them on. A sixteenth is exact in a float.
fn Jukebox.next_shares(edit self) -> List<F32> {
  now = @shares.take() else @muted.map(is_muted => F32(Int(not is_muted)))
  @shares = List.filled_by(max_channels, i => {
    (now[i] + F32(if @muted[i] { -1 } else { 1 }) / F32(ramp_frames)).clamp(0.0, 1.0)
  })

  now
}

fn Jukebox.catch_up(edit self) {
  if @fading is some(fade) and (fade.done == fade.frames or fade.tape.has_ended()) {
    @fading = none
  }

  expect @fading is none or not @tape.has_ended()
  if @cued is some(cued) and cued.time.1 == @tape.frame {
    expect @fading is none
    if not @tape.has_ended() { @fading = Fading { tape: @tape, frames: cued.fade_frames } }
    (@tape, @cued) = (cued.target, none)
  }

  if @tape.has_ended() { @shares = none }
}
