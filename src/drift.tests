import random
import ./plain
import ./score { Cell, Count, Effect, Instrument, Row, Score }
import ./songs { blank, song_of }
import ./state

// The first channel strikes a note in the intro, and is then given this target for its glides.
fn held_over(rows: List<Row>, target: u8 = 60) -> Score {
  intro: List<Row> = [
    Row { speed: 1, cells: [Cell { channel: 0, note: 60 }] },
    Row { cells: [Cell { channel: 0, note: target, effect: :glide(0) }] },
  ]

  Score { ..song_of([intro, rows], 1), channel_count: 1 }
}

fn row_with(effect: Effect) -> Row { Row { cells: [Cell { channel: 0, effect }] } }

// Expects the drift to agree with playing, and returns how many stretches it took. That's how many
// laps a load has to step through, which the proofs don't limit.
fn stretches_of(written: Score, laps_compared: Int, rows_allowed: Size = 10_000) -> Int {
  unpacked = sheet.unpack(written.pack())
  var top = state.first(unpacked)
  for _ in 0..2 { _ = top.step(unpacked) }
  laps = Laps { first_row: 2, rows: written.patterns[1].rows.size }
  var allowance = Allowance { max_rows: 7, rows_left: rows_allowed }
  drift = follow(unpacked, 0, laps, top.flow, top.track(0), edit allowance)
  played = plain.channels(written, 2 + laps_compared * laps.rows)
  for lap in 0..laps_compared {
    for checkpoint in 0..laps.rows.ceil_div(spacing) {
      found = drift.track_at(proof_only(unpacked), proof_only(laps), lap, checkpoint)
      expect found.channel(unpacked.instruments)
        == played[2 + lap * laps.rows + checkpoint * spacing][0]
    }
  }

  drift.stretches.size
}

test "a note that slides and glides for a thousand laps takes a few stretches" {
  expect stretches_of(held_over([row_with(:slide_up(2)), row_with(:glide(1))]), 1100) <= 4
  expect stretches_of(held_over([row_with(:slide_up(2)), row_with(:glide(1))], 90), 1100) <= 7
}

test "a note that fades out, and is struck again by a glide, takes a few stretches" {
  glide = Row { cells: [Cell { channel: 0, note: 72, effect: :glide(1) }] }
  rows: List<Row> = [
    glide,
    row_with(:volume_down(1)),
    row_with(:vibrato(3, 1)),
    row_with(:slide_down(2)),
  ]
  expect stretches_of(held_over(rows), 800) <= 10
}

test "a drift has each checkpoint of a long lap" {
  var rows = blank(70)
  (rows[5], rows[40], rows[69]) =
    (row_with(:slide_up(99)), row_with(:glide(7)), row_with(:volume_down(20)))
  expect stretches_of(held_over(rows), 20) <= 7
}

test "any gentle loop is followed, in a few dozen stretches at most" (seed: u32) {
  var rng = random.new(seed)
  rows = List.filled_by(1 + rng.below(6), _ => {
    amount = u8(rng.below(4))
    effects: List<Effect> = [
      :slide_up(amount),
      :slide_down(amount),
      :vibrato(amount, 1),
      :volume_up(amount),
      :volume_down(amount),
      :glide(amount),
    ]
    effect = effects.get(rng.below(7))
    note: score.Note? = if effect is none { u8(rng.below(128)) } else { none }
    Row { cells: [Cell { channel: 0, note, effect: effect else :glide(amount) }] }
  })

  expect stretches_of(held_over(rows, u8(rng.below(128))), 400) <= 40
}

test "a note that's struck on a different row of each lap is followed, if that's allowed" {
  glide = Row { cells: [Cell { channel: 0, note: 60, effect: :glide(1) }] }
  written = Score {
    ..held_over(List.filled(256, glide)),
    instruments: [Instrument { wave: :saw, fade: 1 }],
  }

  expect stretches_of(written, 3, rows_allowed: 255 * 256) == 255
  expect stretches_of(written, 3, rows_allowed: 255 * 256 - 1) fails TooLong {
    max_rows: 7,
    excess: :unsettled_channels,
  }
}

fn allowed_rows(channel_count: Count, pattern_count: Count, max_rows: Size) -> Int {
  written = Score { ..song_of(List.filled(pattern_count, blank(256))), channel_count }
  Allowance(sheet.unpack(written.pack()), max_rows).rows_left
}

test "a wider or larger song is followed for fewer rows, and a higher max_rows allows more" {
  expect allowed_rows(1, 1, 100_000) == 11_300_000 and allowed_rows(1, 1, 1) == 11_300_000
  expect allowed_rows(16, 1, 100_000) == 4_200_000 and allowed_rows(256, 1, 100_000) == 4_200_000
  expect allowed_rows(32, 16, 100_000) == 3_200_000 and allowed_rows(256, 256, 100_000) == 1_100_000
  expect allowed_rows(256, 256, 1_000_000) == 11_000_000
    and allowed_rows(1, 1, 1 << 56) == 113 << 56
}
