import ./model
import ./score { Score }
import ./songs { blank, jump_to, jumpy_song, random_song, song_of, straight_song }

type Written = score.Row

fn flows(written: Score, limit: Int) -> List<Flow> {
  unpacked = sheet.unpack(written.pack())
  var found: List<Flow> = [first(unpacked)]
  while found.size < limit { found.push(found[found.size - 1].next(unpacked) else break) }

  found
}

// Each place is written as its order and then its row.
fn route(written: Score, limit: Int = 99) -> Text {
  flows(written, limit).map(flow => "{flow.place.order}{flow.place.row}").join(" ")
}

test "orders follow one another, and may share a pattern" {
  written = song_of([blank(2), blank(1)])
  expect route(Score { ..written, orders: [0, 1, 0] }) == "00 01 10 20 21"
  expect route(Score { ..written, restart: 1 }, 5) == "00 01 10 10 10"
}

test "each kind of exit" {
  expect route(song_of([[Written { exit: :next_order }, Written {}], blank(1)])) == "00 10"
  expect route(song_of([[Written { exit: :next_order }, Written {}]])) == "00"
  expect route(song_of([[jump_to(1, 1)], blank(3)])) == "00 11 12"
  expect route(song_of([[Written { exit: :stop }], blank(1)], 0)) == "00"
}

test "an inner repeat starts afresh each time round the outer one" {
  rows: List<Written> = [
    Written { repeats_begun: 1 },
    Written { repeats_begun: 1, repeats_ended: [3] },
    Written { repeats_ended: [2] },
    Written {},
  ]

  expect route(song_of([rows])) == "00 01 01 01 02 00 01 01 01 02 03"
}

test "repeats may end on the same row, and its exit waits for them" {
  rows: List<Written> = [
    Written { repeats_begun: 1 },
    Written { repeats_begun: 1, repeats_ended: [2, 2], exit: :stop },
    Written {},
  ]

  expect route(song_of([rows])) == "00 01 01 00 01 01"
}

test "a jump into a repeat counts as its first play" {
  rows: List<Written> = [Written { repeats_begun: 1 }, Written { repeats_ended: [2] }]
  expect route(song_of([[jump_to(1, 1)], rows])) == "00 11 10 11"
}

test "a jump out of a repeat leaves no count behind" {
  left: List<Written> = [
    Written { repeats_begun: 1, exit: :next_order },
    Written { repeats_ended: [9] },
  ]
  twice = Written { repeats_begun: 1, repeats_ended: [2] }
  expect route(song_of([[jump_to(1, 1)], left, [twice]])) == "00 11 10 20 20"
}

test "a jump out of an inner repeat keeps the count of the outer one" {
  rows: List<Written> = [
    Written { ..jump_to(0, 2), repeats_begun: 1 },
    Written { ..jump_to(0, 3), repeats_begun: 1 },
    Written { repeats_ended: [9] },
    Written { repeats_begun: 1, repeats_ended: [2, 2] },
  ]

  expect route(song_of([rows])) == "00 02 01 03 03 00 02 01 03 03"
}

test "a jump to another order leaves a repeat, even if the pattern is the same" {
  rows: List<Written> = [
    Written { ..jump_to(2, 1), repeats_begun: 1 },
    Written { repeats_ended: [2] },
  ]
  written = Score { ..song_of([[jump_to(1, 1)], rows]), orders: [0, 1, 1] }
  expect route(written) == "00 11 10 21 20 21"
}

test "a jump to the very next row changes nothing" (seed: u32) {
  expect route(jumpy_song(seed, (row, _) => row + 1), 300) == route(straight_song(seed), 300)
}

test "a repeat can be played 255 times" {
  expect flows(song_of([[Written { repeats_begun: 1, repeats_ended: [255] }]]), 999).size == 255
}

test "a change of speed or tempo starts with its own row, and lasts" {
  found = flows(song_of([[Written { speed: 2 }, Written { tempo: 90 }, Written {}]]), 9)
  expect found.map(flow => (Int(flow.speed), Int(flow.tempo))) == [(2, 125), (2, 90), (2, 90)]
}

test "the rows come in the same order as in the model" (seed: u32) {
  for written in [random_song(seed), jumpy_song(seed, (_, any_row) => any_row)] {
    expect flows(written, 300).map(flow => (flow.place, Int(flow.speed), Int(flow.tempo)))
      == model.controls(written, 300).map(now => (now.place(), now.speed, now.tempo))
  }
}
