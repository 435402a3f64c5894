// Mutes with a ramp of 16 frames, once something has been heard.
fn playing() -> Mutes {
  var mutes = Mutes.new(16)
  mutes.pass(1)
  mutes
}

test "a ramp is 2 ms, rounded down" {
  expect timing.ramp_frames(48_000) == 96 and timing.ramp_frames(44_499) == 88
}

test "every channel is heard at first" {
  expect Mutes.new(16).share(u8(each(0, 255))) == Share { parts: 16, whole: 16, is_muted: false }
}

test "a share moves by one part with each frame, and then stays" {
  var mutes = playing()
  mutes.set(255, true)
  for frame in 0..20 {
    expect mutes.share(255).parts == max(16 - frame, 0) and mutes.share(254).parts == 16
    expect mutes.may_be_moving_after(0) == (frame < 16)
    mutes.set(255, true)  // Saying so again changes nothing.
    mutes.pass(1)
  }
}

test "a share turns back from where it is" {
  var mutes = playing()
  mutes.set(3, true)
  mutes.pass(10)
  mutes.set(3, false)
  expect [0, 1, 10, 11].map(frames => mutes.share(3).after(frames).parts) == [6, 7, 16, 16]
}

test "a change is whole at once until a frame has been heard" {
  var mutes = Mutes.new(16)
  mutes.pass(0)
  mutes.set(3, true)
  expect mutes.share(3).parts == 0 and not mutes.may_be_moving_after(0)
}

test "a cut finishes the changes before it, and those just after it" {
  var mutes = playing()
  mutes.set(3, true)
  mutes.pass(1)
  mutes.cut()
  mutes.set(4, true)
  expect mutes.share(3).parts == 0 and mutes.share(4).parts == 0
}
