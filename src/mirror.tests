const size = Dimensions { columns: 10, rows: 2 }

test "a frame is taken once, after the program pauses" {
  var real = RealScreen.new(size)
  start = Clock.monotonic()
  _ = real.absorb("a".bytes, start)
  expect real.take_frame(start + 1ms) is none
  expect real.take_frame(start + 3ms) is not none
  expect real.take_frame(start + 1s) is none
}

// Returns how many milliseconds pass before a frame can be taken, if the program never pauses.
fn hold_after(output: Str) -> Int? {
  var real = RealScreen.new(size)
  start = Clock.monotonic()
  for ms in 0..1000 {
    _ = real.absorb(output.bytes, start + ms * 1ms)
    if real.take_frame(start + ms * 1ms) is not none { return ms }
  }

  none
}

test "a program that never finishes a frame is still shown" {
  expect hold_after("a") == 30
  expect hold_after("\u{1b}[?2026h") == 150
}

test "a resize makes one frame that says so, even at the same size" {
  var real = RealScreen.new(size)
  start = Clock.monotonic()
  resized = each(size, Dimensions { columns: 4, rows: 3 })
  real.resize(resized, start)
  expect real.take_frame(start + 1s) is some(frame)
    and frame.is_after_resize
    and frame.screen.size == resized
  _ = real.absorb("a".bytes, start + 1s)
  expect real.take_frame(start + 2s)?.is_after_resize == false
}
