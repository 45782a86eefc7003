import ./mirror { RealScreen }
import ./screen { Dimensions }

// Absorbs each output at its time after the last key's time, both in milliseconds, and then takes
// one frame. Returns the times in its response.
fn response_after(outputs: [(Str, Int, Int?)]) -> (Int, Int?)? {
  var real = RealScreen.new(Dimensions { columns: 10, rows: 2 })
  start = Clock.monotonic()
  for (output, ms, key_ms) in outputs {
    _ = real.absorb(output.bytes, start + ms * 1ms, key_ms.map(key => start + key * 1ms))
  }

  response = try real.take_frame(start + 1h)?.response
  ((response.key - start).ms(), response.moved_by.map(key => (key - start).ms()))
}

test "a move belongs to a key for a second, however late its frame is taken" {
  expect response_after([("\t", 1000, 0)]) == (0, 0)
  expect response_after([("\t", 1001, 0)]) is none
  expect response_after([("\t", 0, none)]) is none
  expect response_after([("\t", 900, 0), ("\r", 1100, 0)]) == (0, 0)
  expect response_after([("a\r", 900, 0), ("\t", 1100, 0)]) == (0, none)
}

test "a cursor that's hidden, or left where it was, hasn't moved" {
  expect response_after([(each("a\r", "\u{1b}[?25l\t"), 5, 0)]) == (0, none)
}

test "a move isn't lost when the next key undoes it, or doesn't move" {
  expect response_after([("\t", 5, 0), ("\r", 35, 30)]) == (30, 30)
  expect response_after([("\t", 5, 0), ("\u{1b}[K", 35, 30)]) == (30, 0)
}
