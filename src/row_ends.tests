import ./mirror { RealScreen }
import ./reader { whole_mark }
import ./rig { at }
import ./screen { Dimensions }

test "with a mark, a board that never pauses isn't read in the middle of a row" {
  var real = RealScreen.new(Dimensions { columns: 20, rows: 6 }, [whole_mark("1-5")])
  var output = "", frames = 0, waits_until = -1
  uses_line_feeds = each(true, false)
  for number in 1000..3000 {
    row = number % 5 + 1
    output.add(if uses_line_feeds and row > 1 { "\r\n" } else { at(row) })
    output.add("{number}{at(row, 11)}{number}")
  }

  start = Clock.monotonic()
  for ms, piece in output.bytes.chunks(each(37, 64)).list() {
    _ = real.absorb(piece, start + ms * 1ms)
    if ms > waits_until and real.ask_for_row_end(start + ms * 1ms) { waits_until = ms + 3 }
    if ms < waits_until { continue }
    frame = real.take_frame(start + ms * 1ms) else continue
    for row in 0..5 {
      expect frame.screen.row(row)[..10] == frame.screen.row(row)[10..]
    }

    frames += 1
  }

  expect frames >= 10
}
