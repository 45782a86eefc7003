// A board that clears its screen, or marks its frames, isn't seen half drawn.
import exec { ScriptStep }
import tasks
import server/scenarios { start_command }
import ./main { far_text, with_board }
import ./rig { page, text_after }

with scenarios

// Runs a board that writes `opening`, takes a while, draws the same five rows as ever and a count,
// writes `closing` and pauses. The rows have to reach the far end, and then stay there.
fn expect_steady(opening: Str, drawing: Duration, closing: Str, pause: Duration) {
  still = page(0, 1, 5)
  var steps: List<ScriptStep> = [:stdout(still), :sleep(3s)]
  for frame in 0..(4s).ms() / (drawing + pause).ms() {
    rest = still + page(frame, 6, 7) + closing
    steps.append([:stdout(opening), :sleep(drawing), :stdout(rest), :sleep(pause)])
  }

  with_board(steps + [:sleep(1h)], () => {
    process = start_command("board")
    _ = tasks.sleep(3s)
    for _ in 0..40 {
      expect far_text(process).starts_with(text_after(still.bytes))
      _ = tasks.sleep(100ms)
    }
  })
}

test "a board that marks its frames is never seen blank in the middle of one" {
  expect_steady("\u{1b}[?2026h\u{1b}[2J", 20ms, "\u{1b}[?2026l", each(0ms, 50ms))
}

test "a board that's redrawn by `clear; report` isn't wiped while the report starts" {
  expect_steady("\u{1b}[H\u{1b}[2J\u{1b}[3J", each(20ms, 300ms), "", each(0ms, 700ms))
}

const report = List
  .filled_by(20, row => {
    "{(row + 1).zero_pad(2)} Harbor depot has diesel, rice and water for nine days\r\n"
  })
  .join("")

// Clears the screen and prints the report, this many times.
fn reports(clear: Str, count: Int) -> List<ScriptStep> {
  var steps = List<ScriptStep>()
  for _ in 0..count {
    steps.append([:stdout(clear), :sleep(100ms), :stdout(report), :sleep(2s)])
  }

  steps
}

test "a report that clears its screen arrives and stays, however the clear is written" {
  (heading, clear) = each(
    ("", "\u{1b}[1;1H\u{1b}[0J"),
    ("", "\u{1b}[H\u{1b}[0J"),
    ("Supply report\r\n", "\u{1b}[2H\u{1b}[J"),
  )
  with_board([:stdout(heading)] + reports(clear, 15), () => {
    process = start_command("board")
    _ = tasks.sleep(8s)
    expect far_text(process) == text_after((heading + report).bytes)
    cost = process.stdout_bytes().size
    _ = tasks.sleep(22s)
    expect process.stdout_bytes().size == cost and cost < 1500
  })
}

test "a report that's cleared for good is gone within a second" {
  clear = "\u{1b}[1;1H\u{1b}[0J"
  with_board(reports(clear, 4) + [:stdout("{clear}Closed"), :sleep(1h)], () => {
    process = start_command("board")
    _ = tasks.sleep(2100ms * 4 + 1s)
    expect far_text(process) == "Closed"
  })
}
