// A board that clears its screen, or marks its frames, isn't seen half drawn.
import exec { ScriptStep }
import tasks
import server/scenarios { start_command }
import ./main { far_text, with_board }
import ./mirror { RealScreen, board_size, hold_after, text_of }
import ./rig { at, noise, page, screen_after, text_after }

with scenarios

// Returns a real screen that's full of text, which was taken a second ago.
fn full_board() -> RealScreen {
  var real = RealScreen.new(board_size)
  now = Clock.monotonic()
  _ = real.absorb(noise(0, 200).bytes, now - 2s)
  _ = real.take_frame(now - 1s)
  real
}

table Move     | text: Str {
  home         | "\u{1b}[H"
  home_in_full | "\u{1b}[1;1H"
  home_as_f    | "\u{1b}[;f"
  home_and_pen | "\u{1b}[01;01H\u{1b}[0m"
  second_row   | "\u{1b}[2H"
  up           | "\u{1b}[6A\r"
  middle       | "\u{1b}[5;8H"
  last_row     | "\u{1b}[10;12H"
  last_cell    | "\u{1b}[99;99H"
}

const erase_parameters: List<Text> = ["", "0", "00", ";", "0;0", "1", "01", "2", "02", "2;0"]

// Returns the screens that are taken in the 600 ms from the output on, with their times. It follows
// a full screen, and is cut in two at some byte.
fn frames_after(output: Str, cut: Size, is_page_taken: Bool) -> List<(Int, Screen)> {
  var real = full_board(), taken = List<(Int, Screen)>()
  start = Clock.monotonic()
  if not is_page_taken { _ = real.absorb("{at(1)}{noise(1, 200)}".bytes, start) }
  _ = real.absorb(output.bytes[..cut], start)
  _ = real.absorb(output.bytes[cut..], start)
  for ms in 0..600 {
    if real.take_frame(start + ms * 1ms) is some(frame) { taken.push((ms, frame.screen)) }
  }

  taken
}

// Runs a board that writes `opening`, takes a while, draws the same five rows as ever and a count,
// writes `closing` and pauses. The rows have to reach the far end, and then stay there.
fn expect_steady(opening: Str, drawing: Duration, closing: Str, pause: Duration) {
  still = page(0, 1, 5)
  var steps: List<ScriptStep> = [:stdout(still), :sleep(3s)]
  for frame in 0..(4s).ms() / (drawing + pause).ms() {
    rest = still + page(frame, 6, 7) + closing
    steps.append([:stdout(opening), :sleep(drawing), :stdout(rest), :sleep(pause)])
  }

  with_board(steps + [:sleep(1h)], () => {
    process = start_command("board")
    _ = tasks.sleep(3s)
    for _ in 0..40 {
      expect far_text(process).starts_with(text_after(still.bytes))
      _ = tasks.sleep(100ms)
    }
  })
}

const report = List
  .filled_by(20, row => {
    "{(row + 1).zero_pad(2)} Harbor depot has diesel, rice and water for nine days\r\n"
  })
  .join("")

// Clears the screen and prints the report, this many times.
fn reports(clear: Str, count: Int) -> List<ScriptStep> {
  var steps = List<ScriptStep>()
  for _ in 0..count {
    steps.append([:stdout(clear), :sleep(100ms), :stdout(report), :sleep(2s)])
  }

  steps
}

test "a screen that's cleared for good is shown, and one that's filled at once isn't held" {
  expect hold_after(full_board(), "\u{1b}[H\u{1b}[2J$ ") is some(ms) and 500 <= ms <= 530
  expect hold_after(full_board(), "\u{1b}[H\u{1b}[2J{noise(1, 150)}") == 1
}

test "however an erase is written, it's held if and only if it takes over a quarter of the text" (
  move: Move,
  spelling: u8,
  cut: u8,
  is_page_taken: Bool,
) {
  parameters = erase_parameters[spelling % erase_parameters.size]
  output = "{move.text}\u{1b}[{parameters}J"
  text = noise(Int(not is_page_taken), 200)
  (full, erased) = (screen_after(text, board_size), screen_after(text + output, board_size))

  is_cut = cut > 127
  taken = frames_after(output, if is_cut { cut % output.size } else { 0 }, is_page_taken)
  if text_of(erased).count(" ") <= 50 {
    expect taken == [(3, erased)]
    return
  }

  // Meanwhile the link has the whole page. A move that the erase needs isn't part of it.
  expect taken.last() is some((ms, last)) and 500 <= ms <= 503 and last == erased
  held = taken[..taken.size - 1]
  expect is_page_taken or not held.is_empty()
  may_move = is_cut or (parameters.contains("2") and erased.cursor != Place { row: 0, column: 0 })
  expect held.all(((_, each)) => each.cells == full.cells and (may_move or each == full))
}

test "a cursor that's left at a prompt stays there, though the next frame follows at once" {
  opening = each("\u{1b}[2J\u{1b}[H", "\u{1b}[H\u{1b}[2J", "\u{1b}[2H\u{1b}[J", "\u{1b}[?2026h")
  switch = each("", "\u{1b}[?1049h" + noise(2, 200))
  taken = frames_after(switch + at(4, 7) + opening, 0, is_page_taken: false)
  expect taken[0].0 == 0 and taken[0].1.cursor == Place { row: 3, column: 6 }
}

test "blanking all the upper or lower rows is held as a clear, even if no one erase does it" {
  output = each(
    List.filled_by(10, row => "{at(row + 1)}\u{1b}[2K").join(""),
    "\u{1b}[2K\u{1b}[A".repeat(5),
    "\u{1b}[A\r\u{1b}[J".repeat(5),
    "{at(2)}\u{1b}[99M",
    "\u{1b}[?1049h",
  )
  expect frames_after(output, 0, is_page_taken: true) is [(ms, _)] and 500 <= ms <= 503
}

test "a shell's erase at its prompt delays nothing, even after its output has scrolled text away" {
  output = "{"\r\nok".repeat(each(0, 20))}\r\n\r\u{1b}[J$ "
  expect frames_after(output, 0, is_page_taken: each(true, false)) is [(3, _)]
}

test "an erase that comes apart from its jump still ends the frame before it" {
  taken = frames_after("{at(5, 8)}\u{1b}[J", 6, is_page_taken: false)
  expect taken.map(((ms, _)) => ms) == [0, 500]
}

test "a row isn't taken half overwritten, just before the erase that ends it" {
  expect frames_after("{at(1)}Closed\u{1b}[J", 0, is_page_taken: true) is [(ms, _)] and ms >= 500
}

test "a board that marks its frames is never seen blank in the middle of one" {
  expect_steady("\u{1b}[?2026h\u{1b}[2J", 20ms, "\u{1b}[?2026l", each(0ms, 50ms))
}

test "a board that's redrawn by `clear; report` isn't wiped while the report starts" {
  expect_steady("\u{1b}[H\u{1b}[2J\u{1b}[3J", each(20ms, 300ms), "", each(0ms, 700ms))
}

test "a report that clears its screen arrives and stays, however the clear is written" {
  (heading, clear) = each(
    ("", "\u{1b}[1;1H\u{1b}[0J"),
    ("", "\u{1b}[H\u{1b}[0J"),
    ("Supply report\r\n", "\u{1b}[2H\u{1b}[J"),
  )
  with_board([:stdout(heading)] + reports(clear, 15), () => {
    process = start_command("board")
    _ = tasks.sleep(8s)
    expect far_text(process) == text_after((heading + report).bytes)
    cost = process.stdout_bytes().size
    _ = tasks.sleep(22s)
    expect process.stdout_bytes().size == cost and cost < 1500
  })
}

test "a report that's cleared for good is gone within a second" {
  clear = "\u{1b}[1;1H\u{1b}[0J"
  with_board(reports(clear, 4) + [:stdout("{clear}Closed"), :sleep(1h)], () => {
    process = start_command("board")
    _ = tasks.sleep(2100ms * 4 + 1s)
    expect far_text(process) == "Closed"
  })
}
