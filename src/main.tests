// These tests run the real main with a scripted program, in simulated time. The scripts in test/
// use real programs and terminals.
import exec { Script, ScriptStep }
import tasks
import server/scenarios { HostProcess, becomes_true, run_command, start_command }
import ./rig { ascii_rows, at, ctrl_l, page, text_after }

with scenarios

// Runs a scene in which the program `board` takes these steps, and then exits with 3.
pub fn with_board(steps: [ScriptStep], scene: fn()) {
  scenarios.run(main, autostart: false, () => {
    Exec.register("board", Script { steps, code: 3 })
    scene()
  })
}

pub fn far_text(process: HostProcess) -> Text { text_after(process.stdout_bytes()) }

// A board that redraws everything ten times a second.
fn busy(seconds: Int) -> List<ScriptStep> {
  var steps = List<ScriptStep>()
  for frame in 0..seconds * 10 { steps.append([:stdout(page(frame, 1, 23)), :sleep(100ms)]) }
  steps
}

test "the last screen is delivered, and the program's exit code is passed on" {
  with_board([:stdout(page(1, 1, 23))], () => {
    result = run_command("board")
    expect result.exit_code == 3 and result.stderr == ""
    expect text_after(result.stdout.bytes) == text_after(page(1, 1, 23).bytes)
  })
}

test "a busy board stays within the budget, and catches up when it goes quiet" {
  with_board(busy(4) + [:sleep(1h)], () => {
    process = start_command("--rate 200 board")
    var totals = List<(MonotonicTime, Int)>()
    for _ in 0..800 {
      now = Clock.monotonic()
      total = process.stdout_bytes().size
      expect totals.all(((then, earlier)) => now - then >= 1s or total - earlier <= 200)
      totals.push((now, total))
      _ = tasks.sleep(19ms)
    }

    expect far_text(process) == text_after(page(39, 1, 23).bytes)
  })
}

test "the regions that are marked as urgent are sent after the cursor's line, and before the rest" {
  board = "{at(1)}TITLE{at(20)}BESIDE{at(20, 41)}FLOOD{at(23)}FIRE{at(24)}PROMPT"
  with_board([:stdout(board)], () => {
    sent = run_command("--urgent 20:41-80 -u 23 board").stdout
    words: List<Str> = ["PROMPT", "FLOOD", "FIRE", "TITLE", "BESIDE"]
    places = words.filter_map(word => sent.find_bytes(word))
    expect places.size == words.size and places.is_sorted()
  })
}

test "keys reach the program while the link is far behind" {
  with_board([:stdout(page(1)), :read_until("quit\r")], () => {
    process = start_command("--rate 1 board")
    _ = tasks.sleep(1s)
    process.type_text("\u{1b}[A\u{3}quit\r")
    expect becomes_true(20ms, () => Exec.stdin_of(0) == "\u{1b}[A\u{3}quit\r")
  })
}

test "output, keys and updates can all be busy at once" {
  var steps = List<ScriptStep>()
  for frame in 0..30 {
    steps.append([:stdout(page(frame, 1, 23)), :read_until("{frame};")])
  }

  with_board(steps + [:stdout("{at(24)}all keys read")], () => {
    process = start_command("--urgent 1-2 board")
    for frame in 0..30 {
      _ = tasks.sleep(7ms * frame)
      process.type_text("{frame};")
      expect becomes_true(20ms, () => Exec.stdin_of(0).ends_with("{frame};"))
    }

    expect process.wait_for_exit(10s) == 3
    expect far_text(process) == text_after("{page(29, 1, 23)}{at(24)}all keys read".bytes)
  })
}

// Runs a board that writes `opening`, takes a while, draws the same five rows as ever and a count,
// writes `closing` and pauses. The rows have to reach the far end, and then stay there.
fn expect_steady(opening: Str, drawing: Duration, closing: Str, pause: Duration) {
  still = page(0, 1, 5)
  var steps: List<ScriptStep> = [:stdout(still), :sleep(3s)]
  for frame in 0..(4s).ms() / (drawing + pause).ms() {
    rest = still + page(frame, 6, 7) + closing
    steps.append([:stdout(opening), :sleep(drawing), :stdout(rest), :sleep(pause)])
  }

  with_board(steps + [:sleep(1h)], () => {
    process = start_command("board")
    _ = tasks.sleep(3s)
    for _ in 0..40 {
      expect far_text(process).starts_with(text_after(still.bytes))
      _ = tasks.sleep(100ms)
    }
  })
}

test "a board that marks its frames is never seen blank in the middle of one" {
  expect_steady("\u{1b}[?2026h\u{1b}[2J", 20ms, "\u{1b}[?2026l", each(0ms, 50ms))
}

test "a board that's redrawn by `clear; report` isn't wiped while the report starts" {
  expect_steady("\u{1b}[H\u{1b}[2J\u{1b}[3J", each(20ms, 300ms), "", each(0ms, 700ms))
}

const report = List
  .filled_by(20, row => {
    "{(row + 1).zero_pad(2)} Harbor depot has diesel, rice and water for nine days\r\n"
  })
  .join("")

// Clears the screen and prints the report, this many times.
fn reports(clear: Str, count: Int) -> List<ScriptStep> {
  var steps = List<ScriptStep>()
  for _ in 0..count {
    steps.append([:stdout(clear), :sleep(100ms), :stdout(report), :sleep(2s)])
  }

  steps
}

test "a report that clears its screen arrives and stays, however the clear is written" {
  (heading, clear) = each(
    ("", "\u{1b}[1;1H\u{1b}[0J"),
    ("", "\u{1b}[H\u{1b}[0J"),
    ("Supply report\r\n", "\u{1b}[2H\u{1b}[J"),
  )
  with_board([:stdout(heading)] + reports(clear, 15), () => {
    process = start_command("board")
    _ = tasks.sleep(8s)
    expect far_text(process) == text_after((heading + report).bytes)
    cost = process.stdout_bytes().size
    _ = tasks.sleep(22s)
    expect process.stdout_bytes().size == cost and cost < 1500
  })
}

test "a report that's cleared for good is gone within a second" {
  clear = "\u{1b}[1;1H\u{1b}[0J"
  with_board(reports(clear, 4) + [:stdout("{clear}Closed"), :sleep(1h)], () => {
    process = start_command("board")
    _ = tasks.sleep(2100ms * 4 + 1s)
    expect far_text(process) == "Closed"
  })
}

// A row of output, and then a pause. The pauses straddle the times that a frame is held for.
data Burst { row: u8, is_marked: Bool, pause_ms: u8 }
type Bursts = List<Burst> where it.size <= 12

test "whenever the program pauses or exits, its last words arrive" (bursts: Bursts, exits: Bool) {
  var steps = List<ScriptStep>(), output = ""
  for number, burst in bursts {
    // A marked frame is never closed, so only its time limit lets it through.
    mark = if burst.is_marked { "\u{1b}[?2026h" } else { "" }
    text = mark + page(number, burst.row % 24 + 1, burst.row % 24 + 1)
    steps.append([:sleep(1ms * Int(burst.pause_ms)), :stdout(text)])
    output.add(text)
  }

  if not exits { steps.push(:sleep(1h)) }
  with_board(steps, () => {
    process = start_command("--rate 1000 board")
    expect process.wait_for_exit(6s) == if exits { 3 } else { none }
    expect far_text(process) == text_after(output.bytes)
  })
}

// Checks the first row on a distant terminal that counts widths as xterm does. It has to start with
// the symbol, and have nothing else but `words`, from this column on.
fn expect_row(writes: [Text], symbol: Str, column: Size, words: Str) {
  pause = each(0ms, 1s)
  var steps = List<ScriptStep>()
  for text in writes { steps.append([:stdout(text), :sleep(pause)]) }
  with_board(steps, () => {
    sent = run_command("board").stdout
    expect ascii_rows(sent)[0] == " ".repeat(column - 1) + words
    expect text_after(sent.bytes).starts_with(symbol)
  })
}

test "a selector doesn't change the figure beside its sign" {
  expect_row(["⚠\u{fe0f} diesel 5000", "{at(1, 12)}75"], "⚠", 3, "diesel 5075")
}

test "a skin tone doesn't change the figure beside its emoji" {
  expect_row(["👍🏽 diesel 5000", "{at(1, 15)}75"], "👍", 6, "diesel 5075")
}

test "a joiner doesn't change the figure beside its emoji" {
  expect_row(["🧑\u{200d}⚕\u{fe0f} diesel 5000", "{at(1, 14)}75"], "🧑", 5, "diesel 5075")
}

test "an emoji whose parts are written apart doesn't shift its row" {
  writes: List<Text> = ["👍", "{at(1, 3)}🏽 diesel 5000", "{at(1, 30)}|"]
  expect_row(writes, "👍", 6, "diesel 5000".pad_end(24) + "|")
}

test "a sign takes the cells that curses gives it, also after Ctrl-L" {
  (sign, column) = each(
    ("\u{2630}", 12),
    ("\u{268a}", 12),
    ("\u{1d300}", 12),
    ("\u{601}", 12),
    ("\u{6dd}", 12),
    ("\u{3248}", 13),
    ("a\u{1171e}", 12),
  )
  change: List<ScriptStep> = [:sleep(each(0ms, 1s)), :stdout("{at(1, column)}75"), :sleep(1h)]
  with_board([:stdout("{sign} diesel 5000")] + change, () => {
    process = start_command("board")
    for _ in 0..2 {
      _ = tasks.sleep(3s)
      expect ascii_rows(process.stdout())[0][1..] == "diesel 5075".pad_start(column)
      expect process.stdout().contains(sign)
      process.type_text(ctrl_l)
    }
  })
}

test "single emoji, flags, accents and writing systems show whole" {
  rows = ["✅", "🇳🇵", "e\u{301}", "पानी"].map(symbol => "{symbol} diesel 5000")
  with_board([:stdout(rows.join("\r\n"))], () => {
    sent = run_command("board").stdout
    expect text_after(sent.bytes) == rows.join("\n")
    expect ascii_rows(sent).filter_map(row => row.find_bytes("5000")) == [10, 10, 9, 12]
  })
}

test "the program's questions are answered without using the link" {
  with_board([:stdout("{at(5, 7)}\u{1b}[6n"), :read_until("\u{1b}[5;7R"), :stdout("ok")], () => {
    result = run_command("board")
    expect text_after(result.stdout.bytes) == "ok" and not result.stdout.contains("6n")
  })
}

test "a signal hangs up on the program, and restores the distant terminal" {
  with_board([:stdout("\u{1b}[?25l\u{1b}[31m{page(1)}"), :sleep(1h)], () => {
    process = start_command("board")
    _ = tasks.sleep(8s)
    process.signal(:term)
    expect process.wait_for_exit(1s) == 143
    expect Exec.signals.has(:hup) and process.stdout().ends_with("\u{1b}[?25h")
  })
}

test "the program's screen has the size that was given" {
  with_board([:stdout("{at(99, 99)}\u{1b}[6n"), :read_until("\u{1b}[5;40R"), :stdout("!")], () => {
    expect run_command("--size 40x5 board").stdout.contains("\u{1b}[5;40H!")
  })
}

test "a link that closes ends the program" {
  with_board(busy(2), () => {
    process = start_command("board")
    process.close_output()
    expect process.wait_for_exit(1s) == 125
    expect Exec.signals.has(:hup) and process.stderr().starts_with("trickle: the link failed")
  })
}

test "bad options are refused before anything runs" {
  arguments = each(
    "",
    "--rate 0 board",
    "-u 0 board",
    "-u 25 board",
    "-u 1:81 board",
    "-s 80 board",
    "-s 0x9 board",
  )
  with_board([], () => {
    result = run_command(arguments)
    expect result.exit_code == 2 and result.stdout == ""
  })
}
