// These tests run the real main with a scripted program, in simulated time. So do the tests of
// clears, emoji, stays, marks and repaints, in their own files. The scripts in test/ use real
// programs and terminals.
import exec { Script, ScriptStep }
import tasks
import server/scenarios { HostProcess, becomes_true, run_command, start_command }
import ./rig { at, page, text_after }

with scenarios

// Runs a scene in which the program `board` takes these steps, and then exits with 3.
pub fn with_board(steps: [ScriptStep], scene: fn()) {
  scenarios.run(main, autostart: false, () => {
    Exec.register("board", Script { steps, code: 3 })
    scene()
  })
}

pub fn far_text(process: HostProcess) -> Text { text_after(process.stdout_bytes()) }

// A board that redraws everything ten times a second.
fn busy(seconds: Int) -> List<ScriptStep> {
  var steps = List<ScriptStep>()
  for frame in 0..seconds * 10 { steps.append([:stdout(page(frame, 1, 23)), :sleep(100ms)]) }
  steps
}

test "the last screen is delivered, and the program's exit code is passed on" {
  with_board([:stdout(page(1, 1, 23))], () => {
    result = run_command("board")
    expect result.exit_code == 3 and result.stderr == ""
    expect text_after(result.stdout.bytes) == text_after(page(1, 1, 23).bytes)
  })
}

test "a busy board stays within the budget, and catches up when it goes quiet" {
  with_board(busy(4) + [:sleep(1h)], () => {
    process = start_command("--rate 200 board")
    var totals = List<(MonotonicTime, Int)>()
    for _ in 0..800 {
      now = Clock.monotonic()
      total = process.stdout_bytes().size
      expect totals.all(((then, earlier)) => now - then >= 1s or total - earlier <= 200)
      totals.push((now, total))
      _ = tasks.sleep(19ms)
    }

    expect far_text(process) == text_after(page(39, 1, 23).bytes)
  })
}

test "the regions that are marked as urgent are sent after the cursor's line, and before the rest" {
  board = "{at(1)}TITLE{at(20)}BESIDE{at(20, 41)}FLOOD{at(23)}FIRE{at(24)}PROMPT"
  with_board([:stdout(board)], () => {
    sent = run_command("--urgent 20:41-80 -u 23 board").stdout
    words: List<Str> = ["PROMPT", "FLOOD", "FIRE", "TITLE", "BESIDE"]
    places = words.filter_map(word => sent.find_bytes(word))
    expect places.size == words.size and places.is_sorted()
  })
}

test "keys reach the program while the link is far behind" {
  with_board([:stdout(page(1)), :read_until("quit\r")], () => {
    process = start_command("--rate 1 board")
    _ = tasks.sleep(1s)
    process.type_text("\u{1b}[A\u{3}quit\r")
    expect becomes_true(20ms, () => Exec.stdin_of(0) == "\u{1b}[A\u{3}quit\r")
  })
}

test "output, keys and updates can all be busy at once" {
  var steps = List<ScriptStep>()
  for frame in 0..30 {
    steps.append([:stdout(page(frame, 1, 23)), :read_until("{frame};")])
  }

  with_board(steps + [:stdout("{at(24)}all keys read")], () => {
    process = start_command("--urgent 1-2 board")
    for frame in 0..30 {
      _ = tasks.sleep(7ms * frame)
      process.type_text("{frame};")
      expect becomes_true(20ms, () => Exec.stdin_of(0).ends_with("{frame};"))
    }

    expect process.wait_for_exit(10s) == 3
    expect far_text(process) == text_after("{page(29, 1, 23)}{at(24)}all keys read".bytes)
  })
}

// A row of output, and then a pause. The pauses straddle the times that a frame is held for.
data Burst { row: u8, is_marked: Bool, pause_ms: u8 }
type Bursts = List<Burst> where it.size <= 12

test "whenever the program pauses or exits, its last words arrive" (bursts: Bursts, exits: Bool) {
  var steps = List<ScriptStep>(), output = ""
  for number, burst in bursts {
    // A marked frame is never closed, so only its time limit lets it through.
    mark = if burst.is_marked { "\u{1b}[?2026h" } else { "" }
    text = mark + page(number, burst.row % 24 + 1, burst.row % 24 + 1)
    steps.append([:sleep(1ms * Int(burst.pause_ms)), :stdout(text)])
    output.add(text)
  }

  if not exits { steps.push(:sleep(1h)) }
  with_board(steps, () => {
    process = start_command("--rate 1000 board")
    expect process.wait_for_exit(6s) == if exits { 3 } else { none }
    expect far_text(process) == text_after(output.bytes)
  })
}

test "the program's questions are answered without using the link" {
  with_board([:stdout("{at(5, 7)}\u{1b}[6n"), :read_until("\u{1b}[5;7R"), :stdout("ok")], () => {
    result = run_command("board")
    expect text_after(result.stdout.bytes) == "ok" and not result.stdout.contains("6n")
  })
}

test "a signal hangs up on the program, and restores the distant terminal" {
  with_board([:stdout("\u{1b}[?25l\u{1b}[31m{page(1)}"), :sleep(1h)], () => {
    process = start_command("board")
    _ = tasks.sleep(8s)
    process.signal(:term)
    expect process.wait_for_exit(1s) == 143
    expect Exec.signals.has(:hup) and process.stdout().ends_with("\u{1b}[?25h")
  })
}

test "the program's screen has the size that was given" {
  with_board([:stdout("{at(99, 99)}\u{1b}[6n"), :read_until("\u{1b}[5;40R"), :stdout("!")], () => {
    expect run_command("--size 40x5 board").stdout.contains("\u{1b}[5;40H!")
  })
}

test "a link that closes ends the program" {
  with_board(busy(2), () => {
    process = start_command("board")
    process.close_output()
    expect process.wait_for_exit(1s) == 125
    expect Exec.signals.has(:hup) and process.stderr().starts_with("trickle: the link failed")
  })
}

test "bad options are refused before anything runs" {
  arguments = each(
    "",
    "--rate 0 board",
    "-u 0 board",
    "-u 25 board",
    "-u 1:81 board",
    "-s 80 board",
    "-s 0x9 board",
  )
  with_board([], () => {
    result = run_command(arguments)
    expect result.exit_code == 2 and result.stdout == ""
  })
}
