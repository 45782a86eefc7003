// These run the whole relay, damage its distant terminal, and press Ctrl-L.
import exec { ScriptStep }
import tasks
import extra/tui
import server/scenarios { HostProcess, becomes_true, start_command }
import ./emulator { screen_of }
import ./form { Event, Load, aside, board_frame, field, figures, film_of, frames, tab }
import ./main { far_text, with_board }
import ./reader { entry, expect_in_order, number_of }
import ./rig { at, ctrl_l, page, screen_after, text_after }

with scenarios

fn supply_row(row: Int) -> Text { "{at(row)}{entry(row)}" }

const supplies = "\u{1b}[?1h{List.filled_by(20, row => supply_row(row + 1)).join("")}{at(24)}> "

// A distant terminal that a test can damage, and how many bytes it has had from the link.
type FarEnd { pane: tui.Pane = tui.Pane.new(80, 24, 0), received: Size = 0 }

// Returns how many bytes arrive in this time.
fn FarEnd.listen(edit self, process: HostProcess, time: Duration) -> Size {
  _ = tasks.sleep(time)
  sent = process.stdout_bytes()
  _ = @pane.push(sent[@received..])
  sent.size - replace(edit @received, sent.size)
}

fn FarEnd.replace_terminal(edit self) { @pane = tui.Pane.new(80, 24, 0) }

fn FarEnd.shows(self, output: Str) -> Bool { screen_of(@pane) == screen_after(output) }

fn FarEnd.has_row(self, row: Size, output: Str) -> Bool {
  screen_of(@pane).row(row - 1) == screen_after(output).row(row - 1)
}

// Runs a board that draws the supplies and then takes these steps. The scene begins at 6 seconds.
fn with_supplies(options: Str, steps: [ScriptStep], scene: fn(HostProcess, edit FarEnd)) {
  with_board([:stdout(supplies)] + steps + [:sleep(1h)], () => {
    process = start_command("{options} board")
    var far = FarEnd {}
    _ = far.listen(process, 6s)
    expect far.shows(supplies)
    scene(process, edit far)
  })
}

// Presses Ctrl-L at this interval, and replaces the terminal just before the last time.
fn keep_pressing(process: HostProcess, edit far: FarEnd, gap: Duration, time: Duration) {
  for _ in 0..time.ms() / gap.ms() {
    process.type_text(ctrl_l)
    _ = far.listen(process, gap)
  }

  far.replace_terminal()
  process.type_text(ctrl_l)
}

test "Ctrl-L repaints a fresh terminal, for about what the first painting cost" {
  with_supplies(each("", "--whole 1-24", "--log 1-20"), [], (process, edit far) => {
    first_cost = far.received
    far.replace_terminal()
    process.type_text(ctrl_l)
    expect far.listen(process, 6s) <= first_cost + 100
    expect far.shows(supplies) and far.listen(process, 10s) == 0
  })
}

test "Ctrl-L undoes what noise has done" {
  with_supplies("", [], (process, edit far) => {
    _ = far.pane.push("{at(3, 5)}9{at(22, 30)}xq#\u{1b}[5;9r\u{1b}[31;44m\u{1b}[4h".bytes)
    _ = far.pane.push("\u{1b}(0\u{1b}[?1000h\u{1b}[?25l\u{1b}[1".bytes)
    process.type_text(ctrl_l)
    _ = far.listen(process, 6s)
    expect far.shows(supplies)
  })
}

test "after Ctrl-L, the cursor's line and the urgent row are right within a second" {
  with_supplies("--urgent 12", [], (process, edit far) => {
    far.replace_terminal()
    process.type_text(ctrl_l)
    _ = far.listen(process, 1s)
    expect far.has_row(24, supplies) and far.has_row(12, supplies)
  })
}

test "Ctrl-L among other keys reaches the program, and repaints even if the program then ends" {
  ending: List<ScriptStep> = each([], [:sleep(1h)])
  with_board([:stdout(supplies), :read_until("b")] + ending, () => {
    process = start_command("board")
    var far = FarEnd {}
    _ = far.listen(process, 6s)
    far.replace_terminal()
    process.type_text("a{ctrl_l}b")
    expect becomes_true(20ms, () => Exec.stdin_of(0) == "a{ctrl_l}b")
    _ = far.listen(process, 6s)
    expect far.shows(supplies + if ending.is_empty() { "\u{1b}[?1l" } else { "" })
  })
}

test "Ctrl-L brings back a fast log's heading, and its entries are whole and in order" {
  heading = "{at(1)}Convoys today{at(24)}"
  var steps: List<ScriptStep> = [:stdout(heading)]
  for number in 1..=300 {
    steps.append([:stdout(aside("\u{1b}[2;22r{at(22)}\n{entry(number)}\u{1b}[r")), :sleep(100ms)])
  }

  with_board(steps, () => {
    process = start_command("--log 2-22 board")
    var far = FarEnd {}
    _ = far.listen(process, 8s + 70ms * each(0..3))
    far.replace_terminal()
    process.type_text(ctrl_l)
    _ = far.listen(process, 1500ms)
    expect far.has_row(1, heading)

    _ = tasks.sleep(10s)
    var seen = Set<Int>()
    for byte in process.stdout_bytes()[far.received..] {
      _ = far.pane.push([byte])
      lines = far.pane.frame(0).text().lines().map(line => "{line.trim_end()}")
      expect lines[0] == "Convoys today"
      expect_in_order(lines)
      for line in lines {
        number = number_of(line) else continue
        expect line == entry(number)
        seen.add(number)
      }
    }

    expect seen.size >= 30
  })
}

test "no other key asks for a repaint, and nor does a form feed that the program prints" {
  key = each("x", "L", "\u{b}", "\r")
  answer = each("\u{1b}[H\u{1b}[2J{supplies}", aside(at(22) + ctrl_l))
  with_supplies("", [:read_until(key), :stdout(answer)], (process, edit far) => {
    process.type_text(key)
    expect far.listen(process, 6s) == 0
  })
}

test "a move just before Ctrl-L is still shown, along with its line" {
  key = Event { ms: each(0..12) * 50, key: ctrl_l, output: "" }
  tabs = [tab(-500, 2), tab(0, 1)]
  board = each(frames(3000, figures), [Event { ms: -1000, output: aside(page(0, 1, 20)) }])
  film = film_of(board + tabs + [key], 3000)
  expect film.sights.any(sight => {
    sight.cursor == field(1) and sight.until_ms - sight.ms >= 250 and sight.text.contains("Amount:")
  })
}

test "a second Ctrl-L trusts nothing of the first one's repaint, and doesn't wait for it" {
  with_supplies("--urgent 12", [], (process, edit far) => {
    process.type_text(ctrl_l)
    _ = far.listen(process, each(10ms, 300ms, 1s, 3s, 4100ms))
    far.replace_terminal()
    process.type_text(ctrl_l)
    _ = far.listen(process, 1s)
    expect far.has_row(24, supplies) and far.has_row(12, supplies)
    _ = far.listen(process, 4s)
    expect far.shows(supplies) and far.listen(process, 10s) == 0
  })
}

test "however often Ctrl-L is pressed, the last press is answered" {
  (gap, limit) = each((33ms, 6s), (400ms, 9s), (1s, 9s))
  with_supplies("", [], (process, edit far) => {
    keep_pressing(process, edit far, gap, 1s * each(1..=7))
    _ = far.listen(process, limit)
    expect far.shows(supplies) and far.listen(process, 10s) == 0
  })
}

test "Ctrl-L that's held or pressed again and again starves no row, and keeps to the budget" {
  set_time_limit(120s)
  gap_ms = each(33, 400, 1500)
  keys = List.filled_by(20_000 / gap_ms, n => Event { ms: n * gap_ms, key: ctrl_l, output: "" })
  note = Event { ms: 1000, output: aside("{at(24)}Bridge is out") }
  load = each(Load.quiet, Load.busy_form)
  board = [Event { ms: -4000, output: aside(page(0, 11, 14)) }, note]
    + frames(20_000, frame => board_frame(load, frame))
  film = film_of(board + keys, 20_000, each("", "--whole 1-24", "--log 1-10"))
  expect film.is_within_budget()
  expect film.sights.sum(sight => {
    if sight.text.contains("Bridge is out") { sight.until_ms - sight.ms } else { 0 }
  }) >= 900
}

test "a held Ctrl-L doesn't keep the relay from ending, with its last screen" {
  with_board([:stdout(supplies)], () => {
    process = start_command("--rate {each(100, 300, 10_000)} board")
    gap = each(33ms, 400ms)
    for _ in 0..(30s).ms() / gap.ms() {
      process.type_text(ctrl_l)
      if process.wait_for_exit(gap) is not none { break }
    }

    expect process.wait_for_exit(0s) == 3 and far_text(process) == text_after(supplies.bytes)
  })
}
