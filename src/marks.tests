// Most of these run the whole relay with marks. whole.tests and log.tests try the painter alone.
import random
import extra/tui
import server/scenarios { run_command }
import ./emulator { screen_of }
import ./form { Event, Film, aside, film_of }
import ./main { with_board }
import ./reader { Reader, entry, expect_in_order, log_mark, number_of, unstyled, whole_mark }
import ./rig { at, noise, usual_size }

with scenarios

fn widened(mark: Mark, urgent: Str) -> Text {
  urgent_parts([mark], [whole_mark(urgent).area]).map(part => "{part}").join(" ")
}

const blank_start = Event { ms: -4000, output: "\u{1b}[2J{at(24)}" }

// Runs a board that starts blank, with the cursor on row 24. A reader judges every byte, and then
// `check` gets the time and the marked lines.
fn read_board(
  mark: Mark,
  options: Str,
  events: [Event],
  end_ms: Int,
  check: fn(Int, [Text]),
) -> Film {
  board = [blank_start] + events.sorted_by(event => event.ms)
  var crew = Reader.new(usual_size, [mark]), near = tui.Pane.new(80, 24, 0)
  for event in board {
    _ = near.push(event.output.bytes)
    crew.learn(screen_of(near))
  }

  film = film_of(board, end_ms, "{mark.kind.option} {mark.area} {options}")
  for sight in film.sights {
    for byte in sight.bytes {
      crew.receive(byte)
      check(sight.ms, crew.lines())
    }
  }

  check(end_ms, crew.lines())
  expect film.is_within_budget() and crew.shown == screen_of(near)
  film
}

// Scrolls entries up rows 1 to 22 for this many seconds.
fn convoy_log(per_second: Int, seconds: Int) -> List<Event> {
  List.filled_by(per_second * seconds, index => {
    output = aside("\u{1b}[1;22r{at(22)}\n{entry(index + 1)}\u{1b}[r")
    Event { ms: index * 1000 / per_second, output }
  })
}

// Each event logs an entry on rows 1 to 22, faster than the link can carry them. From 7 seconds on,
// and while they keep coming, the newest one that's shown has to be younger than `max_age_ms`.
fn expect_fresh_entries(events: [Event], per_second: Int, end_ms: Int, max_age_ms: Int) {
  logging_ms = events.size * 1000 / per_second
  _ = read_board(log_mark("1-22"), "", events, end_ms, (ms, styled_lines) => {
    lines = styled_lines.map(unstyled)
    expect_in_order(lines)
    numbers = lines.filter_map(line => number_of(line))
    expect ms < 7000 or numbers.size >= 7
    if 7000 <= ms <= logging_ms {
      expect ms - (numbers[numbers.size - 1] - 1) * 1000 / per_second < max_age_ms
    }
  })
}

expect widened(whole_mark("2-9:1-40"), "1-3:40-50") == "2-3:1-40"
expect widened(whole_mark("2-9:1-40"), "1-3:41-50") == ""
expect widened(log_mark("2-9"), "9:80") == "2-9"
expect widened(log_mark("2-9"), "10") == ""

test "a bad mark is refused by its option's name, before anything runs" {
  (options, name) = each(
    ("--log 1-5:1-40", "--log"),
    ("--log 5-2", "--log"),
    ("--log 25-30", "--log"),
    ("--whole 1-5 --log 5-9", "--log"),
    ("--log 1-5 --log 2", "--log"),
    ("--whole 25", "--whole"),
    ("--whole 1:81", "--whole"),
    ("--whole 2-1", "--whole"),
    ("--whole 1-5:1-40 --whole 5:40-80", "--whole"),
  )
  with_board([], () => {
    result = run_command("{options} board")
    expect result.exit_code == 2 and result.stdout == "" and Exec.calls.is_empty()
    expect result.stderr.lines()[0].contains(name)
  })
}

test "marks may touch each other, and overlap urgent regions" {
  options =
    each("--whole 1:1-40 --whole 1:41-80", "--whole 1-22 --urgent 22", "--log 1-22 --urgent 22")
  with_board([], () => { expect run_command("{options} board").exit_code == 3 })
}

test "on a table that keeps sorting itself, no row is spliced, and each is renewed in time" {
  var rng = random.new(1), depots = List.filled_by(20, depot => depot)
  events = List.filled_by(200, frame => {
    rng.shuffle(edit depots)
    var output = ""
    for row, depot in depots {
      output.add("{at(row + 1)}Depot{depot}\u{1b}[K{at(row + 1, 10)}")
      for _ in 0..6 { output.add("{rng.below(100_000)}".pad_start(9)) }
    }

    Event { ms: frame * 100, output: aside(output) }
  })

  var renewed_ms = List.filled(20, 0), seen = Set<Text>()
  _ = read_board(whole_mark("1-20"), "", events, 26_000, (ms, lines) => {
    for row, line in lines {
      if line.size == 63 and not seen.has(line) { renewed_ms[row] = ms }
      seen.add(line)
      expect ms - renewed_ms[row] <= 8000
    }
  })
}

test "entries that move up beside still notes aren't spliced, and the notes arrive and stay" {
  notes: List<Str> = ["Bridge is out", "Ford is open", "Fuel at noon"]
  events = List.filled_by(120, last => {
    rows = List.filled_by(22, row => {
      text = if last + row >= 21 { entry(last + row - 20) } else { "" }
      at(row + 1) + text.pad_end(60) + (notes.get(row - 4) else "")
    })

    Event { ms: last * 100, output: aside(rows.join("")) }
  })

  film = read_board(whole_mark("1-22:1-58"), "", events, 19_000, (_, _) => {})
  for note in notes {
    arrived_ms = film.wait_for_text(0, note) else panic("the note arrives")
    expect arrived_ms <= 8000

    // One update lasts under half a second.
    for sight in film.sights {
      if sight.ms < arrived_ms { continue }
      expect film.wait_for_text(sight.ms, note) is some(ms) and ms <= 500
    }
  }
}

test "a log that outruns the link shows fresh entries, in order, with their gaps" {
  set_time_limit(120s)
  per_second = each(10, 40, 1000)
  expect_fresh_entries(convoy_log(per_second, 10), per_second, end_ms: 17_000, max_age_ms: 1000)
}

test "a fast log whose newest entry stands out is in order, and shows fresh entries" {
  set_time_limit(120s)
  (per_second, style) = each((10, "\u{1b}[1m"), (40, "\u{1b}[7m"))
  events = List.filled_by(per_second * 12, index => {
    older = if index == 0 { "\u{1b}[1;22r{at(22)}" } else { at(22) + entry(index) }
    output = "{older}\r\n{style}{entry(index + 1)}\u{1b}[m{at(24)}"
    Event { ms: index * 1000 / per_second, output }
  })

  expect_fresh_entries(events, per_second, end_ms: 22_000, max_age_ms: 2000)
}

test "a log that fits the link loses no entry, has no gaps, and costs little more" {
  var seen = Set<Int>()
  events = convoy_log(2, 15)
  film = read_board(log_mark("1-22"), "", events, 15_000, (_, lines) => {
    expect_in_order(lines)
    expect not lines.join("\n").trim().contains("\n\n")
    seen.extend(lines.filter_map(line => number_of(line)))
  })

  unmarked = film_of([blank_start] + events, 15_000)
  expect seen.size == 30 and film.bytes(0, 15_000) * 5 <= unmarked.bytes(0, 15_000) * 6
}

test "a log's entries give way to echoes and to urgent news" {
  word = "blankets"
  keys = List.filled_by(word.size, index => {
    Event { ms: 3010 + index * 500, key: word[index..index + 1], output: word[index..index + 1] }
  })

  alert = Event { ms: each(6520, 7010), output: aside("{at(23)}Bridge is out") }
  events = convoy_log(10, 9) + keys + [alert]
  film = read_board(log_mark("1-22"), "-u 23", events, 16_000, (_, lines) => expect_in_order(lines))
  for index, key in keys {
    expect film.wait_for_text(key.ms, "\n{word[..index + 1]}") is some(ms) and ms <= 400
  }

  expect film.wait_for_text(alert.ms, "Bridge is out") is some(ms) and ms <= 600
}

test "a progress figure is on one row, and doesn't keep out the entries above it" {
  set_time_limit(120s)
  (bar_width, pause_ms) = each((0, 0), (0, 10), (60, 0))
  entries = List.filled_by(100, index => {
    Event { ms: if index < 40 { 0 } else { pause_ms }, output: "{entry(index + 1)}\r\n" }
  })

  progress = List.filled_by(440, step => {
    Event { ms: pause_ms + step * 50, output: "\rDone {step}{noise(step, bar_width)}" }
  })

  wanted = List.filled_by(23, row => entry(78 + row))
  _ = read_board(log_mark("1-24"), "", entries + progress, 23_000, (ms, lines) => {
    expect_in_order(lines)
    expect lines.count(line => line.starts_with("D")) <= 1
    expect ms < 20_000 or lines[..23] == wanted
  })
}

test "a report that's logged again and again is never mixed with the one before" {
  events = List.filled_by(3, round => {
    lines =
      List.filled_by(30, row => if row % 4 == 1 { entry(round * 30 + row) } else { noise(row, 40) })
    Event {
      ms: round * 6000,
      output: aside("\u{1b}[3;22r{at(22)}\r\n{lines.join("\r\n")}\u{1b}[r"),
    }
  })

  _ = read_board(log_mark("3-22"), "", events, 19_000, (_, lines) => expect_in_order(lines))
}
