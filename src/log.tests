import random
import ./reader { Crew, entry, expect_in_order, log_mark, number_of, unstyled }
import ./rig { at, noise, page }

// Draws the entries up to `last` on these rows.
fn entries(last: Int, top: Int, bottom: Int) -> Text {
  rows = List.filled_by(bottom - top + 1, up => "{at(bottom - up)}{entry(last - up)}\u{1b}[K")
  rows.join("")
}

// Sends until the painter is idle, and returns the entries in the order that they were first read.
fn arrivals(edit crew: Crew) -> List<Int> {
  var order = List<Int>()
  while crew.step() is not none {
    for number in crew.reader.lines().filter_map(line => number_of(line)) {
      order.push_unique(number)
    }
  }

  _ = crew.settle()
  order
}

test "the newest line goes first, and the missing ones follow" {
  var crew = Crew.new([log_mark("1-6")], rows: 8)
  crew.print(entries(6, 1, 6) + at(8))
  _ = crew.settle()
  crew.print(entries(10, 1, 6) + at(8))
  expect arrivals(edit crew).filter(number => number > 6) == [10, 9, 8, 7]
}

test "a log with an urgent cell is urgent throughout, and the cursor's line still goes first" {
  var crew = Crew.new([log_mark("1-4"), log_mark("5-8")], urgent: ["6:80"], rows: 8)
  crew.print(entries(4, 1, 4) + entries(54, 5, 8) + at(2))
  expect arrivals(edit crew) == [2, 54, 53, 52, 51, 4, 3, 1]
}

test "a fast log starves neither another log nor a note" {
  var crew = Crew.new([log_mark("1-5"), log_mark("6-10")], urgent: each([], ["1"]), rows: 11)
  cursor = at(each(1, 5, 11))
  for frame in 1..300 {
    note = if frame > 20 { "{at(11)}NOTE" } else { "" }
    crew.print(entries(frame * 9, 1, 5) + entries(5000 + frame * 2, 6, 10) + note + cursor)
    _ = crew.watch_step(lines => {
      for half in lines.chunks(5) { expect_in_order(half) }
    })
  }

  // At a fifth of the link, a round takes about 125 updates.
  numbers = crew.reader.lines().filter_map(line => number_of(line))
  expect numbers.any(number => 150 * 9 < number < 5000)
    and numbers.any(number => number > 5000 + 150 * 2)
  expect crew.rig.shows("NOTE")
}

test "a log that's cleared, paged back or edited has whole lines, and then is a log again" {
  var crew = Crew.new([log_mark("1-10")], rows: 11)
  crew.print(entries(50, 1, 10) + at(11))
  _ = crew.settle()
  crew.print(each("\u{1b}[2J", entries(48, 1, 10), entries(30, 1, 10), page(0, 3, 4)) + at(11))
  for _ in 0..each(0, 1, 4, 40) { _ = crew.step() }
  for frame in 0..30 {
    crew.print(entries(50 + frame, 1, 10) + at(11))
    _ = crew.watch_step(lines => if frame >= 25 { expect_in_order(lines) })
  }

  _ = crew.settle()
}

test "a prompt below the new entries stays on its row, and its echoes go first" {
  var crew = Crew.new([log_mark("1-12")], rows: 12), typed = "> "
  pace = each(1, 3, 40)
  crew.print(entries(20, 1, 11) + at(12) + typed)
  _ = crew.settle()
  for frame in 1..=60 {
    if frame % 4 == 0 { typed.add("x") }
    crew.print(entries(20 + frame * pace, 1, 11) + at(12) + typed)
    _ = crew.watch_step(lines => {
      expect_in_order(lines)
      expect lines.find_where(line => line.starts_with(">")) == 11
    })

    expect crew.rig.has_row(12)
  }

  expect crew.reader.lines().count(line => number_of(line) is some(n) and n > 30 * pace) >= 4
  _ = crew.settle()
}

test "a figure below the new entries is never on two rows, and doesn't keep them out" {
  set_time_limit(120s)
  var crew = Crew.new([log_mark("1-12")], rows: 12)
  (pace, width) = (each(1, 3, 40), each(0, 60))
  crew.print(each("", "\u{1b}[?25l"))
  var frame = 0, bytes = 0
  while bytes < 4000 {
    last = max(frame - 2, 0) * pace
    row = min(last, 11) + 1
    crew.print(
      "{entries(last, 1, row - 1)}{at(row)}Downloading {frame} {"{frame % 10}".repeat(width)}"
    )
    sent = crew.watch_step(lines => {
      expect_in_order(lines)
      expect lines.count(line => line.starts_with("D")) <= 1
    })

    bytes += (sent else "").size
    frame += 1
  }

  expect crew.reader.lines().count(line => number_of(line) is some(n) and n > frame * pace / 2) >= 4
  _ = crew.settle()
}

test "after a repaint, a figure below a fast log is still known for one line" {
  var crew = Crew.new([log_mark("1-12")], rows: 12)
  pace = each(1, 40)
  for frame in 0..60 {
    crew.print("{entries(20 + max(frame - 2, 0) * pace, 1, 11)}{at(12)}Downloading {frame}")
    if frame == 20 { crew.repaint() }
    _ = crew.watch_step(lines => {
      expect_in_order(lines)
      expect lines.count(line => line.starts_with("D")) <= 1
    })
  }

  _ = crew.settle()
}

test "a busy table in a log's rows has its lines take turns" {
  var crew = Crew.new([log_mark("1-8")], rows: 9)
  (heading, name, turn) = each(("Stocks", "", 0), ("", "Depot", 0), ("", "Depot", 3))
  for frame in 0..60 {
    rows = List.filled_by(8, row => {
      if row == 0 and not heading.is_empty() { return at(1) + heading }
      start = if name.is_empty() { "" } else { "{name}{(row + frame * turn) % 8} " }
      "{at(row + 1)}{start}{frame * 8 + row} {noise(frame + row, 40)} at {frame + 100}"
    })

    crew.print(rows.join("") + at(9))
    _ = crew.step()
  }

  expect crew.reader.lines()[0].starts_with(heading)
  expect crew.reader.lines().count(line => line.last_bytes(3).to_int() is some(n) and n > 130) >= 6
}

test "the rows next to a log still scroll cheaply" {
  var crew = Crew.new([log_mark("7-12")], rows: 12)
  crew.print(entries(6, 1, 6))
  _ = crew.settle()
  crew.print(entries(7, 1, 6))
  expect crew.settle().size < 80
}

test "a line that only once looks like a footer isn't left below newer entries" {
  var crew = Crew.new([log_mark("1-3")], rows: 4)
  for figure in [30, 50] {
    crew.print("{entries(91, 1, 2)}{at(3)}All is well {figure}%{at(4)}")
    _ = crew.settle()
  }

  crew.print("{entries(97, 1, 2)}{at(3)}All is well\u{1b}[K{at(each(1, 4))}")
  while crew.step() is not none {
    expect not ((crew.rig.shows("00096") or crew.rig.shows("00097")) and crew.rig.shows("50%"))
  }

  _ = crew.settle()
}

// With a background, the rest of the row has it too.
const styles: List<Text> = ["0", "1", "2", "7", "4;31", "44"]

fn in_style(style: Str, row: Int, text: Str) -> Text {
  "{at(row)}\u{1b}[{style}m{text}\u{1b}[K\u{1b}[m"
}

test "the newest line goes before older ones get their new styles" {
  var crew = Crew.new([log_mark("1-6")], rows: 8)
  (last, style) = (each(3, 5), each(styles[1..]))
  crew.print(List.filled_by(last, row => in_style(style, row + 1, entry(row + 1))).join("") + at(8))
  _ = crew.settle()
  crew.print(entries(last + 1, 1, last + 1) + at(8))
  for _ in 0..3 { _ = crew.step() }
  expect crew.rig.has_row(last + 1)
  _ = crew.settle()
}

test "a bar with no text below a fast log stays on its row, and takes turns with the entries" {
  var crew = Crew.new([log_mark("1-12")], rows: 13)
  pace = each(1, 40)
  for frame in 0..60 {
    // A round of the rows takes up to 36 updates.
    bar = "{at(12)}\u{1b}[7m{" ".repeat(min(frame, 20) / 5 + 1)}\u{1b}[m"
    crew.print(entries(20 + frame * pace, 1, 11) + bar + at(13))
    _ = crew.watch_step(lines => {
      expect_in_order(lines)
      expect not lines[..11].any(line => line.contains("<"))
    })
  }

  expect crew.rig.has_row(12)
  expect crew.reader.lines().count(line => number_of(line) is some(n) and n > 30 * pace) >= 4
  _ = crew.settle()
}

// Which of a log's rows have a style in a frame.
type Styling = newest | newest_three | stripes | any_rows | all_rows

test "however its styles change, a log is in order, shows its gaps, and gets its entries through" (
  styling: Styling,
  seed: u16,
) {
  set_time_limit(120s)
  var rng = random.new(seed), last = 0, seen = Set<Int>()
  (height, pace) = (rng.below(8) + 2, rng.below(3) * 5 + 2)
  var crew = Crew.new([log_mark("1-{height}")], [], 60, height + 1)
  cursor = at(if rng.below(2) == 0 { height + 1 } else { rng.below(height) + 1 })
  usual = styles[rng.below(styles.size)]
  for frame in 0..30 {
    last += rng.below(pace) + Int(frame % 3 == 0)
    first = max(last - height, 0) + 1
    rows = List.filled_by(height, row => {
      number = first + row
      style = match styling {
        :newest => if number == last { usual } else { "0" }
        :newest_three => if 0 <= last - number < 3 { styles[last - number + 1] } else { "0" }
        :stripes => if row % 2 == 0 { usual } else { "0" }
        :any_rows => styles[rng.below(styles.size)]
        :all_rows => styles[frame % styles.size]
      }

      in_style(style, row + 1, if number <= last { entry(number) } else { "" })
    })

    crew.print(rows.join("") + cursor)
    for _ in 0..rng.below(5) + 1 {
      _ = crew.watch_step(styled_lines => {
        lines = styled_lines.map(unstyled)
        expect_in_order(lines)
        seen.extend(lines.filter_map(line => number_of(line)))
      })
    }
  }

  expect seen.any(number => number > last / 2)
  _ = crew.settle()
}

// Every line that a program has written, with each text that it has had.
type Written { lines: List<List<Text>> = [] }

fn Written.add(edit self, text: Str) { @lines.push([text]) }

fn Written.change_last(edit self, text: Str) { @lines[@lines.size - 1].push(text) }

fn Written.draw(self, top: Int, height: Size) -> Text {
  var output = ""
  for row, texts in @lines.last_items(height) {
    output.add("{at(top + row)}{texts[texts.size - 1]}\u{1b}[K")
  }

  output
}

// Says whether these rows can be found in this order, with no line left out between adjacent ones.
// A row that's in the middle of a small change may have any figure at its end, or be any line.
fn Written.accounts_for(self, rows: [Text]) -> Bool {
  var next = 0
  for block in rows.split_where(row => row.is_empty()) {
    fits = block.map(
      row => @lines.map(texts => texts[0].starts_with(row) or row.starts_with("{texts[0]} "))
    )
    while not fits_at(fits, next) {
      next += 1
      if next >= @lines.size { return false }
    }

    next += block.size
  }

  true
}

fn fits_at(fits: [List<Bool>], start: Int) -> Bool {
  for down, row in fits {
    if row.has(true) and row.get(start + down) != true { return false }
  }

  true
}

test "whatever is logged, the lines are in order, show their gaps, and leave only by the top" (
  seed: u16,
) {
  set_time_limit(120s)
  var rng = random.new(seed), written = Written {}
  (height, pace) = (rng.below(9) + 1, rng.below(3) * 5 + 2)
  urgent: List<Str> = if rng.below(3) == 0 { ["2"] } else { [] }
  var crew = Crew.new([log_mark("2-{height + 1}")], urgent, 60, height + 2)
  cursor = if rng.below(2) == 0 { "" } else { at(rng.below(height + 2) + 1) }
  has_repeats = rng.below(2) == 0
  var last_read = List<Text>(), has_changed_repeat = false, lone_entries = Set<Int>()
  for frame in 0..30 {
    for _ in 0..rng.below(pace) + Int(frame == 0) {
      if rng.below(6) == 0 { written.add("") }
      written.add(
        if has_repeats and rng.below(6) == 0 { "All is well" } else { entry(written.lines.size) }
      )
    }

    if rng.below(3) == 0 {
      text = written.lines[written.lines.size - 1][0]
      has_changed_repeat = has_changed_repeat or number_of(text) is none
      written.change_last("{text} {rng.below(100)}%")
    }

    // With only blanks and repeats above it, a line that's gone can look just like one that
    // changed.
    if written.lines.last_items(height).count(texts => number_of(texts[0]) is not none) == 1 {
      lone_entries.add(written.lines.size - 1)
    }

    crew.print(at(1) + noise(frame / 4, 30) + written.draw(2, height) + cursor)
    if frame == seed % 60 {
      crew.repaint()
      last_read.clear()
    }

    for _ in 0..rng.below(7) {
      _ = crew.watch_step(lines => {
        if lines == last_read { return }

        // If such a line is last time after time, the frames are those of a changing footer.
        may_be_footer = has_changed_repeat and lines[height - 1].starts_with("A")
        expect written.accounts_for(lines[..height - Int(may_be_footer)])
        for line in last_read.last_items(height - 1) {
          number = number_of(line) else continue
          expect lone_entries.has(number) or lines.any(each => each.starts_with(line))
        }

        last_read = lines
      })
    }
  }

  _ = crew.settle()
}
