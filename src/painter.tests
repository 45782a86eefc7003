import extra/tui
import ./emulator { screen_of }
import ./rig { Damage, Print, Rig, at, noise, page }

test "frames that were never sent cost nothing" {
  var rig = Rig.new()
  for frame in 0..100 { rig.print(page(frame)) }
  rig.print("\u{1b}[2J{at(1)}done")
  expect rig.settle() == "done"
  expect rig.settle() == ""
}

// Sends until the painter is idle, and returns the rows in the order that they came right.
fn rows_in_order(edit rig: Rig) -> List<Int> {
  var order = List<Int>()
  while rig.step() is not none {
    for row in 1..=rig.near.rows {
      if rig.has_row(row) { order.push_unique(row) }
    }
  }

  order
}

test "the cursor's line goes first, then the urgent regions, and then the rest" {
  var rig = Rig.new(urgent: ["20-21"])
  rig.print(page(0) + at(12))
  expect rows_in_order(edit rig)[..5] == [12, 20, 21, 1, 2]
}

test "the urgent regions still go first after a resize" {
  var rig = Rig.new(urgent: ["20-21"])
  rig.resize(each(80, 100), each(22, 24))
  rig.print(page(0, 1, 22) + at(12))
  expect rows_in_order(edit rig).filter(row => row <= 22)[..5] == [12, 20, 21, 1, 2]
}

test "an urgent region that a resize has hidden comes back with its rows" {
  var rig = Rig.new(urgent: ["20-21"])
  rig.resize(30, 10)
  _ = rig.settle()
  rig.resize(80, 24)
  rig.print(page(0) + at(12))
  expect rows_in_order(edit rig)[..5] == [12, 20, 21, 1, 2]
}

test "an echo goes next, in the middle of a repaint" {
  var rig = Rig.new(urgent: ["1-4"])
  rig.print("{page(0, 1, 23)}{at(24)}")
  for key in "send water".chars {
    _ = rig.step()
    rig.print("{key}")
    _ = rig.step()
    expect rig.has_row(24)
  }
}

test "the cursor can be shown in the middle of a repaint, which then goes on" {
  var rig = Rig.new()
  rig.print("\u{1b}[?25l{page(0)}")
  for _ in 0..each(1..5) { _ = rig.step() }
  rig.print("{at(21, 40)}\u{1b}[?25h")
  _ = rig.far.push(rig.painter.place_cursor().bytes)
  expect rig.far.frame(0).cursor == (39, 20) and not rig.has_row(21)
  expect rig.painter.place_cursor() == ""
  _ = rig.settle()
}

// Changes the screen after every step, and returns the bytes sent before the far end shows a note.
fn bytes_until_note(edit rig: Rig, row: Int, column: Int, churn: fn(Int) -> Text) -> Int {
  var bytes = 0, frame = 0
  while not rig.shows("NOTE") {
    rig.print(churn(frame) + if frame == 50 { "\u{1b}7{at(row, column)}NOTE\u{1b}8" } else { "" })
    sent = rig.step() else ""
    if frame >= 50 { bytes += sent.size }
    frame += 1
    expect frame < 1000
  }

  bytes
}

test "a busy region doesn't starve a quiet one, whichever is favored" {
  var rig = Rig.new(urgent: [each("1-2", "11-12", "24", "1-24")])
  cursor = each(at(1), at(12), at(24), "\u{1b}[?25l")
  note_row = each(1, 24)
  expect bytes_until_note(edit rig, note_row, 1, frame => page(frame, 11, 12) + cursor) < 1500
}

test "the busy start of a row doesn't starve its end" {
  var rig = Rig.new(urgent: [each("5", "6")])
  cursor = each(at(5), at(9))
  expect bytes_until_note(edit rig, 5, 75, frame => at(5) + noise(frame, 70) + cursor) < 300
}

test "a cursor that chases the busy rows doesn't starve the others" {
  var rig = Rig.new()
  expect bytes_until_note(edit rig, 24, 1, frame => page(frame, 1, 23) + at(frame % 23 + 1)) < 8000
}

test "urgent news gets through a screen where everything else is busy" {
  var rig = Rig.new(urgent: ["24"])
  expect bytes_until_note(edit rig, 24, 1, frame => page(frame, 1, 23)) < 150
}

test "parts of an emoji that were written apart stay apart" {
  var rig = Rig.new()
  rig.print("4\u{1b}[44m{at(1, 2)}🏽ab")
  _ = rig.settle()
}

test "a flag is replaced whole" {
  var rig = Rig.new()
  rig.print("🇫🇷")
  _ = rig.settle()
  rig.print("\r🇫🇮")
  expect rig.settle().contains("🇫🇮")
}

test "after a resize, the screen is painted afresh" {
  var rig = Rig.new(urgent: ["20-24"])
  rig.print(page(0))
  _ = rig.step()
  rig.near.resize(30, 10)
  rig.far.resize(30, 10)
  rig.print("")
  _ = rig.settle()
}

test "a repaint has the usual order, however far the painting had got" {
  var rig = Rig.new(urgent: ["20-21"])
  rig.print(page(0) + at(12))
  for _ in 0..each(0, 3, 20, 100) { _ = rig.step() }
  rig.repaint()
  expect rows_in_order(edit rig)[..5] == [12, 20, 21, 1, 2]
}

test "a repaint undoes any two kinds of damage, and later changes arrive as they should" {
  var rig = Rig.new(24, 7)
  rig.print(each("", "\u{1b}[?1;1002;1006h\u{1b}[?25l"))
  for row in 1..=6 { rig.print(at(row) + noise(row, 20)) }
  _ = rig.settle()
  _ = rig.far.push("{each(Damage.all).text}{each(Damage.all).text}".bytes)
  rig.repaint()
  _ = rig.settle()
  rig.print("\u{1b}[2;6r\u{1b}[S\u{1b}[r{at(6)}water{at(3, 2)}#")
  _ = rig.settle()
}

test "the ending leaves a full screen as it is" {
  var rig = Rig.new()
  rig.print(page(0) + at(5, 5))
  _ = rig.settle()
  _ = rig.far.push(rig.painter.finish().bytes)
  expect screen_of(rig.far) == screen_of(rig.near)
}

test "at the end, a hidden cursor is shown below the text" {
  var rig = Rig.new()
  rig.print("{at(3)}\u{1b}[31mlast words\u{1b}[?25l{at(1, 9)}")
  _ = rig.settle()
  _ = rig.far.push("{rig.painter.finish()}$".bytes)
  expect rig.far.frame(0).cursor == (1, 3)
  expect rig.far.frame(0).runs()[3] == [tui.Run { text: "$" }]
}

type Action = print(Print) | print_any(Text) | go_to(u8) | send(u8) | resize(u8)

test "whatever a program does, the screens end up identical" (
  actions: List<Action>,
  is_tiny: Bool,
) {
  var rig = if is_tiny { Rig.new(2, 1) } else { Rig.new(24, 7, ["2:4-9", "7"]) }
  for row in 1..=7 { rig.print(at(row) + noise(row, 20)) }
  for action in actions {
    match action {
      :print(print) => rig.print(print.text)
      :print_any(text) => rig.print(text)
      :go_to(cell) => rig.print(at(cell / 24 % 7 + 1, cell % 24 + 1))
      :resize(size) => rig.resize(size % 30 + 2, size / 30 + 1)
      :send(steps) => for _ in 0..steps % 12 { _ = rig.step() }
    }
  }

  _ = rig.settle()
}

data Setting { mode: modes.Mode, is_on: Bool }

test "wherever an earlier run was cut off, the next one's screens end up identical" (
  settings: List<Setting>,
  prints: List<Print>,
  bytes_lost: u8,
) {
  var earlier = Rig.new(24, 7), rig = Rig.new(24, 7), sent = ""
  for Setting { mode, is_on } in settings {
    earlier.print("\u{1b}[?{mode.number}{if is_on { "h" } else { "l" }}")
  }

  for print in prints {
    earlier.print(print.text)
    sent.add(earlier.settle())
  }

  _ = rig.far.push(sent.bytes[..max(sent.size - bytes_lost, 0)])
  rig.restart()
  for row in 1..=9 {
    rig.print("\r\n{noise(row, 20)}")
    _ = rig.settle()
  }
}

test "whatever bytes are lost or added, a repaint makes the screens identical" (
  prints: List<Print>,
  damage: List<Damage>,
  bytes_lost: u8,
  static: List<u8>,
) {
  var rig = Rig.new(24, 7, ["2:4-9"])
  for index, print in prints {
    rig.print(print.text)
    sent = rig.painter.next() else continue
    _ = rig.far.push(sent.bytes[..max(sent.size - bytes_lost % 8, 0)])
    if damage.get(index) is some(next) { _ = rig.far.push(next.text.bytes) }
  }

  _ = rig.far.push(static)
  rig.repaint()
  _ = rig.settle()
}
