import ./emulator { screen_of }
import ./rig { Rig, at, noise, page }

fn log_line(number: Int) -> Text { "\r\nINFO {number} {noise(number, 40)}" }

fn full_rig() -> Rig {
  var rig = Rig.new()
  rig.print(page(0) + at(24))
  _ = rig.settle()
  rig
}

test "a new line at the bottom costs one byte more than its text" {
  var rig = full_rig()
  rig.print("\nrice 40")
  expect rig.settle() == "\nrice 40"
}

test "a region scrolls either way, by a little or by more than half" {
  var rig = full_rig()
  lines = each(1, 3, 12)
  rig.print("\u{1b}[3;22r\u{1b}[{lines}{each("S", "T")}")
  expect rig.settle().size <= 25 + 2 * lines
}

test "a long jump scrolls even if the new text matches the old here and there" {
  var rig = Rig.new()
  for number in 0..30 { rig.print(log_line(number)) }
  _ = rig.settle()
  for number in 30..44 { rig.print(log_line(number)) }
  expect rig.settle().size < 15 * 50
}

test "two regions can scroll in opposite directions" {
  var rig = full_rig()
  rig.print("\u{1b}[1;10r\u{1b}[S\u{1b}[14;24r\u{1b}[2T")
  expect rig.settle().size < 50
}

test "a scroll isn't used where typing is cheaper" {
  var rig = Rig.new()
  rig.print("a\r\nb")
  _ = rig.settle()
  rig.print("{at(1)}b\r\n\u{1b}[K")
  expect rig.settle() == "\r \u{1b}[Hb\r\n"
}

// Keeps four cells still beside a log, which gets these numbers of lines in turn, one at each step.
fn expect_note_stays(row: Size, note: Str, new_lines: [Int]) {
  var rig = Rig.new(), number = 0, has_arrived = false
  for _ in 0..24 { rig.print(log_line(0)) }
  for step in 0..300 {
    var output = "\u{1b}7{at(row, 70)}    \u{1b}8"
    for _ in 0..new_lines[step % new_lines.size] {
      number += 1
      output.add(log_line(number))
    }

    rig.print("{output}\u{1b}7{at(row, 70)}{note}\u{1b}8")
    _ = rig.step()
    is_shown = screen_of(rig.far).row(row - 1)[69..73] == screen_of(rig.near).row(row - 1)[69..73]
    expect is_shown or not has_arrived
    has_arrived = is_shown
  }

  expect has_arrived
  _ = rig.settle()
}

test "a log that outruns the link neither starves nor wipes out a note beside it" {
  expect_note_stays(each(1, 9, 23), "NOTE", [1, 0, 0, 2, 0, 15, 0, 0])
}

test "a steady log doesn't wipe out a note or a colored lamp beside it" {
  expect_note_stays(9, each("NOTE", "\u{1b}[41m    "), [1, 0])
}

// Shows the last ten lines of a log, with `note` on some of the rows to its right.
fn log_with_notes(last: Int, width: Size, note: Str, rows: [Int]) -> Text {
  var output = ""
  for row in 1..=10 {
    output.add("\u{1b}[m{at(row)}> {noise((last + row) * 31, width)}\u{1b}[K")
    if rows.has(row) { output.add(at(row, 27) + note) }
  }

  output
}

test "a log doesn't wipe out a warning that's on two rows beside it" {
  var rig = Rig.new(30, 10)
  for last in 0..5 {
    rig.print(log_with_notes(last, 20, "FIRE", [4, 5]))
    while rig.step() is not none {
      expect last == 0 or rig.far.frame(0).text().count("FIRE") == 2
    }
  }
}

table Note | text: Str {
  word     | "FIRE"
  lamp     | "\u{1b}[41m    "
  border   | "   │"
  wide     | "水米"
}

// The log gets some lines, and then the link has some turns.
data Burst { lines: u8, turns: u8 }
type Bursts = List<Burst> where it.size <= 12

test "whatever stands still to the right of a log, no update takes it away" (
  note: Note,
  rows: List<u8>,
  width: u8,
  bursts: Bursts,
) {
  var rig = Rig.new(30, 10), last = 0
  noted = rows.map(row => Int(row) % 10 + 1)
  rig.print(log_with_notes(last, 20 - width % 16, note.text, noted))
  _ = rig.settle()
  for burst in bursts {
    last += burst.lines % 9 + 1
    rig.print(log_with_notes(last, 20 - width % 16, note.text, noted))
    for _ in 0..=burst.turns % 16 {
      _ = rig.step()
      (far, near) = (screen_of(rig.far), screen_of(rig.near))
      for row in 0..10 { expect far.row(row)[26..] == near.row(row)[26..] }
    }
  }

  _ = rig.settle()
}
