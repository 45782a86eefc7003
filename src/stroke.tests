import extra/tui
import ./emulator { screen_of }
import ./rig { screen_after, with_curses_widths }
import ./screen { Dimensions }

const size = Dimensions { columns: 80, rows: 3 }

// Returns the strokes that turn one screen into the other, starting with the cursor at the top
// left. It checks that they do so on a terminal.
fn strokes(before: Str, after: Str) -> List<Text> {
  var distant = Distant.new(size), far = tui.Pane.new(80, 3, 0)
  _ = paint_all(edit distant, edit far, screen_after(before, size))
  distant.move_to(Place { row: 0, column: 0 })
  _ = far.push(distant.take_output().bytes)
  paint_all(edit distant, edit far, screen_after(after, size))
}

fn paint_all(edit distant: Distant, edit far: tui.Pane, wanted: Screen) -> List<Text> {
  var sent = List<Text>()
  for at, cell in wanted.cells {
    if distant.screen.cells[at] == cell { continue }
    expect paint(edit distant, wanted, at, (at + 1).round_up(80), wanted.cells.size) > at
    sent.push(distant.take_output())
  }

  _ = far.push(with_curses_widths(sent.join("")))
  expect screen_of(far).cells == wanted.cells
  sent
}

test "only what differs is sent" {
  expect strokes("water 120 crates", "water 120 crates") == []
  expect strokes("water 120 crates", "water 125 crates") == ["\u{1b}[8C5"]
}

test "a short gap is written over, and a long one is jumped" {
  expect strokes("a-b--------c", "A-B--------C") == ["A-B\u{1b}[8CC"]
}

test "blanks are erased when that's cheaper than spaces" {
  expect strokes("ab", "") == ["  "]
  expect strokes("abcdef", "") == ["\u{1b}[K"]
  expect strokes("abcdefghijklm|", "             |") == ["\u{1b}[13X"]
  expect strokes("abc\r\ndef\r\nghi", "") == ["\u{1b}[J"]
  expect strokes("", "\u{1b}[44m\u{1b}[2J") == ["\u{1b}[44m\u{1b}[J"]
}

test "a space keeps the pen, if it looks the same" {
  expect strokes("xxx", "\u{1b}[31ma\u{1b}[m \u{1b}[31mb") == ["\u{1b}[31ma b"]
}

test "a stroke ends between words, unless a word is very long" {
  expect strokes("", "blankets in stock 123456 tents 78")
    == ["blankets in stock 123456", " tents 78"]
  expect strokes("", "x".repeat(60)).map(text => text.size) == [48, 12]
}

test "wide characters can be overwritten by halves" {
  expect strokes("水水水", "a水水") == ["a水水 "]
  expect strokes("a水水", "水水水") == ["水水水"]
}

test "a sign that Unicode counts otherwise is written in the cells that curses gives it" {
  expect strokes("", "\u{70f}") == ["\u{70f}"]
  expect strokes("☱aaa", "☱aab") == ["\u{1b}[3Cb"]
}

test "any screen can be turned into any other" (before: Text, after: Text) {
  _ = strokes(before, after)
}
