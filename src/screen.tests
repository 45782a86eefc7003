import ./rig { screen_after }

const size = Dimensions { columns: 6, rows: 2 }

// Writes each cell's text between bars, with > for the right half of a wide character.
fn first_row(output: Str) -> Text {
  screen = screen_after(output, size)
  screen.row(0)
    .map(cell => if cell.shape is :right_half { ">" } else { "{cell.char}{cell.marks}" })
    .join("|")
}

expect first_row("ab") == "a|b| | | | "
expect first_row("a水b") == "a|水|>|b| | "
expect first_row("e\u{301}x\u{200b}y") == "e\u{301}|x\u{200b}|y| | | "
expect first_row("👍🏽❤\u{fe0f}x") == "👍|>| | |❤|x"
expect first_row("👍🏽🏽x") == "👍|>| | |🏽|>"
expect first_row("❤\u{200d}❤\u{200d}❤x") == "❤|❤|❤|x| | "
expect first_row("👍🏽\u{301}x") == "👍|>| | \u{301}|x| "
expect first_row("☝\u{1b}[1m🏽4🏽") == "☝| | |4|🏽|>"
expect first_row("1\u{fe0f}\u{20e3}⌚\u{fe0e}x") == "1\u{20e3}|⌚|>|x| | "
expect first_row("🇦🇿🇫🇷\u{8}🇮x") == "🇦🇿|>|🇫🇮|>|x| "
expect first_row("क्\u{200d}ष") == "क्\u{200d}ष|>| | | | "
expect first_row("\u{1b}(0lqk") == "┌|─|┐| | | "

expect screen_after("a\r\nbc", size).cursor == Place { row: 1, column: 2 }
expect screen_after("\u{1b}[?25l", size).cursor is none

test "blanks are equal if they look the same" {
  expect screen_after("\u{1b}[1;31m  \r", size) == screen_after("", size)
  expect screen_after("\u{1b}[31;44m      \r", size) == screen_after("\u{1b}[44m\u{1b}[K", size)
  expect screen_after("\u{1b}[7m \r", size) != screen_after("", size)
}

test "whatever is printed, wide characters have both halves in one row" (output: Text) {
  screen = screen_after(output, size)
  for at, cell in screen.cells {
    expect (cell.shape is :left_half) == (screen.cells.get(at + 1)?.shape == :right_half)
    expect not (cell.shape is :right_half and at % 6 == 0)
  }
}
