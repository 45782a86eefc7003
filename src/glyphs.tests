// emoji.tests follows signs on to the distant terminal.
import ./rig { curses_width, screen_after }
import ./screen { Dimensions }

const small = Dimensions { columns: 6, rows: 2 }

// Writes each cell's text between bars, with > for the right half of a wide character.
fn first_row(output: Str) -> Text {
  real = screen_after(output, small)
  real.row(0)
    .map(cell => if cell.shape is :right_half { ">" } else { "{cell.char}{cell.marks}" })
    .join("|")
}

expect first_row("ab") == "a|b| | | | "
expect first_row("a水b") == "a|水|>|b| | "
expect first_row("e\u{301}x\u{200b}y") == "e\u{301}|x\u{200b}|y| | | "
expect first_row("👍🏽❤\u{fe0f}x") == "👍|>| | |❤|x"
expect first_row("👍🏽🏽x") == "👍|>| | |🏽|>"
expect first_row("❤\u{200d}❤\u{200d}❤x") == "❤|❤|❤|x| | "
expect first_row("👍🏽\u{301}x") == "👍|>| | \u{301}|x| "
expect first_row("☝\u{1b}[1m🏽4🏽") == "☝| | |4|🏽|>"
expect first_row("1\u{fe0f}\u{20e3}⌚\u{fe0e}x") == "1\u{20e3}|⌚|>|x| | "
expect first_row("🇦🇿🇫🇷\u{8}🇮x") == "🇦🇿|>|🇫🇮|>|x| "
expect first_row("क्\u{200d}ष") == "क्\u{200d}ष|>| | | | "
expect first_row("\u{1b}(0lqk") == "┌|─|┐| | | "

test "whatever is printed, wide characters have both halves in one row" (output: Text) {
  real = screen_after(output, small)
  for at, cell in real.cells {
    expect (cell.shape is :left_half) == (real.cells.get(at + 1)?.shape == :right_half)
    expect not (cell.shape is :right_half and at % 6 == 0)
  }
}

test "a stand-in is as wide as curses makes its character, and turns back into it" {
  for kind in Swap.all {
    for offset in 0..kind.count {
      char = shifted('\u{0}', kind.first + offset)
      expect stand_in(char) is some(other)
        and original(other) == char
        and unicode.char_width(other) == curses_width(char)
    }
  }
}

test "bytes with no stand-in reach the emulator as they came, however they're split" (
  bytes: List<u8>,
  piece: u8,
) {
  var stand_ins = StandIns.new(), swapped = List<u8>()
  output = concat([bytes, "水🏽", bytes, "."])
  for chunk in output.chunks(piece % 8 + 1) { swapped.append(stand_ins.swap_in(chunk)) }

  var expected = copy output
  for char in output.utf8_lossy().chars {
    expected = expected.replace("{char}", "{stand_in(char) else char}")
  }

  expect swapped == expected
}
