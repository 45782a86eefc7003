const everywhere = Margins { top: 0, bottom: 23 }

fn move_from(row: Size, column: Size?, to_row: Size, to_column: Size) -> Text {
  move(Cursor { row, column }, Place { row: to_row, column: to_column }, everywhere)
}

expect move_from(5, 30, 5, 30) == ""
expect move_from(5, 30, 5, 29) == "\u{8}"
expect move_from(5, 30, 5, 0) == "\r"
expect move_from(5, 30, 6, 0) == "\r\n"
expect move_from(5, 30, 4, 30) == "\u{1b}M"
expect move_from(5, 30, 5, 36) == "\u{1b}[6C"
expect move_from(5, 30, 0, 0) == "\u{1b}[H"
expect move_from(5, 30, 20, 60) == "\u{1b}[21;61H"
expect move_from(5, none, 6, 0) == "\r\n"

test "every move lands in the right place, and scrolls nothing" {
  margins = each(Margins { top: 0, bottom: 5 }, Margins { top: 2, bottom: 4 })
  var start = tui.Pane.new(12, 6, 0)
  _ = start.push("a\r\nb\r\nc\r\nd\r\ne\r\nf{csi}{margins.top + 1};{margins.bottom + 1}r".bytes)
  for from in 0..72 {
    for to in 0..72 {
      var pane = copy start
      _ = pane.push("{csi}{from / 12 + 1};{from % 12 + 1}H".bytes)
      cursor = Cursor { row: from / 12, column: from % 12 }
      _ = pane.push(move(cursor, Place { row: to / 12, column: to % 12 }, margins).bytes)
      expect pane.frame(0).cursor == (to % 12, to / 12)
      expect pane.frame(0).text() == start.frame(0).text()
    }
  }
}

expect restyle(Style { bold: true }, Style { bold: true, color: :red }) == "\u{1b}[31m"
expect restyle(Style { bold: true, color: :red }, Style { reverse: true }) == "\u{1b}[0;7m"
expect restyle(Style { bold: true }, Style {}) == "\u{1b}[m"

test "a terminal ends up in the style that was asked for" (first: Style, second: Style) {
  var pane = tui.Pane.new(4, 1, 0)
  _ = pane.push("{restyle(Style {}, first)}{restyle(first, second)}x".bytes)
  expect pane.frame(0).runs()[0][0].style == second
}
