import ./rig { screen_after }

const small = Dimensions { columns: 6, rows: 2 }

expect screen_after("a\r\nbc", small).cursor == Place { row: 1, column: 2 }
expect screen_after("\u{1b}[?25l", small).cursor is none

test "blanks are equal if they look the same" {
  expect screen_after("\u{1b}[1;31m  \r", small) == screen_after("", small)
  expect screen_after("\u{1b}[31;44m      \r", small) == screen_after("\u{1b}[44m\u{1b}[K", small)
  expect screen_after("\u{1b}[7m \r", small) != screen_after("", small)
}
