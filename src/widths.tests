import ./rig { curses_width }

test "a stand-in is as wide as curses makes its character, and turns back into it" {
  for kind in Swap.all {
    for offset in 0..kind.count {
      char = shifted('\u{0}', kind.first + offset)
      expect stand_in(char) is some(other)
        and original(other) == char
        and unicode.char_width(other) == curses_width(char)
    }
  }
}

test "bytes with no stand-in reach the emulator as they came, however they're split" (
  bytes: List<u8>,
  piece: u8,
) {
  var stand_ins = StandIns.new(), swapped = List<u8>()
  output = concat([bytes, "水🏽", bytes, "."])
  for chunk in output.chunks(piece % 8 + 1) { swapped.append(stand_ins.swap_in(chunk)) }

  var expected = copy output
  for char in output.utf8_lossy().chars {
    expected = expected.replace("{char}", "{stand_in(char) else char}")
  }

  expect swapped == expected
}
