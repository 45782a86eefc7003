fn cells(text: Str) -> List<Cell> { text.char_list().map(char => Cell { char }) }

test "a sweep goes on from where it was, and then starts again" {
  var sweep = Sweep.new([true, false, true, true, true])
  sweep.position = 1
  expect sweep.next_stale(cells("....."), cells("xx.x.")) == 3
  sweep.position = 4
  expect sweep.next_stale(cells("....."), cells("xx.x.")) == 0
  expect sweep.next_stale(cells("....."), cells(".x...")) is none
}

test "a stretch ends with the part or with the row" {
  sweep = Sweep.new([true, false, true, true, true, true])
  expect sweep.stretch_end(0, 3) == 1 and sweep.stretch_end(2, 3) == 3
  expect sweep.stretch_end(3, 3) == 6
}
