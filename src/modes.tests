import ./rig { Rig, page }

test "each mode that the program sets is set at the far end, and then reset" {
  var rig = Rig.new()
  number = each(1, 2004, 1004, 1000, 1002, 1003)
  rig.print("\u{1b}[?{number}h")
  expect rig.settle() == "\u{1b}[?{number}h"
  rig.print("\u{1b}[?{number}l")
  expect rig.settle() == "\u{1b}[?{number}l"
}

test "one level of mouse reporting replaces another" {
  var rig = Rig.new()
  rig.print("\u{1b}[?1003;1006h")
  expect rig.settle() == "\u{1b}[?1003;1006h"
  rig.print("\u{1b}[?1000h")
  expect rig.settle() == "\u{1b}[?1003l\u{1b}[?1000h"
}

test "modes don't wait for a repaint" {
  var rig = Rig.new()
  rig.print("{page(0)}\u{1b}[?1h\u{1b}[?25l")
  expect rig.step() == "\u{1b}[?25l\u{1b}[?1h"
}

test "modes that never stop changing don't starve the text" {
  var rig = Rig.new()
  rig.print("NOTE")
  for step in 0..100 {
    rig.print(if step % 2 == 0 { "\u{1b}[?1h" } else { "\u{1b}[?1l" })
    _ = rig.step()
  }

  expect rig.shows("NOTE")
}

test "the usual modes come back at the end" {
  var rig = Rig.new()
  rig.print("\u{1b}[?1;2004;1004;1002;1006h\u{1b}[?25l")
  _ = rig.settle()
  _ = rig.far.push(rig.painter.finish().bytes)
  expect of(rig.far, rig.far.frame(0).cursor is not none) == usual
}

test "modes that were left by a run whose link failed don't carry over" {
  var rig = Rig.new()
  rig.print("\u{1b}[?1;1003;1006h\u{1b}[?25l")
  _ = rig.settle()
  rig.restart()
  rig.print("$ ")
  _ = rig.settle()
}
