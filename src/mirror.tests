import ./rig { noise }

const size = Dimensions { columns: 10, rows: 2 }
pub const board_size = Dimensions { columns: 20, rows: 10 }

// Returns how many milliseconds pass before a frame can be taken, if the program never pauses.
pub fn hold_after(take real: RealScreen, output: Str) -> Int? {
  start = Clock.monotonic()
  for ms in 0..1000 {
    _ = real.absorb(output.bytes, start + ms * 1ms)
    if real.take_frame(start + ms * 1ms) is not none { return ms }
  }

  none
}

// One frame of a board. Its first write is cut in two at some byte, and the rest comes later.
data Drawing { cut: u8, drawing_ms: u8, pause_ms: u8 } where drawing_ms < 150
type Drawings = List<Drawing> where it.size <= 10

// What's written in one millisecond, and each text that's the newest whole one during it.
data Tick { writes: List<List<u8>> = [], whole: List<Text> }

fn timeline(opening: Str, closing: Str, drawings: Drawings) -> List<Tick> {
  var whole = noise(99, 200)
  var ticks: List<Tick> = [
    Tick { writes: [copy whole.bytes], whole: [whole] },
    Tick { whole: [whole] },
  ]
  for number, drawing in drawings {
    text = noise(number, 200)
    start = concat([opening, text[..drawing.cut / 2]])
    cut = drawing.cut % (opening.size + 1)
    ticks[ticks.size - 1].writes.append([copy start[..cut], copy start[cut..]])
    ticks.grow_by(drawing.drawing_ms, Tick { whole: [whole] })
    whole = text
    edit last = ticks[ticks.size - 1]
    last.writes.push(concat([text[drawing.cut / 2..], closing]))
    last.whole.push(whole)
    ticks.grow_by(drawing.pause_ms, Tick { whole: [whole] })
  }

  ticks.grow_by(500, Tick { whole: [whole] })
  ticks
}

// Asks for a frame at even intervals, as a busy link does. Each that's taken has to be whole, and
// what the link then has can't have been out of date for long.
fn expect_whole_frames(ticks: [Tick], interval: u8) {
  var real = RealScreen.new(board_size), taken = ""
  start = Clock.monotonic()
  for ms, tick in ticks {
    for output in tick.writes { _ = real.absorb(output, start + ms * 1ms) }
    if ms % (Int(interval) + 1) != 0 { continue }
    if real.take_frame(start + ms * 1ms) is some(frame) {
      taken = text_of(frame.screen)
      expect ticks[..ms + 1].any(earlier => earlier.whole.has(taken))
    }

    expect ms < 200 or ticks[ms - 200..ms + 1].any(recent => recent.whole.has(taken))
  }
}

pub fn text_of(frame: Screen) -> Text { frame.cells.map(cell => "{cell.char}").join("") }

test "a frame is taken once, after the program pauses" {
  var real = RealScreen.new(size)
  start = Clock.monotonic()
  _ = real.absorb("a".bytes, start)
  expect real.take_frame(start + 1ms) is none
  expect real.take_frame(start + 3ms) is not none
  expect real.take_frame(start + 1s) is none
}

test "a program that never finishes a frame is still shown" {
  expect hold_after(RealScreen.new(size), "a") == 30
  expect hold_after(RealScreen.new(size), "\u{1b}[?2026h") == 150
}

test "a resize makes one frame that says so, even at the same size" {
  var real = RealScreen.new(size)
  start = Clock.monotonic()
  resized = each(size, Dimensions { columns: 4, rows: 3 })
  real.resize(resized, start)
  expect real.take_frame(start + 1s) is some(frame)
    and frame.is_after_resize
    and frame.screen.size == resized
  _ = real.absorb("a".bytes, start + 1s)
  expect real.take_frame(start + 2s)?.is_after_resize == false
}

test "however they're timed, marked frames are taken whole, and soon" (
  drawings: Drawings,
  interval: u8,
  clears: Bool,
) {
  opening = "\u{1b}[?2026h\u{1b}[H" + if clears { "\u{1b}[2J" } else { "" }
  expect_whole_frames(timeline(opening, "\u{1b}[?2026l", drawings), interval)
}

test "however it's timed, a screen that's cleared and filled again is taken whole, and soon" (
  drawings: Drawings,
  interval: u8,
) {
  opening = each(
    "\u{1b}[H\u{1b}[2J\u{1b}[3J",
    "\u{1b}[2J\u{1b}[1;1H",
    "\u{1b}[H\u{1b}[J",
    "\u{1b}c",
    "\u{1b}[1;1H\u{1b}[0J",
    "\u{1b}[10;20H\u{1b}[1J\u{1b}[H",
  )
  expect_whole_frames(timeline(opening, "", drawings), interval)
}

test "a frame that's kept for a key is still news, even if no output follows" {
  var real = RealScreen.new(size)
  start = Clock.monotonic()
  _ = real.absorb("a".bytes, start, start)
  _ = real.absorb([], start + 2s, start)
  expect real.has_news() and real.take_frame(start + 2s) is not none
  expect not real.has_news()
}
