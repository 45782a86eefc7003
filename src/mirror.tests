import random
import ./reader { whole_mark }
import ./rig { at, noise }

const size = Dimensions { columns: 10, rows: 2 }
pub const board_size = Dimensions { columns: 20, rows: 10 }

test "a frame is taken once, after the program pauses" {
  var real = RealScreen.new(size)
  start = Clock.monotonic()
  _ = real.absorb("a".bytes, start)
  expect real.take_frame(start + 1ms) is none
  expect real.take_frame(start + 3ms) is not none
  expect real.take_frame(start + 1s) is none
}

// Returns how many milliseconds pass before a frame can be taken, if the program never pauses.
pub fn hold_after(take real: RealScreen, output: Str) -> Int? {
  start = Clock.monotonic()
  for ms in 0..1000 {
    _ = real.absorb(output.bytes, start + ms * 1ms)
    if real.take_frame(start + ms * 1ms) is not none { return ms }
  }

  none
}

test "a program that never finishes a frame is still shown" {
  expect hold_after(RealScreen.new(size), "a") == 30
  expect hold_after(RealScreen.new(size), "\u{1b}[?2026h") == 150
}

test "a resize makes one frame that says so, even at the same size" {
  var real = RealScreen.new(size)
  start = Clock.monotonic()
  resized = each(size, Dimensions { columns: 4, rows: 3 })
  real.resize(resized, start)
  expect real.take_frame(start + 1s) is some(frame)
    and frame.is_after_resize
    and frame.screen.size == resized
  _ = real.absorb("a".bytes, start + 1s)
  expect real.take_frame(start + 2s)?.is_after_resize == false
}

// One frame of a board. Its first write is cut in two at some byte, and the rest comes later.
data Drawing { cut: u8, drawing_ms: u8, pause_ms: u8 } where drawing_ms < 150
type Drawings = List<Drawing> where it.size <= 10

// What's written in one millisecond, and each text that's the newest whole one during it.
data Tick { writes: List<List<u8>> = [], whole: List<Text> }

fn timeline(opening: Str, closing: Str, drawings: Drawings) -> List<Tick> {
  var whole = noise(99, 200)
  var ticks: List<Tick> = [
    Tick { writes: [copy whole.bytes], whole: [whole] },
    Tick { whole: [whole] },
  ]
  for number, drawing in drawings {
    text = noise(number, 200)
    start = concat([opening, text[..drawing.cut / 2]])
    cut = drawing.cut % (opening.size + 1)
    ticks[ticks.size - 1].writes.append([copy start[..cut], copy start[cut..]])
    ticks.grow_by(drawing.drawing_ms, Tick { whole: [whole] })
    whole = text
    edit last = ticks[ticks.size - 1]
    last.writes.push(concat([text[drawing.cut / 2..], closing]))
    last.whole.push(whole)
    ticks.grow_by(drawing.pause_ms, Tick { whole: [whole] })
  }

  ticks.grow_by(500, Tick { whole: [whole] })
  ticks
}

// Asks for a frame at even intervals, as a busy link does. Each that's taken has to be whole, and
// what the link then has can't have been out of date for long.
fn expect_whole_frames(ticks: [Tick], interval: u8) {
  var real = RealScreen.new(board_size), taken = ""
  start = Clock.monotonic()
  for ms, tick in ticks {
    for output in tick.writes { _ = real.absorb(output, start + ms * 1ms) }
    if ms % (Int(interval) + 1) != 0 { continue }
    if real.take_frame(start + ms * 1ms) is some(frame) {
      taken = text_of(frame.screen)
      expect ticks[..ms + 1].any(earlier => earlier.whole.has(taken))
    }

    expect ms < 200 or ticks[ms - 200..ms + 1].any(recent => recent.whole.has(taken))
  }
}

test "however they're timed, marked frames are taken whole, and soon" (
  drawings: Drawings,
  interval: u8,
  clears: Bool,
) {
  opening = "\u{1b}[?2026h\u{1b}[H" + if clears { "\u{1b}[2J" } else { "" }
  expect_whole_frames(timeline(opening, "\u{1b}[?2026l", drawings), interval)
}

test "however it's timed, a screen that's cleared and filled again is taken whole, and soon" (
  drawings: Drawings,
  interval: u8,
) {
  opening = each(
    "\u{1b}[H\u{1b}[2J\u{1b}[3J",
    "\u{1b}[2J\u{1b}[1;1H",
    "\u{1b}[H\u{1b}[J",
    "\u{1b}c",
    "\u{1b}[1;1H\u{1b}[0J",
    "\u{1b}[10;20H\u{1b}[1J\u{1b}[H",
  )
  expect_whole_frames(timeline(opening, "", drawings), interval)
}

pub fn text_of(frame: Screen) -> Text { frame.cells.map(cell => "{cell.char}").join("") }

// Absorbs each output at its time after the last key's time, both in milliseconds, and then takes
// one frame. Returns the times in its response.
fn response_after(outputs: [(Str, Int, Int?)]) -> (Int, Int?)? {
  var real = RealScreen.new(size)
  start = Clock.monotonic()
  for (output, ms, key_ms) in outputs {
    _ = real.absorb(output.bytes, start + ms * 1ms, key_ms.map(key => start + key * 1ms))
  }

  response = try real.take_frame(start + 1h)?.response
  ((response.key - start).ms(), response.moved_by.map(key => (key - start).ms()))
}

test "a move belongs to a key for a second, however late its frame is taken" {
  expect response_after([("\t", 1000, 0)]) == (0, 0)
  expect response_after([("\t", 1001, 0)]) is none
  expect response_after([("\t", 0, none)]) is none
  expect response_after([("\t", 900, 0), ("\r", 1100, 0)]) == (0, 0)
  expect response_after([("a\r", 900, 0), ("\t", 1100, 0)]) == (0, none)
}

test "a cursor that's hidden, or left where it was, hasn't moved" {
  expect response_after([(each("a\r", "\u{1b}[?25l\t"), 5, 0)]) == (0, none)
}

test "a move isn't lost when the next key undoes it, or doesn't move" {
  expect response_after([("\t", 5, 0), ("\r", 35, 30)]) == (30, 30)
  expect response_after([("\t", 5, 0), ("\u{1b}[K", 35, 30)]) == (30, 0)
}

test "a frame that's kept for a key is still news, even if no output follows" {
  var real = RealScreen.new(size)
  start = Clock.monotonic()
  _ = real.absorb("a".bytes, start, start)
  _ = real.absorb([], start + 2s, start)
  expect real.has_news() and real.take_frame(start + 2s) is not none
  expect not real.has_news()
}

// How a board gets from its table to its prompt, and back.
type Habit = prompt_last | line_feeds | moves_up | two_panels | bare_move | saves | hides | clears

// Returns a frame of a 20x10 board, which ends with the cursor at the prompt. That's on the last
// row unless the habit shows where it is.
fn frame_of(habit: Habit, number: Int, prompt_row: Int) -> Text {
  rows = List.filled_by(9, row => noise(number + row, 18))
  table_rows =
    List.filled_by(9, row => at(row + 1 + Int(row + 1 >= prompt_row)) + rows[row]).join("")
  prompt = "{at(prompt_row)}> ab"
  match habit {
    :prompt_last => table_rows + prompt
    :line_feeds => "\u{1b}[H{rows.join("\r\n")}\r\n> ab"
    :moves_up => "\r\u{1b}[9A{rows.join("\r\n")}\r\n> ab"
    :two_panels => table_rows + table_rows.replace(";1H", ";2H") + prompt
    :bare_move => prompt + table_rows + at(prompt_row, 5)
    :saves => (if number == 0 { prompt } else { "" }) + "\u{1b}7{table_rows}\u{1b}8"
    :hides => "\u{1b}[?25l{table_rows}{prompt}\u{1b}[?25h"
    :clears => "\u{1b}[2H\u{1b}[J{table_rows}{prompt}"
  }
}

// Absorbs a piece every millisecond, and asks for a frame as a link does. Returns the cursor of
// each frame that's taken, with its time.
fn cursors_during(pieces: [[u8]], marked: [Mark], interval: Int) -> List<(Int, Place?)> {
  var real = RealScreen.new(board_size, marked), cursors = List<(Int, Place?)>(), due_ms = 0
  start = Clock.monotonic()
  for ms in 0..pieces.size + 400 {
    now = start + ms * 1ms
    if pieces.get(ms) is some(piece) { _ = real.absorb(piece, now) }
    if ms == due_ms - 3 { _ = real.ask_for_row_end(now) }
    if ms < due_ms { continue }
    if real.take_frame(now) is some(frame) { cursors.push((ms, frame.screen.cursor)) }
    due_ms = ms + 4 + interval
  }

  cursors
}

test "on a board that never pauses, the cursor is at the prompt, wherever the output is cut" (
  habit: Habit,
  row: u8,
  seed: u16,
  interval: u8,
  is_marked: Bool,
) {
  prompt_row = if habit is :bare_move | :saves | :hides { row % 10 + 1 } else { 10 }
  output = List.filled_by(400, number => frame_of(habit, number, prompt_row)).join("") + at(3, 9)
  var rng = random.new(seed), pieces = List<[u8]>(), cut = 0
  while cut < output.size {
    pieces.push(output.bytes[cut..].first_items(rng.below(200) + 1))
    cut += pieces[pieces.size - 1].size
  }

  cursors = cursors_during(pieces, if is_marked { [whole_mark("1-10")] } else { [] }, interval / 2)
  busy = cursors.filter(((ms, _)) => 100 <= ms < pieces.size - 1)
  at_prompt = busy.count(((_, cursor)) => cursor?.row == prompt_row - 1)

  // Three cuts in a row may fall in one place by chance.
  expect busy.size >= 4 and at_prompt >= busy.size - 3

  // Once the board is quiet, its cursor is wherever it has left it.
  expect cursors.last()?.1 == Place { row: 2, column: 8 }
}

test "a board that pauses for a moment after each frame may have its prompt anywhere" {
  prompt_row = each(1, 5, 10)
  frames = List.filled_by(600, number => frame_of(:prompt_last, number, prompt_row))
  cursors = cursors_during(frames.map(frame => frame.bytes), [], each(0, 150))
  expect cursors.all(
    ((ms, cursor)) => ms < 400 or cursor == Place { row: prompt_row - 1, column: 4 }
  )
}
