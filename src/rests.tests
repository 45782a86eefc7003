import random
import ./marks { Mark }
import ./mirror { RealScreen, board_size }
import ./reader { whole_mark }
import ./rig { at, noise }

// How a board gets from its table to its prompt, and back.
type Habit = prompt_last | line_feeds | moves_up | two_panels | bare_move | saves | hides | clears

// Returns a frame of a 20x10 board, which ends with the cursor at the prompt. That's on the last
// row unless the habit shows where it is.
fn frame_of(habit: Habit, number: Int, prompt_row: Int) -> Text {
  rows = List.filled_by(9, row => noise(number + row, 18))
  table_rows =
    List.filled_by(9, row => at(row + 1 + Int(row + 1 >= prompt_row)) + rows[row]).join("")
  prompt = "{at(prompt_row)}> ab"
  match habit {
    :prompt_last => table_rows + prompt
    :line_feeds => "\u{1b}[H{rows.join("\r\n")}\r\n> ab"
    :moves_up => "\r\u{1b}[9A{rows.join("\r\n")}\r\n> ab"
    :two_panels => table_rows + table_rows.replace(";1H", ";2H") + prompt
    :bare_move => prompt + table_rows + at(prompt_row, 5)
    :saves => (if number == 0 { prompt } else { "" }) + "\u{1b}7{table_rows}\u{1b}8"
    :hides => "\u{1b}[?25l{table_rows}{prompt}\u{1b}[?25h"
    :clears => "\u{1b}[2H\u{1b}[J{table_rows}{prompt}"
  }
}

// Absorbs a piece every millisecond, and asks for a frame as a link does. Returns the cursor of
// each frame that's taken, with its time.
fn cursors_during(pieces: [[u8]], marked: [Mark], interval: Int) -> List<(Int, Place?)> {
  var real = RealScreen.new(board_size, marked), cursors = List<(Int, Place?)>(), due_ms = 0
  start = Clock.monotonic()
  for ms in 0..pieces.size + 400 {
    now = start + ms * 1ms
    if pieces.get(ms) is some(piece) { _ = real.absorb(piece, now) }
    if ms == due_ms - 3 { _ = real.ask_for_row_end(now) }
    if ms < due_ms { continue }
    if real.take_frame(now) is some(frame) { cursors.push((ms, frame.screen.cursor)) }
    due_ms = ms + 4 + interval
  }

  cursors
}

test "on a board that never pauses, the cursor is at the prompt, wherever the output is cut" (
  habit: Habit,
  row: u8,
  seed: u16,
  interval: u8,
  is_marked: Bool,
) {
  prompt_row = if habit is :bare_move | :saves | :hides { row % 10 + 1 } else { 10 }
  output = List.filled_by(400, number => frame_of(habit, number, prompt_row)).join("") + at(3, 9)
  var rng = random.new(seed), pieces = List<[u8]>(), cut = 0
  while cut < output.size {
    pieces.push(output.bytes[cut..].first_items(rng.below(200) + 1))
    cut += pieces[pieces.size - 1].size
  }

  cursors = cursors_during(pieces, if is_marked { [whole_mark("1-10")] } else { [] }, interval / 2)
  busy = cursors.filter(((ms, _)) => 100 <= ms < pieces.size - 1)
  at_prompt = busy.count(((_, cursor)) => cursor?.row == prompt_row - 1)

  // Three cuts in a row may fall in one place by chance.
  expect busy.size >= 4 and at_prompt >= busy.size - 3

  // Once the board is quiet, its cursor is wherever it has left it.
  expect cursors.last()?.1 == Place { row: 2, column: 8 }
}

test "a board that pauses for a moment after each frame may have its prompt anywhere" {
  prompt_row = each(1, 5, 10)
  frames = List.filled_by(600, number => frame_of(:prompt_last, number, prompt_row))
  cursors = cursors_during(frames.map(frame => frame.bytes), [], each(0, 150))
  expect cursors.all(
    ((ms, cursor)) => ms < 400 or cursor == Place { row: prompt_row - 1, column: 4 }
  )
}
