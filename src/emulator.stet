// The terminal emulator that the program draws on, and the ways of reading it.
import extra/tui
import ./glyphs { StandIns }
import ./modes { Mode }
import ./screen { Cell, Dimensions, Place, Screen, can_be_painted }

// All of a screen but its cells.
pub type Pose { pub readonly cursor: Place?, pub readonly modes: List<Mode> }
  claim modes.are_in_order(@modes)

pub type Emulator {
  pane: tui.Pane,
  stand_ins: StandIns = StandIns.new(),
  // The top rows of the marked logs, and those of them that have been seen to scroll.
  log_tops: List<Size>,
  scrolled: List<Size> = [],
}

pub fn Emulator.new(size: Dimensions, take log_tops: List<Size>) -> Emulator {
  Emulator { pane: tui.Pane.new(size.columns, size.rows, 0), log_tops }
}

pub fn Emulator.size(self) -> Dimensions { Dimensions { columns: @pane.columns, rows: @pane.rows } }

pub fn Emulator.resize(edit self, size: Dimensions) { @pane.resize(size.columns, size.rows) }

// Returns the answers to any questions that the output asks its terminal.
pub fn Emulator.draw(edit self, output: [u8]) -> Text {
  bytes = @stand_ins.swap_in(output)
  at = bytes.find_last('\n') else return @pane.push(bytes)
  answers = @pane.push(bytes[..at])
  @feed_line()
  answers + @pane.push(bytes[at + 1..])
}

// A line feed changes a row only by scrolling it. One of them in each piece of output is watched.
fn Emulator.feed_line(edit self) {
  before = @log_tops.map(top => @pane.row(@pane.lines_scrolled + top))
  _ = @pane.push("\n")
  for index, top in @log_tops {
    if @pane.row(@pane.lines_scrolled + top) != before[index] { @scrolled.push_unique(top) }
  }
}

// Returns the top rows of the marked logs that were seen to scroll since the last call.
pub fn Emulator.take_scrolled(edit self) -> List<Size> { replace(edit @scrolled, []) }

// Says whether the program has begun a frame with synchronized output, and not yet ended it.
pub fn Emulator.is_inside_frame(self) -> Bool { @pane.is_updating() }

// Returns the cursor's place, whether or not it's shown. It's much quicker than `cursor`, but
// mustn't be called in the middle of a sequence. In origin mode, rows count from the top margin.
pub fn Emulator.ask_place(edit self) -> Place? {
  answer = @pane.push("\u{1b}[6n")
  (row, some(column)) =
    (try answer.strip_prefix("\u{1b}[")).trim_suffix("R").cut(';') else return none
  Place { row: (try row.to_int()) - 1, column: (try column.to_int()) - 1 }
}

// The same, but it's none while the cursor is hidden.
pub fn Emulator.ask_cursor(edit self) -> Place? {
  if @pane.push("\u{1b}[?25$p").ends_with(";1$y") { @ask_place() } else { none }
}

// Returns the cursor as `screen` would have it.
pub fn Emulator.cursor(self) -> Place? { cursor_in(@pane.frame(0)) }

// Returns the present modes with this cursor, which needn't be the emulator's own.
pub fn Emulator.pose(self, cursor: Place?) -> Pose {
  Pose { cursor, modes: modes.of(@pane, cursor is not none) }
}

// Returns one row, which may lack its trailing blanks.
pub fn Emulator.row(self, row: Size) -> List<Cell> {
  var cells = List<Cell>()
  for run in @pane.row(@pane.lines_scrolled + row) {
    glyphs.add_text(edit cells, run.text.trim_suffix("\n"), run.style)
  }

  cells
}

pub fn Emulator.screen(self) -> Screen {
  claim can_be_painted(result.cells)

  screen_of(@pane)
}

// The pane mustn't have joined any emoji, so a program's output goes through `StandIns`.
pub fn screen_of(pane: tui.Pane) -> Screen {
  claim can_be_painted(result.cells) and modes.are_in_order(result.modes)

  size = Dimensions { columns: pane.columns, rows: pane.rows }
  frame = pane.frame(0)
  var cells = List<Cell>()
  cells.reserve(size.columns * size.rows)
  for runs in frame.runs() {
    invariant can_be_painted(cells)

    end = cells.size + size.columns
    for run in runs { glyphs.add_text(edit cells, run.text, run.style) }
    fit_row(edit cells, end)
  }

  cursor = cursor_in(frame)
  Screen { size, cells, cursor, modes: modes.of(pane, cursor is not none) }
}

fn cursor_in(frame: tui.Frame) -> Place? {
  frame.cursor.map(((column, row)) => Place { row, column })
}

// Makes the last row stop at `end`. It comes without its trailing blanks, and its widths are
// counted here and not by the pane, so nothing else keeps it from running into the next row.
fn fit_row(edit cells: List<Cell>, end: Size) {
  claim if can_be_painted(old cells) { can_be_painted(cells) }

  cells.truncate(end)
  if cells.last()?.shape == :left_half { _ = cells.pop() }
  cells.grow_to(end, Cell {})
}
