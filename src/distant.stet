// The terminal at the far end of the link, as it will be once everything sent so far has arrived.
// Each method that changes it also adds the bytes that make the same change there.
import extra/tui { Style }
import ./escapes { Cursor, Margins, counted, csi }
import ./glyphs
import ./modes { Mode }
import ./screen { Cell, Dimensions, Place, Screen, shows_only_background }
import ./scroll { Scroll }

// No move along a row costs more than this many bytes.
const longest_move = 6

pub type Distant {
  // Its `cursor` isn't used, since the real one has a place even while it's hidden.
  pub readonly screen: Screen,
  pub readonly cursor: Cursor = Cursor { row: 0, column: 0 },
  pen: Style = Style {},
  margins: Margins,
  pub readonly output: Text = "",
}
  claim every method except [take_output] { @output.size >= old @output.size }
  claim every method except [start_over] { @screen.size == old @screen.size }
  claim every method except [set_modes, release] { @screen.modes == old @screen.modes }

// Says whether this is the earlier terminal, with the same size and modes and no output lost.
pub spec fn Distant.is_repainted(self, earlier: Distant) -> Bool {
  @screen.size == earlier.screen.size
    and @screen.modes == earlier.screen.modes
    and @output.size >= earlier.output.size
}

pub fn Distant.new(size: Dimensions) -> Distant {
  // A run whose link failed will have left its modes on.
  var distant = Distant {
    screen: Screen.new(size),
    margins: all_rows(size),
    output: modes.reset(modes.usual),
  }

  distant.start_over(size)
  distant
}

fn all_rows(size: Dimensions) -> Margins { Margins { top: 0, bottom: size.rows - 1 } }

// Clears the terminal, whatever it shows now.
pub fn Distant.start_over(edit self, size: Dimensions) {
  // The margins are named, so that a terminal with more rows scrolls the same ones.
  @output.add("{csi}m{csi}1;{size.rows}r{csi}H{csi}J")
  @screen = Screen { ..Screen.new(size), modes: @screen.modes }
  @cursor = Cursor { row: 0, column: 0 }
  @pen = Style {}
  @margins = all_rows(size)
}

// Clears a terminal that noise or a power cut may have left in some other state.
pub fn Distant.recover(edit self) {
  @output.add(escapes.end_any_sequence + escapes.write_plainly + modes.reset(@screen.modes))
  @start_over(@screen.size)
}

// Returns a terminal with only this row, for finding out what a change to it would cost.
pub fn Distant.trial(self, row: Size) -> Distant {
  size = Dimensions { columns: @screen.size.columns, rows: 1 }
  Distant { screen: Screen { size, cells: @screen.row(row) }, pen: @pen, margins: all_rows(size) }
}

pub fn Distant.take_output(edit self) -> Text { replace(edit @output, "") }

pub fn Distant.set_modes(edit self, wanted: [Mode]) {
  @output.add(modes.switch(@screen.modes, wanted))
  @screen.modes = wanted
}

// Writes a narrow cell, or a wide character's left half along with its right.
pub fn Distant.print(edit self, place: Place, cell: Cell) {
  require cell.shape is :narrow | :left_half
  spec start = old @index(place)
  claim @screen.cells.get(start) == cell
  claim if cell.shape is :left_half {
    @screen.cells.get(start + 1) == Cell { ..cell, shape: :right_half }
  }

  claim leaves_the_rest(old @screen.cells, @screen.cells, start, start + cell.width())
  claim @output.size > old @output.size

  @move_to(place)
  if place.column > 0 and would_join(@screen.cells[@index(place) - 1], cell) {
    @output.add(counted(place.column + 1, "G"))  // A move keeps the two apart.
  }

  if not @pen_suits(cell) { @set_pen(cell.style) }
  @output.push_char(cell.char)
  @output.add(cell.marks)

  at = @index(place)
  width = cell.width()
  @fill(at, at + width, cell)
  if width == 2 { @screen.cells[at + 1].shape = :right_half }

  end = place.column + width
  @cursor.column = if end < @screen.size.columns and cell.marks.is_empty() { end } else { none }
}

fn would_join(left: Cell, right: Cell) -> Bool {
  glyphs.joins("{left.char}{left.marks}", right.char)
}

// Blanks `count` cells, which may run on to the end of the row or the end of the screen.
pub fn Distant.erase(edit self, place: Place, count: Size, background: tui.Color) {
  spec start = old @index(place)
  claim every at in start..start + count { @screen.cells.get(at) == screen.blank(background) }
  claim leaves_the_rest(old @screen.cells, @screen.cells, start, start + count)
  claim @output.size > old @output.size

  @move_to(place)
  @set_background(background)
  at = @index(place)
  @output.add(
    if place.column + count < @screen.size.columns {
      counted(count, "X")
    } else if place.column + count == @screen.size.columns {
      "{csi}K"
    } else if at + count == @screen.cells.size {
      "{csi}J"
    } else {
      panic("an erase that leaves its row goes to the end of the screen")
    }
  )

  @fill(at, at + count, screen.blank(background))
}

pub fn Distant.scroll(edit self, scroll: Scroll) {
  proved require scroll.margins.top <= scroll.margins.bottom < @screen.size.rows
  proved require scroll.lines != 0
  claim not @output.is_empty()
  claim every row in 0..@screen.size.rows { @screen.row(row) == scroll.row_after(old @screen, row) }

  Scroll { margins, lines } = scroll
  if margins != @margins {
    @output.add("{csi}{margins.top + 1};{margins.bottom + 1}r")
    @margins = margins
    @cursor = Cursor { row: 0, column: 0 }
  }

  // The new rows take the pen's background.
  @set_background(:usual)
  @move_to(Place { row: if lines > 0 { margins.bottom } else { margins.top }, column: 0 })
  @output.add(if lines > 0 { "\n".repeat(lines) } else { escapes.row_up.repeat(-lines) })

  columns = @screen.size.columns
  spec shown = @screen
  var cells = List<Cell>()
  for row in margins.top..margins.bottom + 1 {
    invariant cells == scroll.rows_after(shown, row)

    if scroll.blanks(row) {
      cells.grow_by(columns, Cell {})
    } else {
      cells.extend(@screen.row(row + lines))
    }
  }

  for offset, cell in cells { @screen.cells[margins.top * columns + offset] = cell }
  proof scroll.fills_its_rows(shown, @screen)
}

// Gives the terminal back in its usual state, and leaves its text alone. The cursor is shown at
// `place`, or else below the text.
pub fn Distant.release(edit self, place: Place?) {
  @set_pen(Style {})
  @output.add("{csi}r")
  @cursor = Cursor { row: 0, column: 0 }
  @margins = all_rows(@screen.size)
  @move_to(place else @below_text())
  @set_modes(modes.usual)
}

fn Distant.below_text(self) -> Place {
  last_used = @screen.cells.find_last_where(cell => cell != Cell {})
  rows_used = if last_used is some(at) { at / @screen.size.columns + 1 } else { 0 }
  Place { row: min(rows_used, @screen.size.rows - 1), column: 0 }
}

fn Distant.index(self, place: Place) -> Size { place.row * @screen.size.columns + place.column }

// Says whether the cells outside `start..end` are as they were, but for a wide character's half
// that has been cut off at either edge.
pub spec fn leaves_the_rest(before: [Cell], after: [Cell], start: Int, end: Int) -> Bool {
  after.size == before.size and every at, cell in before {
    start <= at < end
      or after[at] == cell
      or (at == start - 1 and cell.shape is :left_half)
      or (at == end and cell.shape is :right_half)
  }
}

fn Distant.fill(edit self, start: Size, end: Size, cell: Cell) {
  claim every at in start..end { @screen.cells.get(at) == cell }
  claim leaves_the_rest(old @screen.cells, @screen.cells, start, end)

  edit cells = @screen.cells
  if cells.get(start - 1)?.shape == :left_half { cells[start - 1].shape = :unknown }
  if cells.get(end)?.shape == :right_half { cells[end].shape = :unknown }
  for at in start..end { cells[at] = cell }
}

pub fn Distant.move_to(edit self, place: Place) {
  claim @cursor == Cursor { row: place.row, column: place.column }
  claim @screen == old @screen

  if @cursor == Cursor { row: place.row, column: place.column } { return }

  // For a short way, it's cheaper to write again what's already there.
  var choices: List<Text> = [escapes.move(@cursor, place, @margins)]
  for column in [0, @cursor.column else 0] {
    start = Place { row: place.row, column }
    if @retype(start, place.column) is some(text) {
      choices.push(escapes.move(@cursor, start, @margins) + text)
    }
  }

  @output.add(escapes.shortest(choices))
  @cursor = Cursor { row: place.row, column: place.column }
}

// Returns the text from `start` to the column `end`, if it's short and the pen can write it.
fn Distant.retype(self, start: Place, end: Size) -> Text? {
  if not (0 < end - start.column < longest_move) { return none }
  var text = ""
  for cell in @screen.row(start.row)[start.column..end] {
    if not (cell.shape is :narrow and cell.marks.is_empty() and @pen_suits(cell)) { return none }
    text.push_char(cell.char)
  }

  text
}

fn Distant.pen_suits(self, cell: Cell) -> Bool {
  if cell.is_blank() { @pen_blanks_with(cell.style.background) } else { @pen == cell.style }
}

fn Distant.pen_blanks_with(self, background: tui.Color) -> Bool {
  @pen.background == background and shows_only_background(@pen)
}

fn Distant.set_background(edit self, background: tui.Color) {
  if not @pen_blanks_with(background) { @set_pen(Style { background }) }
}

fn Distant.set_pen(edit self, style: Style) {
  @output.add(escapes.restyle(@pen, style))
  @pen = style
}
