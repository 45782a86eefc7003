// A picture of a terminal's screen, in a form that can be compared cell by cell.
import extra/tui { Style }
import ./modes { Mode }

// Planning an update reads the whole screen, so its size has to be limited.
pub const max_length = 1000

pub type Length = Int where 1 <= it <= max_length

pub data Dimensions { columns: Length, rows: Length }

pub Dimensions is Shown {
  fn text(self) -> Text { "{@columns}x{@rows}" }
}

pub Dimensions is FromText {
  misfit = "must be COLUMNSxROWS, such as 80x24, with each from 1 to 1000"

  fn read(text: Str) -> Dimensions? {
    (columns, some(rows)) = text.cut('x') else return none
    Dimensions {
      columns: try Length.of(try columns.to_int()),
      rows: try Length.of(try rows.to_int()),
    }
  }
}

// What a cell holds. `unknown` is what's left on a terminal when the other half of a wide
// character has been overwritten. Terminals differ on that, so it never matches a wanted cell.
pub type Shape = narrow | left_half | right_half | unknown

// Both halves of a wide character have its text and its style.
pub data Cell {
  char: Char = ' ',
  // The characters that join the first one, such as accents.
  marks: Text = "",
  shape: Shape = :narrow,
  style: Style = Style {},
}

// Returns the cell that erasing leaves, when this is the background color.
pub fn blank(background: tui.Color) -> Cell { Cell { style: Style { background } } }

pub fn Cell.is_blank(self) -> Bool {
  @char == ' ' and @marks.is_empty() and @shape is :narrow and shows_only_background(@style)
}

// Says whether it shows more than its background, as even a space does if it's underlined.
pub fn Cell.has_ink(self) -> Bool { not @is_blank() }

// Says whether there's a character to read. A space is never text, whatever its style.
pub fn Cell.has_text(self) -> Bool { @char != ' ' or not @marks.is_empty() }

pub fn Cell.reads_as(self, other: Cell) -> Bool {
  @char == other.char and @marks == other.marks and @shape == other.shape
}

// How many cells are written along with this one.
pub fn Cell.width(self) -> Size {
  if @shape is :left_half { 2 } else { 1 }
}

// Says whether a space in this style is just a patch of its background color.
pub fn shows_only_background(style: Style) -> Bool {
  not (style.underline or style.reverse or style.strike)
}

pub data Place { row: Size, column: Size }

pub data Screen {
  size: Dimensions,
  // Row by row, from the top left.
  cells: List<Cell>,
  // It's none while the cursor is hidden.
  cursor: Place? = Place { row: 0, column: 0 },
  modes: List<Mode> = modes.usual,
} where cells.size == size.columns * size.rows

// Says whether these cells could be painted as they are. Every wide character is whole, and every
// blank is the one that erasing leaves. A painter would never finish with any others.
pub spec fn can_be_painted(cells: [Cell]) -> Bool {
  every at, cell in cells {
    match cell.shape {
      :narrow => if cell.is_blank() { cell == blank(cell.style.background) }
      :left_half => at + 1 < cells.size and cells[at + 1] == Cell { ..cell, shape: :right_half }
      :right_half => at > 0 and cells[at - 1].shape is :left_half
      :unknown => false
    }
  }
}

// Says whether every cell that was as wanted still is.
pub spec fn spoils_nothing(before: [Cell], after: [Cell], wanted: [Cell]) -> Bool {
  before.size == wanted.size and after.size == wanted.size and every at, cell in wanted {
    if before[at] == cell { after[at] == cell }
  }
}

pub fn Screen.new(size: Dimensions) -> Screen {
  Screen { size, cells: List.filled(size.columns * size.rows, Cell {}) }
}

pub fn Screen.row(self, row: Size) -> [Cell] {
  require row < @size.rows
  claim never panics

  @cells[row * @size.columns..(row + 1) * @size.columns]
}

pub fn Screen.place(self, at: Size) -> Place {
  Place { row: at / @size.columns, column: at % @size.columns }
}

// Returns the index where the character that's in this cell starts.
pub fn Screen.start_of(self, at: Size) -> Size {
  if @cells[at].shape is :right_half { at - 1 } else { at }
}

// Says whether there's nothing to see in these cells, not even a color.
pub fn are_empty(cells: [Cell]) -> Bool { cells.all(cell => cell == Cell {}) }

pub fn have_text(cells: [Cell]) -> Bool { cells.any(cell => cell.has_text()) }

// Says whether these cells differ in nothing but their styles.
pub fn read_the_same(cells: [Cell], others: [Cell]) -> Bool {
  if cells.size != others.size { return false }
  for at, cell in cells {
    if not cell.reads_as(others[at]) { return false }
  }

  true
}

// Rows that read the same have the same fingerprint. It's 0 for a row with no text.
pub fn fingerprint(row: [Cell]) -> Int {
  var hash = 0
  for cell in row { hash = hash *% 1_000_003 +% (Int(cell.char) - Int(' ')) }
  hash
}
