// A rectangle of the screen that the operator has marked.
import ./escapes { Margins }
import ./screen { Dimensions }

// Counts from 1, and includes both ends.
data Span { first: Int, last: Int } where 1 <= first <= last

// It's written as ROWS or ROWS:COLUMNS, as in 3, 1-2 or 24:60-80.
pub type Region { rows: Span, columns: Span? }

pub Region is Shown {
  fn text(self) -> Text {
    rows = "{@rows.first}-{@rows.last}"
    if @columns is some(columns) { "{rows}:{columns.first}-{columns.last}" } else { rows }
  }
}

pub Region is FromText {
  misfit = "must be ROWS or ROWS:COLUMNS, counted from 1, such as 1-2 or 24:60-80"

  fn read(text: Str) -> Region? {
    (rows, columns) = text.cut(':')
    Region {
      rows: try read_span(rows),
      columns: if columns is some(span) { try read_span(span) } else { none },
    }
  }
}

fn read_span(text: Str) -> Span? {
  (start, end) = text.cut('-')
  first = try start.to_int()
  last = try (end else start).to_int()
  if 1 <= first <= last { Span { first, last } } else { none }
}

fn Span.has(self, index: Int) -> Bool { @first <= index + 1 <= @last }

fn Region.has(self, row: Int, column: Int) -> Bool {
  @rows.has(row) and (@columns?.has(column) else true)
}

// It's counted from 0.
pub fn Region.top_row(self) -> Size { @rows.first - 1 }

pub fn Region.has_columns(self) -> Bool { @columns is not none }

pub fn Region.is_on_screen(self, size: Dimensions) -> Bool {
  @rows.first <= size.rows and (@columns?.first else 1) <= size.columns
}

fn Span.meets(self, other: Span) -> Bool { @first <= other.last and other.first <= @last }

pub fn Region.overlaps(self, other: Region) -> Bool {
  claim every row: Int {
    every column: Int {
      if is_marked([self], row, column) and is_marked([other], row, column) { result }
    }
  }

  @rows.meets(other.rows)
    and if @columns is some(own) and other.columns is some(span) { own.meets(span) } else { true }
}

// Returns those of its rows that have a cell in the other region.
pub fn Region.rows_that_meet(self, other: Region) -> Region? {
  if not @overlaps(other) { return none }
  rows = Span { first: max(@rows.first, other.rows.first), last: min(@rows.last, other.rows.last) }
  Region { rows, columns: @columns }
}

// The part of a region that's on a screen. It counts from 0, and includes both ends.
pub data Rectangle { rows: Margins, left: Size, right: Size }

pub fn Region.on_screen(self, size: Dimensions) -> Rectangle? {
  if not @is_on_screen(size) { return none }
  columns = @columns else Span { first: 1, last: size.columns }
  Rectangle {
    rows: Margins { top: @rows.first - 1, bottom: min(@rows.last, size.rows) - 1 },
    left: columns.first - 1,
    right: min(columns.last, size.columns) - 1,
  }
}

// Says whether the operator has marked this row and column, which are counted from 1.
pub spec fn is_marked(regions: [Region], row: Int, column: Int) -> Bool {
  any region in regions {
    region.rows.first <= row <= region.rows.last
      and if region.columns is some(span) { span.first <= column <= span.last }
  }
}

// Says of each cell on the screen whether it's in one of the regions.
pub fn cover(regions: [Region], size: Dimensions) -> List<Bool> {
  claim result.size == size.columns * size.rows
  claim every at, is_covered in result {
    is_covered == is_marked(regions, at / size.columns + 1, at % size.columns + 1)
  }

  List.filled_by(size.columns * size.rows, at => {
    regions.any(region => region.has(at / size.columns, at % size.columns))
  })
}
