// A stroke is one short run of repairs along a row. It can't be taken back once it's planned, so
// its length is how long more urgent news may have to wait.
import ./distant { Distant }
import ./screen { Cell, Place, Screen }

// A stroke ends at the first gap between words after this many bytes, so that a number doesn't
// stand half old and half new.
const usual_bytes = 20

// It ends after this many even in the middle of a word.
const most_bytes = 48

// With fewer cells than this, spaces are cheaper than erasing and then moving past them.
const fewest_to_erase = 10
const fewest_to_erase_at_row_end = 3

// Repairs the cell at index `start`, and others after it up to `limit`, in the same row. Returns
// the index where it stopped.
pub fn paint(edit distant: Distant, wanted: Screen, start: Size, limit: Size) -> Size {
  require start < limit <= wanted.cells.size

  bytes_before = distant.output.size
  var at: Size = if wanted.cells[start].shape is :right_half { start - 1 } else { start }
  while at < limit {
    spent = distant.output.size - bytes_before
    if spent >= most_bytes or (spent >= usual_bytes and wanted.cells[at - 1].is_blank()) { break }
    if distant.screen.cells[at] != wanted.cells[at] { repair(edit distant, wanted, at) }
    at += if wanted.cells[at].shape is :left_half { 2 } else { 1 }
  }

  at
}

fn repair(edit distant: Distant, wanted: Screen, at: Size) {
  place = Place { row: at / wanted.size.columns, column: at % wanted.size.columns }
  cell = wanted.cells[at]
  if cells_to_erase(distant.screen, wanted, at) is some(count) {
    distant.erase(place, count, cell.style.background)
  } else {
    distant.print(place, cell)
  }
}

// Returns how many cells to erase from `start` on, or none if it's better to print.
fn cells_to_erase(shown: Screen, wanted: Screen, start: Size) -> Size? {
  blank = wanted.cells[start]

  // Terminals disagree about erasing half of a wide character, so that's never done.
  if not blank.is_blank() or shown.cells[start].shape is :right_half { return none }

  row_end = (start + 1).round_up(wanted.size.columns)
  blanks = wanted.cells[start..].find_where(cell => cell != blank) else (wanted.cells.size - start)
  if start + blanks == wanted.cells.size and shown.cells[row_end..].any(cell => cell != blank) {
    return blanks
  }

  end = min(start + blanks, row_end)
  last_stale = try shown.cells[start..end].find_last_where(cell => cell != blank)
  if end == row_end and last_stale + 1 >= fewest_to_erase_at_row_end { return end - start }

  count = if shown.cells[start + last_stale].shape is :left_half {
    last_stale
  } else {
    last_stale + 1
  }

  if count >= fewest_to_erase { count } else { none }
}
