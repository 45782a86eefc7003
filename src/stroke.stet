// A stroke is one short run of repairs along a row. It can't be taken back once it's planned, so
// its length is how long more urgent news may have to wait.
import ./distant { Distant }
import ./screen { Cell, Place, Screen, can_be_painted, spoils_nothing }

// A stroke ends at the first gap between words after this many bytes, so that a number doesn't
// stand half old and half new.
const usual_bytes = 20

// It ends after this many even in the middle of a word.
const most_bytes = 48

// With fewer cells than this, spaces are cheaper than erasing and then moving past them.
const fewest_to_erase = 10
const fewest_to_erase_at_row_end = 3

// Repairs the cell at index `start`, and others after it up to `limit`, in the same row. Returns
// the index where it stopped. An erase may run on, as far as `fence`.
pub fn paint(edit distant: Distant, wanted: Screen, start: Size, limit: Size, fence: Size) -> Size {
  require start < limit <= fence <= wanted.cells.size
  proved require distant.screen.size == wanted.size and can_be_painted(wanted.cells)

  // It always gets somewhere, leaves nothing stale behind it, and harms no other cell.
  claim start < result <= wanted.cells.size
  claim every at in start..result { distant.screen.cells[at] == wanted.cells[at] }
  claim spoils_nothing(old distant.screen.cells, distant.screen.cells, wanted.cells)
  claim if old distant.screen.cells[start] != wanted.cells[start] { not distant.output.is_empty() }

  bytes_before = distant.output.size
  var at = wanted.start_of(start)
  while at < limit {
    invariant if at < wanted.cells.size { wanted.cells[at].shape is not :right_half }
    invariant distant.screen.cells == old distant.screen.cells or not distant.output.is_empty()

    spent = distant.output.size - bytes_before
    if spent > 0 and is_over(spent, wanted.cells[at - 1]) { break }
    end = at + wanted.cells[at].width()
    if distant.screen.cells[at..end] != wanted.cells[at..end] {
      repair(edit distant, wanted, at, fence)
    }

    at = end
  }

  at
}

// Says whether a stroke that has spent this many bytes ends after the cell `last`.
pub fn is_over(spent: Int, last: Cell) -> Bool {
  spent >= most_bytes or (spent >= usual_bytes and last.is_blank())
}

fn repair(edit distant: Distant, wanted: Screen, at: Size, fence: Size) {
  proved require distant.screen.size == wanted.size and can_be_painted(wanted.cells)
  proved require at < fence <= wanted.cells.size and wanted.cells[at].shape is not :right_half
  claim every each in at..at + wanted.cells[at].width() {
    distant.screen.cells[each] == wanted.cells[each]
  }

  claim spoils_nothing(old distant.screen.cells, distant.screen.cells, wanted.cells)
  claim not distant.output.is_empty()

  _ = put(edit distant, at, wanted.cells[at..fence])
}

// Writes the first character of `goal` at this index, or erases for the blanks that it starts
// with. Returns how many of its cells that has put right.
pub fn put(edit distant: Distant, at: Size, goal: [Cell]) -> Size {
  place = distant.screen.place(at)
  if cells_to_erase(distant.screen, at, goal) is some(count) {
    distant.erase(place, count, goal[0].style.background)
    return count
  }

  // Half of an old wide character would be left past the goal's end, and may keep its color.
  end = at + goal.size
  if goal.size == goal[0].width() and distant.screen.cells.get(end)?.shape == :right_half {
    if distant.screen.cells.get(end + 1)?.shape == :right_half { panic("halves come in pairs") }
    distant.erase(distant.screen.place(end - 1), 2, :usual)
  }

  distant.print(place, goal[0])
  goal[0].width()
}

// Returns how many cells to erase from `start` on, or none if it's better to print.
fn cells_to_erase(shown: Screen, start: Size, goal: [Cell]) -> Size? {
  claim if result is some(count) {
    1 <= count <= goal.size and goal[0].is_blank() and every at in 0..count { goal[at] == goal[0] }
  }

  blank = goal[0]

  // Terminals disagree about erasing half of a wide character, so that's never done.
  if not blank.is_blank() or shown.cells[start].shape is :right_half { return none }

  row_end = (start + 1).round_up(shown.size.columns)
  blanks = goal.find_where(cell => cell != blank) else goal.size
  if start + blanks == shown.cells.size and shown.cells[row_end..].any(cell => cell != blank) {
    return blanks
  }

  end = min(start + blanks, row_end)
  last_stale = try shown.cells[start..end].find_last_where(cell => cell != blank)
  if end == row_end and last_stale + 1 >= fewest_to_erase_at_row_end { return end - start }

  count = if shown.cells[start + last_stale].shape is :left_half {
    last_stale
  } else {
    last_stale + 1
  }

  if count >= fewest_to_erase { count } else { none }
}
